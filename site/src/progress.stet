// How far a report has come.
import ../../share/bags { Side }
import ../../share/stages { Stage }

pub view StageBadge(stage: Stage) { <span class="badge {stage.tone}">{stage.label}</span> }

table step_names(side: Side) -> [Str; 4] {
  :lost => ["Reported", "Matched", "Introduced", "Back with you"]
  :held => ["Reported", "Matched", "Introduced", "Handed back"]
}

table steps_done(stage: Stage) -> Int {
  :suggested  => 2
  :introduced => 3
  else        => 1
}

pub view Steps(side: Side, stage: Stage) {
  live done = steps_done(stage)

  <ol class="steps" aria-label="Progress">
    for i, name in step_names(side) key i {
      <li class.done={i < @done} aria-current={if i + 1 == @done { "step" }}>
        {name}
      </li>
    }
  </ol>
}
