// How far a report has come.
import ../../share/bags { Side }
import ../../share/stages { Stage }

pub view StageBadge(stage: Stage) { <span class="badge {stage.tone}">{stage.label}</span> }

table step_names(side: Side, stage: Stage) -> [Str; 4] {
  :lost | :awaiting_collection => ["Reported", "Matched", "At the desk", "Back with you"]
  :lost | _                    => ["Reported", "Matched", "Introduced", "Back with you"]
  :held | _                    => ["Reported", "Matched", "Introduced", "Handed back"]
}

table steps_done(stage: Stage) -> Int {
  :suggested                          => 2
  :introduced or :awaiting_collection => 3
  else                                => 1
}

pub view Steps(side: Side, stage: Stage) {
  live done = steps_done(stage)

  <ol class="steps" aria-label="Progress">
    for i, name in step_names(side, stage) key i {
      <li class.done={i < @done} aria-current={if i + 1 == @done { "step" }}>
        {name}
      </li>
    }
  </ol>
}
