// The parts that every card about a pair of reports is made of.
import widgets/relative_time { RelativeTime }
import ../../src/review { Comparison, Decided, Statement }
import ./statement { StatementText }

pub const code_detail = "They'll be given a code, with which to collect it from the desk."

// A holder's detail and a claimant's description, side by side.
pub view BothSides(
  comparison: Comparison,
  above_entries: view(Statement) = view(_) {},
  below_entries: view(Statement) = view(_) {},
) {
  <div class="halves">
    <StatementText
      side={:held}
      statement={comparison.held}
      above_entries={above_entries}
      below_entries={below_entries}
    />
    <StatementText
      side={:lost}
      statement={comparison.lost}
      above_entries={above_entries}
      below_entries={below_entries}
    />
  </div>
}

pub view CardFooter(children: view()) { <footer class="row">children()</footer> }

pub view SharedCount(comparison: Comparison) {
  <p class="muted">"{comparison.shared_count.with_noun("word", "words")} in common"</p>
}

pub view Signature(verb: Str, decided: Decided, ...p) {
  <p ...>
    <span>"{verb} by {decided.decided_by} · " <RelativeTime at={decided.at} is_past={true}/></span>
  </p>
}
