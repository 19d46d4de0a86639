// What an agent has been shown on one report's screen, so that they're warned if it changes before
// they decide. `calls.deciding_on` won't do for that, since it forgets when its card goes.
import calls { Seen }
import ../../src/decisions { NearPairing, Pairing, Verdict }
import ../../src/descriptions { EntryText }
import ../../src/desk_bags
import ../../src/review { Review }

// Each has the pair as its card shows it.
pub type Decision =
  | approve(Pairing)
  | rule_out(Pairing)
  | correct_and_approve(NearPairing)
  | call_off(Pairing, Seen<Verdict>)
  | reconsider(Pairing, Seen<Verdict>)

fn Decision.pairing(self) -> Pairing {
  match self {
    :approve(pairing) | :rule_out(pairing) => pairing
    :correct_and_approve(near) => near.pairing
    :call_off(pairing, _) | :reconsider(pairing, _) => pairing
  }
}

// The held bag's id, and the lost one's.
type PairIds = (Text, Text)

fn ids_of(pairing: Pairing) -> PairIds { (pairing.held_id, pairing.lost_id) }

fn pairings_in(report: Review) -> List<Pairing> {
  var shown = report.suggested.map(it => it.pairing)
    + report.near_misses.map(it => it.comparison.pairing)
    + report.ruled_out.map(it => it.comparison.pairing)
  if report.approved is some(approved) { shown.push(approved.comparison.pairing) }
  shown
}

pub helper reading(report: Review) {
  // The revision that each pair had when it was first shown, or when the agent was last warned. A
  // decision is sent with this one, so the server refuses it if there's a later one.
  var revisions = Map<PairIds, Int>()

  // The same for the screen's own report, which is shown even while it has no pairs.
  var subject_revision = report.subject.revision

  var warned_about: PairIds? = none

  live shown = pairings_in(report)

  live unread_claim_changes = if report.side is :lost {
    report.subject.revision - @subject_revision
  } else {
    0
  }

  task note_new_pairs {
    restart on @shown

    for pairing in @shown { @revisions[ids_of(pairing)] = as_read(pairing).revision }
  }

  // This is a task because `decide` only sees the screen as it was before its call was refused.
  task note_warning {
    run while @warned_about is some(ids)

    if @shown.first_where(it => ids_of(it) == ids) is some(pairing) {
      @revisions[ids] = pairing.revision
    }

    @subject_revision = report.subject.revision
    @warned_about = none
  }

  fn as_read(pairing: Pairing) -> Pairing {
    revision = @revisions.get(ids_of(pairing)) else (pairing.revision - @unread_claim_changes)
    Pairing { ..pairing, revision }
  }

  pub fn decide(decision: Decision) {
    await send(decision) catch refusal {
      if refusal.code == "changed_elsewhere" { @warned_about = ids_of(decision.pairing()) }
      fail refusal
    }
  }

  fn send(decision: Decision) {
    pairing = as_read(decision.pairing())

    // allow(unchecked-edit): its revision is the one that was read, which a refresh doesn't change
    seen = Seen.of(pairing)
    match decision {
      :approve(_) => await Server.decisions.approve(seen)
      :rule_out(_) => await Server.decisions.rule_out(seen)
      :call_off(_, verdict) => await Server.decisions.call_off(verdict, seen)
      :reconsider(_, verdict) => await Server.decisions.reconsider(verdict, seen)
      :correct_and_approve(near) => {
        earlier = @revisions

        // allow(unchecked-edit): the same goes for this
        await Server.decisions.correct_and_approve(Seen.of(NearPairing { ..near, pairing }))
        note_own_change(pairing.held_id, earlier)
      }
    }
  }

  pub fn add_detail(text: EntryText) {
    earlier = @revisions
    await Server.desk_bags.add_detail(report.subject.id, text)
    note_own_change(report.subject.id, earlier)
  }

  // `earlier` is from before the change was sent, since a pair that came later may include it.
  fn note_own_change(held_id: Str, earlier: Map<PairIds, Int>) {
    for ids, revision in earlier {
      if ids.0 == held_id { @revisions[ids] = revision + 1 }
    }
  }
}
