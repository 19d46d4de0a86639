// What an agent has been shown on one report's screen, so that they're warned if it changes before
// they decide. `calls.deciding_on` won't do for that, since it forgets when its card goes.
import calls { Seen }
import ../../src/decisions { Pairing, Version }
import ../../src/descriptions { EntryText }
import ../../src/desk_bags
import ../../src/review { Comparison, Review, Statement }

pub type Decision = approve | rule_out | correct_and_approve | call_off | reconsider

// The held bag's id, and the lost one's.
type PairIds = (Text, Text)

fn ids_of(pair: Comparison) -> PairIds { (pair.held.id, pair.lost.id) }

data Revisions { held: Int, lost: Int }

fn revisions_of(pair: Comparison) -> Revisions {
  Revisions { held: pair.held.revision, lost: pair.lost.revision }
}

fn pairs_in(report: Review) -> Map<PairIds, Revisions> {
  var pairs = report.suggested
    + report.near_misses.map(it => it.comparison)
    + report.ruled_out.map(it => it.comparison)
  if report.approved is some(approved) { pairs.push(approved.comparison) }
  Map.of(pairs, pair => (ids_of(pair), revisions_of(pair)))
}

// A card with something to undo. A screen has one for its approval, whoever that's for.
type Verdict = approval | ruling(PairIds)

fn undone_by(decision: Decision, pair: Comparison) -> Verdict? {
  match decision {
    :call_off => :approval
    :reconsider => :ruling(ids_of(pair))
    :approve | :rule_out | :correct_and_approve => none
  }
}

// When each was made.
fn verdicts_in(report: Review) -> Map<Verdict, Moment> {
  var times = Map.of(report.ruled_out, it => (Verdict.ruling(ids_of(it.comparison)), it.at))
  if report.approved is some(approved) { times[:approval] = approved.at }
  times
}

const changed_elsewhere = "changed_elsewhere"

pub helper reading(report: Review) {
  live shown_pairs = pairs_in(report)
  live shown_verdicts = verdicts_in(report)

  // Each of these is as it was first shown, or as it was when the agent was last warned about it.
  var read_pairs = Map<PairIds, Revisions>()
  var read_verdicts = Map<Verdict, Moment>()
  var read_subject = report.subject.revision

  var warned_about: (PairIds, Verdict?)? = none

  // A pair is remembered even once its card has gone.
  task note_pairs {
    restart on @shown_pairs

    for ids, shown in @shown_pairs { @read_pairs[ids] = as_read(ids, shown) }
  }

  // A verdict is forgotten with its card, since the next one then comes on a card of its own.
  task note_verdicts {
    restart on @shown_verdicts

    @read_verdicts.retain((verdict, _) => @shown_verdicts.has(verdict))
    for verdict, at in @shown_verdicts { _ = @read_verdicts.get_or_insert(verdict, at) }
  }

  // This is a task because `decide` only sees the screen as it was before its call was refused.
  task note_warning {
    run while @warned_about is some((ids, undone))

    if @shown_pairs.get(ids) is some(shown) { @read_pairs[ids] = shown }
    if undone is some(verdict) and @shown_verdicts.get(verdict) is some(at) {
      @read_verdicts[verdict] = at
    }

    @read_subject = report.subject.revision
    @warned_about = none
  }

  // A claim's own screen shows it before it has any pairs, so a new pair has that claim as it was
  // read then.
  fn as_read(ids: PairIds, shown: Revisions) -> Revisions {
    @read_pairs.get(ids)
      else if report.side is :lost { Revisions { ..shown, lost: @read_subject } } else { shown }
  }

  pub fn decide(decision: Decision, pair: Comparison) {
    undone = undone_by(decision, pair)
    await send(decision, pair, undone) catch refusal {
      if refusal.code == changed_elsewhere { @warned_about = (ids_of(pair), undone) }
      fail refusal
    }
  }

  // This sends the revisions that were read, so the server refuses it if there are later ones.
  fn send(decision: Decision, pair: Comparison, undone: Verdict?) {
    read = as_read(ids_of(pair), revisions_of(pair))
    pairing = Pairing {
      held: version(pair.held, read.held),
      lost: version(pair.lost, read.lost),
      decided_at: if undone is some(verdict) { checked_time(verdict) } else { none },
    }

    // allow(unchecked-edit): it has what was read, which a refresh doesn't change
    seen = Seen.of(pairing)
    match decision {
      :approve => await Server.decisions.approve(seen)
      :rule_out => await Server.decisions.rule_out(seen)
      :call_off => await Server.decisions.call_off(seen)
      :reconsider => await Server.decisions.reconsider(seen)
      :correct_and_approve => {
        earlier = @read_pairs
        await Server.decisions.correct_and_approve(seen)
        note_own_change(pair.held.id, earlier)
      }
    }
  }

  // When a verdict was made. This fails if it has taken the place of the one that was read.
  fn checked_time(verdict: Verdict) -> Moment? {
    shown_at = @shown_verdicts.get(verdict)
    if @read_verdicts.get(verdict) is some(read_at) and read_at != shown_at {
      fail calls.invalid(
        "That wasn't saved, because this has changed since you opened it. Please check it and try again."
      ).with_code(changed_elsewhere)
    }

    shown_at
  }

  pub fn add_detail(text: EntryText) {
    earlier = @read_pairs
    await Server.desk_bags.add_detail(report.subject.id, text)
    note_own_change(report.subject.id, earlier)
  }

  // An entry or a correction raises a revision by exactly one. So this marks the agent's own change
  // as read, where taking the newest revision would mark anyone else's too. `earlier` is from
  // before the change was sent, since a pair that came later may already include it.
  fn note_own_change(held_id: Str, earlier: Map<PairIds, Revisions>) {
    for ids, read in earlier {
      if ids.0 == held_id { @read_pairs[ids] = Revisions { ..read, held: read.held + 1 } }
    }
  }
}

fn version(statement: Statement, revision: Int) -> Version {
  Version { id: statement.id, bag: statement.bag, revision }
}
