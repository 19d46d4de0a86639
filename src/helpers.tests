// The bags and steps that the scenes share.
import calls { Edit, ExportCall, Seen }
import test_tabs { BrowserTab, css }
import time
import server/scenarios { TestClient }
import ../share/bags { Bag }
import ../share/flights { FlightNumber }
import ../share/stages { Stage }
import ./my_bags
import ./decisions { Pairing, Version }
import ./descriptions { EntryText }
import ./desk_bags { FoundBag, Shelf }
import ./handover { Handover }
import ./reports { Filing, Look, ReportSeen }
import ./review { Comparison, Statement }

// The day on which every scene starts.
pub const today = time.Date { year: 2027, month: 3, day: 1 }

pub fn flight(code: Str) -> FlightNumber { FlightNumber.read(code) else panic("not a flight") }

pub const black_bag = Bag { flight: flight("BA117"), landed: today, color: :black, size: :medium }
pub const red_bag = Bag { ..black_bag, color: :red, size: :large }
pub const blue_bag = Bag { ..black_bag, color: :blue }
pub const green_bag = Bag { ..black_bag, color: :green }
pub const yesterdays_bag = landed(1)

pub fn landed(days_ago: Int, bag: Bag = black_bag) -> Bag {
  Bag { ..bag, landed: today.plus_days(-days_ago) else never }
}

fn look_of(bag: Bag, description: EntryText) -> Look {
  Look { color: bag.color, size: bag.size, description }
}

pub fn loss_of(bag: Bag, description: EntryText = "A ribbon") -> Filing {
  Filing { flight: bag.flight, landed: bag.landed, lost: look_of(bag, description) }
}

pub fn holding_of(bag: Bag, detail: EntryText = "A ribbon") -> Filing {
  Filing { flight: bag.flight, landed: bag.landed, held: look_of(bag, detail) }
}

// Reports a bag as lost, and returns the report's id.
pub fn lose(traveler: TestClient, bag: Bag, description: EntryText = "A ribbon") -> Text {
  traveler.send(Server.reports.file(loss_of(bag, description)))[0]
}

// Reports a bag as taken by mistake, and returns the report's id.
pub fn hold(traveler: TestClient, bag: Bag, detail: EntryText = "A ribbon") -> Text {
  traveler.send(Server.reports.file(holding_of(bag, detail)))[0]
}

// Logs a found bag, and returns its report's id.
pub fn log(
  agent: TestClient,
  bag: Bag,
  detail: EntryText = "A ribbon",
  shelf: Shelf = "A3",
) -> Text {
  agent.send(Server.desk_bags.log(FoundBag { bag, detail, shelf }))
}

pub fn handing_in(id: Str, bag: Bag = black_bag, shelf: Shelf = "A3") -> ExportCall<()> {
  Server.desk_bags.hand_in(Seen.of(ReportSeen { id, bag }), shelf)
}

pub fn withdrawing(id: Str, bag: Bag) -> ExportCall<()> {
  Server.reports.withdraw(Seen.of(ReportSeen { id, bag }))
}

pub fn closing(id: Str, bag: Bag = black_bag) -> ExportCall<()> {
  Server.reports.close(Seen.of(ReportSeen { id, bag }))
}

pub fn correcting(id: Str, was: Bag, now: Bag) -> ExportCall<Bag> {
  Server.reports.correct(id, Edit.of(was, now))
}

pub fn correcting_at_desk(id: Str, was: Bag, now: Bag) -> ExportCall<Bag> {
  Server.desk_bags.correct(id, Edit.of(was, now))
}

// The stage of each of a traveler's reports, from the oldest.
pub fn stages(traveler: TestClient) -> List<Stage> {
  traveler.send(Server.my_bags.list()).map(report => report.stage)
}

// A revision counts a report's entries and corrections, and a report is filed with one entry.
pub fn as_filed(id: Str, bag: Bag, correction_count: Int = 0) -> Version {
  Version { id, bag, revision: 1 + correction_count }
}

// Two reports as the agent sees them, if neither has been corrected or added to.
pub fn seen_pair(held_id: Str, lost_id: Str, bag: Bag = black_bag) -> Seen<Pairing> {
  Seen.of(Pairing { held: as_filed(held_id, bag), lost: as_filed(lost_id, bag) })
}

// What an agent has read of a comparison that they've just been sent.
pub fn pairing_of(shown: Comparison, decided_at: Moment? = none) -> Pairing {
  Pairing { held: version_of(shown.held), lost: version_of(shown.lost), decided_at }
}

fn version_of(shown: Statement) -> Version {
  Version { id: shown.id, bag: shown.bag, revision: shown.revision }
}

pub fn approving(held_id: Str, lost_id: Str, bag: Bag = black_bag) -> ExportCall<()> {
  Server.decisions.approve(seen_pair(held_id, lost_id, bag))
}

pub fn ruling_out(held_id: Str, lost_id: Str, bag: Bag = black_bag) -> ExportCall<()> {
  Server.decisions.rule_out(seen_pair(held_id, lost_id, bag))
}

// The introduction that a traveler sees for their report, or a made-up one if there's none.
fn seen_handover(traveler: TestClient, id: Str) -> Seen<Handover> {
  mine = traveler.send(Server.my_bags.one(id))
  introduced_at = mine.partner?.introduced_at else mine.pickup?.introduced_at else Moment.epoch()
  Seen.of(Handover { lost_id: id, introduced_at })
}

pub fn confirming(owner: TestClient, lost_id: Str) -> ExportCall<()> {
  Server.handover.confirm(seen_handover(owner, lost_id))
}

pub fn rejecting(owner: TestClient, lost_id: Str) -> ExportCall<()> {
  Server.handover.reject(seen_handover(owner, lost_id))
}

// The code that an owner's page shows.
pub fn code_of(owner: TestClient, lost_id: Str) -> Text {
  copy (owner.send(Server.my_bags.one(lost_id)).pickup else panic("no code")).code
}

// The nth of the codes that differ from this one.
pub fn wrong_code(code: Str, n: Int = 1) -> Text {
  (((code.to_int() else panic("not a code")) + n) % 1_000_000).zero_pad(6)
}

pub fn calling_off(agent: TestClient, held_id: Str) -> ExportCall<()> {
  approved = agent.send(Server.review.report(held_id)).approved else panic("not approved")
  Server.decisions.call_off(Seen.of(pairing_of(approved.comparison, decided_at: approved.at)))
}

// The pairing of two reports that the agent is shown, whatever has been added to them.
pub fn shown_pair(agent: TestClient, held_id: Str, lost_id: Str) -> Seen<Pairing> {
  suggested = agent.send(Server.review.report(held_id)).suggested
  Seen.of(
    pairing_of(suggested.first_where(it => it.lost.id == lost_id) else panic("not suggested"))
  )
}

pub fn reconsidering(agent: TestClient, held_id: Str, lost_id: Str) -> ExportCall<()> {
  rulings = agent.send(Server.review.report(held_id)).ruled_out
  ruling = rulings.first_where(it => it.comparison.lost.id == lost_id) else panic("not ruled out")
  Server.decisions.reconsider(Seen.of(pairing_of(ruling.comparison, decided_at: ruling.at)))
}

// The click on a near miss, as the agent is shown it now.
pub fn correcting_and_approving(agent: TestClient, held_id: Str, lost_id: Str) -> ExportCall<()> {
  listed = agent.send(Server.review.report(held_id)).near_misses
  near_miss = listed.first_where(it => it.comparison.lost.id == lost_id) else panic("not listed")
  Server.decisions.correct_and_approve(Seen.of(pairing_of(near_miss.comparison)))
}

// The click on a near miss that the agent's screen may not list.
pub fn guessing_near_miss(held: Version, lost: Version) -> ExportCall<()> {
  Server.decisions.correct_and_approve(Seen.of(Pairing { held, lost }))
}

// Whether a report has this bag, after so many corrections.
pub fn has_bag(agent: TestClient, id: Str, bag: Bag, corrections: Int) -> Bool {
  shown = agent.send(Server.review.report(id))
  shown.bag == bag and shown.subject.earlier_bags.size == corrections
}

// Clicks a button, and says yes if there's a question.
pub fn decide(tab: BrowserTab, button: Str) {
  tab.click(button)
  if tab.count(css("dialog")) > 0 { tab.click(css("dialog button", showing: "Yes")) }
}
