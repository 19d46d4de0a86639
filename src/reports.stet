// Filing a report, correcting it, and ending it without a match.
import calls { Edit, Seen }
import time
import server/backend { Tx, User }
import ../share/bags { Bag, BagSize, Color, Side }
import ../share/flights { FlightNumber }
import ./access
import ./contacts
import ./descriptions { EntryText }
import ./news
import ./state { EarlierBags, Ending, Report, State, max_corrections }

const max_days_ago = 90
const max_under_way = 10
const max_in_a_day = 20

pub data Look { color: Color, size: BagSize, description: EntryText }

// One form covers both halves of a mix-up. Flights share a carousel, so the bag that was taken may
// be from another, which is then `held_flight`.
pub data Filing {
  flight: FlightNumber,
  landed: time.Date,
  lost: Look? = none,
  held: Look? = none,
  held_flight: FlightNumber? = none,
}

// Returns the ids of the new reports, with the lost bag's first.
export mutation file(user: User, edit db: State, edit tx: Tx, filing: Filing) -> List<Text> {
  access.check_may_report(user, tx)
  check_landed(filing.landed, tx.now)
  if filing.lost is none and filing.held is none {
    fail calls.invalid("Choose a bag that you've lost, one that you took, or both.")
  }

  contacts.add_if_missing(edit db, tx)
  var ids = List<Text>()
  if filing.lost is some(look) {
    ids.push(add_report(edit db, edit tx, :lost, filing.flight, filing.landed, look))
  }

  if filing.held is some(look) {
    flight = filing.held_flight else filing.flight
    ids.push(add_report(edit db, edit tx, :held, flight, filing.landed, look))
  }

  check_limits(access.own_reports(db, user).values(), tx.now)
  ids
}

export mutation correct(
  user: User,
  edit db: State,
  edit tx: Tx,
  id: Text,
  change: Edit<Bag>,
) -> Bag {
  _ = access.own_report_to_change(db, user, id)
  access.check_may_report(user, tx)
  save_correction(edit db, id, change, tx.now)
}

pub fn save_correction(edit db: State, id: Str, change: Edit<Bag>, now: Moment) -> Bag {
  saved = db.report(id)
  check_changeable(db, id, saved)
  bag = change.over(saved.bag)
  if bag == saved.bag { return bag }
  if bag.landed != saved.bag.landed { check_landed(bag.landed, now) }
  advice = if saved.came_to_desk() {
    "Close it, and log the bag again"
  } else {
    "Withdraw it, and file a new one"
  }

  earlier_bags = EarlierBags.of(saved.earlier_bags + [saved.bag])
    else fail calls.invalid("This report has been corrected {max_corrections} times. {advice}.")

  db.reports.put(id, Report { ..saved, bag, earlier_bags })
  bag
}

// A report as someone saw it when they chose to end it.
pub data ReportSeen { id: Text, bag: Bag }

export mutation withdraw(user: User, edit db: State, edit tx: Tx, seen: Seen<ReportSeen>) {
  _ = access.own_report_to_change(db, user, seen.value.id)
  end(edit db, seen, Ending { outcome: :withdrawn, at: tx.now })
}

// For a duplicate, or a bag that the airline has found.
export mutation close(user: User, edit db: State, edit tx: Tx, seen: Seen<ReportSeen>) {
  _ = access.desk_report(db, user, seen.value.id)
  end(edit db, seen, Ending { outcome: :closed, at: tx.now })
  news.tell(db, edit tx, seen.value.id, :closed)
}

fn end(edit db: State, seen: Seen<ReportSeen>, ending: Ending) {
  id = seen.value.id
  saved = db.report(id)
  check_changeable(db, id, saved)
  seen.check_unchanged(ReportSeen { id, bag: saved.bag })
  db.reports.put(id, Report { ..saved, ending })
}

pub fn check_under_way(report: Report) {
  if report.ending is not none { fail calls.invalid("That report has already ended.") }
}

fn check_changeable(db: State, id: Str, report: Report) {
  check_under_way(report)
  if db.partner_of(id) is not none {
    fail calls.invalid(
      "The desk has made an introduction for this bag, so its report has to stay as it is."
    )
  }
}

fn add_report(
  edit db: State,
  edit tx: Tx,
  side: Side,
  flight: FlightNumber,
  landed: time.Date,
  look: Look,
) -> Text {
  id = tx.new_id()
  bag = Bag { flight, landed, color: look.color, size: look.size }
  db.reports.insert(id, Report { traveler_id: tx.user_id, side, bag, filed_at: tx.now })
  descriptions.save_entry(edit db, edit tx, id, look.description)
  id
}

// These keep one account from guessing without end, or from flooding the desk.
fn check_limits(reports: [Report], now: Moment) {
  // A traveler can't withdraw a bag that they've handed in, so it isn't held against them here.
  if reports.count(report => report.ending is none and not report.came_to_desk()) > max_under_way {
    fail calls.invalid("You can have {max_under_way} reports under way. Withdraw one first.")
  }

  if reports.count(report => now - report.filed_at < 24h) > max_in_a_day {
    fail calls.invalid("You can file {max_in_a_day} reports in 24 hours. Please talk to the desk.")
  }
}

// The server doesn't know the airport's time zone, so today is today anywhere on Earth.
pub fn check_landed(landed: time.Date, now: Moment, field: Str = "landed") {
  if landed > time.date(now + 14h) {
    fail calls.invalid("That day hasn't come yet.", field: field)
  }

  if time.date(now).day_number() - landed.day_number() > max_days_ago {
    fail calls.invalid(
      "The desk only matches bags from the last {max_days_ago} days.",
      field: field,
    )
  }
}
