// Every report that the desk has had, a page at a time.
import fields
import text_search
import time
import extra/data_table { Query, ServerPage }
import server/backend { User }
import ../share/bags { BagSize, Color, Side }
import ../share/flights { FlightNumber }
import ../share/stages { Stage }
import ./access
import ./matching
import ./state { Report, State }

pub data Line {
  id: Text,
  bag: Text,
  color: Color,
  size: BagSize,
  side: Side,
  traveler: Text,
  is_disabled: Bool,
  flight: Text,
  landed: time.Date,
  stage: Stage,
  filed_at: Moment,
}

pub Line is fields.Fields

export query page(user: User, db: State, query: Query) -> ServerPage<Line> {
  var lines = access.desk_reports(db, user).map((id, report) => line_for(db, user, id, report))
  for word in query.search_words() { lines.retain(line => is_found(line, word)) }
  (sides, stages) = (query.filter_values("side"), query.filter_values("stage"))
  lines.retain(line => sides.is_empty() or sides.has(line.side.name))
  lines.retain(line => stages.is_empty() or stages.has(line.stage.name))

  order = query.order("-filed_at")
  sort(edit lines, order.field)
  if order.is_descending { lines.reverse() }
  query.page_of(lines)
}

fn line_for(db: State, user: User, id: Str, report: Report) -> Line {
  Line {
    id,
    bag: report.bag.title(),
    color: report.bag.color,
    size: report.bag.size,
    side: report.side,
    traveler: access.author_name(db, user, report.traveler_id),
    is_disabled: db.is_traveler_disabled(report),
    flight: "{report.bag.flight}",
    landed: report.bag.landed,
    stage: matching.stage_of(db, id, report),
    filed_at: report.filed_at,
  }
}

// Every line says "bag", so that only counts as a whole word. Otherwise "BA" would find them all.
fn is_found(line: Line, word: Str) -> Bool {
  word == "bag"
    or text_search.contains("{line.size.label} {line.color.label} {line.traveler}", word)
    or names_flight(word, line.flight)
}

// A word may be any part of the flight as it's shown. It may also be the whole flight, or just its
// number, as a report's form would read it.
fn names_flight(word: Str, code: Str) -> Bool {
  (airline, _) = code.cut(' ')
  text_search.contains(code.replace(" ", ""), word.replace("-", ""))
    or FlightNumber.read(word)?.code == code
    or FlightNumber.read("{airline}{word}")?.code == code
}

// The lines come in the order that they were filed, which settles any tie.
fn sort(edit lines: List<Line>, field: Str) {
  match field {
    "bag" => lines.sort_by(line => (Int(line.color), Int(line.size)))
    "side" => lines.sort_by(line => Int(line.side))
    "traveler" => lines.sort_by(line => text_search.fold(line.traveler))
    "flight" => lines.sort_by(line => (line.flight[..], line.landed))
    "landed" => lines.sort_by(line => line.landed)
    "stage" => lines.sort_by(line => Int(line.stage))
    else => {}
  }
}
