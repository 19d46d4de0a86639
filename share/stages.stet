// How far a report has come. The server works it out afresh each time, so it's never out of date.

pub table Stage       | label: Str            | tone: Literal | is_ended: Bool {
  unmatched           | "No match yet"        | ""            | false
  suggested           | "Possible match"      | "warning"     | false
  introduced          | "Introduced"          | "primary"     | false
  awaiting_collection | "Awaiting collection" | "primary"     | false
  returned            | "Back home"           | "success"     | true
  withdrawn           | "Withdrawn"           | ""            | true
  closed              | "Closed by the desk"  | ""            | true
}
