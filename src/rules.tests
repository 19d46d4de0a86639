// These tests break each rule on purpose. The mutations never do, so nothing else would notice if a
// rule were weakened or removed.
import server/private_rows { Private }
import server/saved_state
import ../share/bags { Side }
import ./helpers { black_bag }
import ./state { EntryText, Report }

fn report(traveler_id: Str, side: Side) -> Report {
  Report { traveler_id, side, bag: black_bag, filed_at: Moment.epoch() }
}

fn entry(author_id: Str, take text: EntryText) -> Private<EntryText> { Private(author_id, text) }

// Ann is holding a bag that looks like the one that Bo has lost.
fn sample_state() -> State {
  var sample = State {}
  sample.reports.insert("ann-held", report("ann", :held))
  sample.reports.insert("bo-lost", report("bo", :lost))
  sample.entries.insert(("bo-lost", "1"), entry("bo", "A ribbon"))
  sample
}

// The name of the rule that stops `user_id` from making this edit, or "" if none does. A user whose
// id starts with "agent" is on the staff.
fn broken_by(user_id: Str, make_edit: fn(edit State)) -> Text {
  before = sample_state()
  role = if user_id.starts_with("agent") { Role.staff } else { Role.member }
  var after = copy before, tx = saved_state.fake_tx(user_id, Moment.epoch(), role.rank())
  make_edit(edit after)
  saved_state.run_rules(before, after, edit tx)
  tx.broken_rule.map(rule => "{rule.text()}") else ""
}

test "only staff can set someone else's name" {
  expect broken_by(each("ann", "agent"), db => db.names.put("ann", "Ann")) == ""
  expect broken_by("bo", db => db.names.put("ann", "Ann")).contains("someone else's name")
}

test "a report is in its author's name" {
  rule = "in its author's name"
  expect broken_by("ann", db => db.reports.put("new", report("ann", :lost))) == ""
  expect broken_by("bo", db => db.reports.put("new", report("ann", :lost))).contains(rule)
  expect broken_by("bo", db => db.reports.put("ann-held", report("bo", :held))).contains(rule)
  expect broken_by("bo", db => db.reports.put("bo-lost", report("bo", :held))).contains(rule)
  expect broken_by("bo", db => db.reports.remove("bo-lost")).contains(rule)
}

test "only its author adds to a description, and nobody rewrites one" {
  rule = "adds to a description"
  first: (Text, Text) = ("bo-lost", "1")
  second: (Text, Text) = ("bo-lost", "2")
  expect broken_by("bo", db => db.entries.put(second, entry("bo", "A dent"))) == ""
  expect broken_by("bo", db => db.entries.put(first, entry("bo", "A dent"))).contains(rule)
  expect broken_by("bo", db => db.entries.remove(first)).contains(rule)
  (user, author) = (each("ann", "agent"), each("ann", "bo"))
  expect broken_by(user, db => db.entries.put(second, entry(author, "A dent"))).contains(rule)
}
