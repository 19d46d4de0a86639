// These tests break each rule on purpose. The mutations never do, so nothing else would notice if a
// rule were weakened or removed.
import server/members
import server/private_rows { Private }
import server/saved_state
import ../share/bags { Bag, Side }
import ./helpers { black_bag, landed, red_bag }
import ./state {
  Arrival, Code, CodeStatus, Contact, Ending, EntryText, Introduction, Outcome, Report, Ruling,
  database, empty_state, remove_code, remove_entry, set_code_status,
}

fn report(traveler_id: Str, side: Side) -> Report {
  Report { traveler_id, side, bag: black_bag, filed_at: Moment.epoch() }
}

fn entry(author_id: Str, take text: EntryText) -> Private<EntryText> { Private(author_id, text) }

fn paint_red(edit db: State, id: Str) {
  _ = db.reports.update(id, saved => {
    saved.earlier_bags = [saved.bag]
    saved.bag = red_bag
  })
}

fn end(edit db: State, id: Str, outcome: Outcome) {
  _ = db.reports.update(id, saved => { saved.ending = Ending { outcome, at: Moment.epoch() } })
}

fn introduce(edit db: State, held_id: Str, lost_id: Str, agent_id: Str = "agent") {
  db.introductions.put(held_id, Introduction { lost_id, agent_id, at: Moment.epoch() })
}

fn give_back(edit db: State, ids: [Str]) {
  for id in ids { end(edit db, id, :returned) }
}

fn take_in(edit db: State, id: Str, agent_id: Str = "agent") {
  _ = db.reports.update(id, saved => { saved.arrival = Arrival { agent_id, at: Moment.epoch() } })
  db.set_shelf(id, "A3")
}

fn log(edit db: State, id: Str, agent_id: Str = "agent") {
  db.reports.insert(id, Report { ..report("", :held), traveler_id: none })
  take_in(edit db, id, agent_id)
  db.reword_desk_entry((id, "1"), "A ribbon")
}

fn sample_state() -> State {
  var sample = empty_state()
  for name in ["ann", "ed", "ivy"] { sample.reports.insert("{name}-held", report(name, :held)) }
  for name in ["bo", "cy", "di", "gil", "jo"] {
    sample.reports.insert("{name}-lost", report(name, :lost))
  }

  // Bo may own the bag that Ann has. Cy has withdrawn a claim to it, and Gil's was ruled out.
  sample.add_entry(("bo-lost", "1"), entry("bo", "A ribbon"))
  end(edit sample, "cy-lost", :withdrawn)
  rule_out(edit sample, "ann-held", "gil-lost", "agent")

  // The desk has closed Kit's report of a bag just like it.
  sample.reports.insert("kit-held", report("kit", :held))
  end(edit sample, "kit-held", :closed)

  // Bo has been mailed.
  sample.latest_mail.put("bo-lost", ("2", Moment.epoch()))

  // Ed has Di's bag, and Ivy has given Jo's back.
  introduce(edit sample, "ed-held", "di-lost")
  introduce(edit sample, "ivy-held", "jo-lost")
  give_back(edit sample, ["ivy-held", "jo-lost"])

  // Two bags were logged, and one of them has been closed.
  log(edit sample, "logged")
  log(edit sample, "logged-closed")
  end(edit sample, "logged-closed", :closed)

  // Pat has handed one in.
  sample.reports.insert("pat-held", report("pat", :held))
  take_in(edit sample, "pat-held")

  // Max has a code for one more, and Ned's code for another is locked.
  for name in ["max", "ned"] {
    log(edit sample, "for-{name}")
    sample.reports.insert("{name}-lost", report(name, :lost))
    introduce(edit sample, "for-{name}", "{name}-lost")
    sample.issue_code("for-{name}", 123_456)
  }

  set_code_status(edit sample, "for-max", CodeStatus { wrong_tries: 4 })
  set_code_status(edit sample, "for-ned", CodeStatus { wrong_tries: 5 })

  // One of the agents lost a bag on the day before, and Lu lost a red one.
  earlier_bag = landed(1, red_bag)
  sample.reports.insert("flo-lost", Report { ..report("agent-flo", :lost), bag: earlier_bag })
  sample.reports.insert("red-lost", Report { ..report("lu", :lost), bag: red_bag })
  sample
}

// The name of the rule that stops `user_id` from making this edit, or "" if none does. A user whose
// id starts with "agent" is on the staff.
fn broken_by(user_id: Str, make_edit: fn(edit State), now: Moment = Moment.epoch()) -> Text {
  before = sample_state()
  role = if user_id.starts_with("agent") { Role.staff } else { Role.member }
  var after = copy before, tx = saved_state.fake_tx(user_id, now, role.rank())
  make_edit(edit after)
  saved_state.run_rules(before, after, edit tx)
  tx.broken_rule.map(rule => "{rule.text()}") else ""
}

test "only staff can set someone else's name" {
  expect broken_by(each("ann", "agent"), db => db.set_name("ann", "Ann")) == ""
  expect broken_by("bo", db => db.set_name("ann", "Ann")).contains("someone else's name")
}

test "only a traveler changes how they can be reached" {
  contact = Contact { email: "ann@example.com", phone: "", whereabouts: "" }
  (user, owner) = (each("ann", "bo", "agent"), each("ann", "bo"))
  broken = broken_by(user, db => db.set_contact("ann", Private(owner, copy contact)))
  expect broken.contains("can be reached") == (user != "ann" or owner != "ann")
}

test "a report is in its author's name" {
  rule = "in its author's name"
  expect broken_by("ann", db => db.reports.put("new", report("ann", :lost))) == ""
  expect broken_by("bo", db => db.reports.put("new", report("ann", :lost))).contains(rule)
  expect broken_by("bo", db => db.reports.put("ann-held", report("bo", :held))).contains(rule)
  expect broken_by("bo", db => db.reports.put("bo-lost", report("bo", :held))).contains(rule)
  expect broken_by("bo", db => db.reports.remove("bo-lost")).contains(rule)
}

test "a desk account files no report" {
  expect broken_by("agent", db => db.reports.put("new", report("agent", each(:lost, :held))))
    .contains("files no report")
}

test "an account that was promoted after its request began files no report" {
  var earlier_tx = saved_state.fake_tx("", Moment.epoch())
  id = members.add_account(edit earlier_tx, "al@example.com", members.no_password(), database).id
  members.set_role(edit earlier_tx, id, Role.staff.rank(), members.allowed_by_app(), database)
  var after = empty_state(), tx = saved_state.fake_tx(id, Moment.epoch(), Role.member.rank())
  tx.members = earlier_tx.members
  after.reports.insert("new", report(id, :lost))
  expect not desk_files_nothing(empty_state(), after, tx)
}

test "only its author adds to a description, and nobody rewrites one" {
  rule = "adds to a description"
  first: (Text, Text) = ("bo-lost", "1")
  second: (Text, Text) = ("bo-lost", "2")
  expect broken_by("bo", db => db.reword_entry(second, entry("bo", "A dent"))) == ""
  expect broken_by("bo", db => db.reword_entry(first, entry("bo", "A dent"))).contains(rule)
  expect broken_by("bo", db => remove_entry(edit db, first)).contains(rule)
  (user, author) = (each("ann", "agent"), each("ann", "bo"))
  expect broken_by(user, db => db.reword_entry(second, entry(author, "A dent"))).contains(rule)
}

test "only its traveler corrects or withdraws a report" {
  (rule, other) = ("corrects or withdraws", each("ann", "agent"))
  expect broken_by("bo", db => paint_red(edit db, "bo-lost")) == ""
  expect broken_by("bo", db => end(edit db, "bo-lost", :withdrawn)) == ""
  expect broken_by(other, db => paint_red(edit db, "bo-lost")).contains(rule)
  expect broken_by(other, db => end(edit db, "bo-lost", :withdrawn)).contains(rule)
}

test "a report keeps each bag that it has been corrected from" {
  (bag, kept): (Bag, List<Bag>) = each((red_bag, []), (red_bag, [red_bag]), (black_bag, [red_bag]))
  corrected = Report { ..report("bo", :lost), bag, earlier_bags: kept }
  expect broken_by("bo", db => db.reports.put("bo-lost", corrected)).contains("corrected from")
}

test "only an agent asks for more, and only an answer clears that" {
  (asked, user) =
    (Report { ..report("bo", :lost), is_asked_for_more: true }, each("agent", "bo", "agent-flo"))
  broken = broken_by(user, db => db.reports.put("bo-lost", asked))
  expect broken.contains("asks for more") == (user != "agent")
  expect broken_by("bo", db => db.reports.put("new", asked)).contains("asks for more")

  var before = sample_state(), after = sample_state()
  before.reports.put("bo-lost", asked)
  tx = saved_state.fake_tx("bo", Moment.epoch())
  expect not who_asks_for_more(before, after, tx)
  after.add_entry(("bo-lost", "2"), entry("bo", "A dent"))
  expect who_asks_for_more(before, after, tx)
}

test "a report's filing time is when it was filed, and never changes" {
  (rule, later) = ("filing time", Moment.epoch() + 1h)
  refiled = Report { ..report("bo", :lost), filed_at: later }
  expect broken_by("bo", db => db.reports.put("new", refiled), now: later) == ""
  expect broken_by("bo", db => db.reports.put("new", refiled), now: later + each(-1ms, 1ms))
    .contains(rule)
  expect broken_by("bo", db => paint_red(edit db, "bo-lost"), now: later) == ""
  expect broken_by(each("bo", "agent"), db => db.reports.put("bo-lost", refiled), now: later)
    .contains(rule)
}

test "an ending, an introduction or a ruling has the time that it was saved" {
  (rule, now) = ("the time that it was saved", Moment.epoch() + 1h)
  expect broken_by("agent", db => end(edit db, "bo-lost", :closed), now: now).contains(rule)
  expect broken_by("agent", db => introduce(edit db, "ann-held", "bo-lost"), now: now)
    .contains(rule)
  expect broken_by("agent", db => rule_out(edit db, "ann-held", "bo-lost", "agent"), now: now)
    .contains(rule)
}

test "a report that has ended stays as it is" {
  expect broken_by("cy", db => db.reports.put("cy-lost", report("cy", :lost))).contains("has ended")
  expect broken_by("cy", db => db.reword_entry(("cy-lost", "1"), entry("cy", "A dent")))
    .contains("has ended")
}

test "only a logged bag's report has no traveler" {
  (rule, nobodys) = ("in its author's name", Report { ..report("", :held), traveler_id: none })
  expect broken_by(each("ann", "agent"), db => db.reports.put("new", nobodys)).contains(rule)
  expect broken_by("agent", db => db.reports.put("ann-held", nobodys)).contains(rule)
  broken = broken_by("agent", db => {
    db.reports.put("new", report("agent", :held))
    take_in(edit db, "new")
  })

  expect broken.contains(rule)
}

test "only an agent takes a bag in, onto a shelf, and that's never undone" {
  rule = "takes a bag in"
  expect broken_by("agent", db => log(edit db, "new")) == ""
  expect broken_by("agent", db => take_in(edit db, "ann-held")) == ""
  user = each("ann", "agent-flo")
  expect broken_by(user, db => log(edit db, "new", user)) != ""
  expect broken_by(user, db => take_in(edit db, "ann-held", user)).contains(rule)
  expect broken_by("agent-hal", db => log(edit db, "new")).contains(rule)
  expect broken_by("agent", db => log(edit db, "new"), now: Moment.epoch() + 1h).contains(rule)
  expect broken_by("agent", db => take_in(edit db, "bo-lost")).contains(rule)
  expect broken_by("agent-hal", db => take_in(edit db, "logged", "agent-hal")).contains(rule)

  arrival = Arrival { agent_id: "agent", at: Moment.epoch() }
  unshelved = Report { ..report("ann", :held), arrival }
  expect broken_by("agent", db => db.reports.put("ann-held", unshelved)).contains(rule)
  undone = Report { ..report("", :held), traveler_id: none }
  expect broken_by("agent", db => db.reports.put("logged", undone)).contains(rule)
}

test "only an agent corrects a bag at the desk, and nobody withdraws one" {
  (rule, user) = ("corrects or withdraws", each("agent", "ann", "pat", "agent-flo"))
  id = each("logged", "pat-held")
  expect broken_by(user, db => paint_red(edit db, id)).contains(rule) == (user != "agent")
  expect broken_by(user, db => end(edit db, id, :withdrawn)).contains(rule)
}

test "a traveler who has handed a bag in doesn't add to it, and isn't asked to" {
  expect broken_by("pat", db => db.reword_entry(("pat-held", "1"), entry("pat", "A dent")))
    .contains("adds to a description")
  expect broken_by("agent", db => _ =
      db.reports.update("pat-held", it => { it.is_asked_for_more = true }))
    .contains("asks for more")
}

test "only an agent sets a shelf or writes the desk's entries, for a bag that's at the desk" {
  (user, id) = (each("agent", "ann", "agent-flo"), each("logged", "ann-held", "logged-closed"))
  is_refused = user != "agent" or id != "logged"
  expect broken_by(user, db => db.set_shelf(id, "B1")).contains("sets a shelf") == is_refused
  rule = "the desk's entries"
  expect broken_by(user, db => db.reword_desk_entry((id, "2"), "A dent")).contains(rule)
    == is_refused
  expect broken_by(user, db => db.reword_desk_entry((id, "1"), "A dent")) != ""
}

test "only its owner replaces a code, and only an agent tries one, until it's locked" {
  (rule, user) = ("replaces a code", each("max", "ned", "agent", "agent-flo"))
  expect broken_by(user, db => db.issue_code("for-max", 7)).contains(rule) == (user != "max")
  expect broken_by(user, db => db.issue_code("for-ned", 7)).contains(rule) == (user != "ned")

  (tried, unlocked) = (CodeStatus { wrong_tries: 5 }, CodeStatus { wrong_tries: 0 })
  expect broken_by(user, db => set_code_status(edit db, "for-max", tried)).contains(rule)
    == (user != "agent")
  expect broken_by(user, db => set_code_status(edit db, each("for-max", "for-ned"), unlocked))
    .contains(rule)
}

// Types a code for a bag that's waiting for this owner, and returns it whether or not that's right.
fn give_out(edit db: State, owner: Str, code: Code, agent_id: Str) {
  _ = db.try_code("for-{owner}", code)
  ending = Ending { outcome: :returned, at: Moment.epoch(), given_out_by: agent_id }
  db.give_back("for-{owner}", "{owner}-lost", ending)
}

test "a bag at the desk is returned only by an agent, on a code that's right and isn't locked" {
  rule = "at the desk only by their code"
  expect broken_by("agent", db => give_out(edit db, "max", 123_456, "agent")) == ""
  expect broken_by("agent", db => give_out(edit db, "max", 123_457, "agent")).contains(rule)
  expect broken_by("agent", db => give_out(edit db, "max", 123_456, "agent-hal")).contains(rule)
  expect broken_by("agent", db => give_out(edit db, "ned", 123_456, "agent")).contains("locked")
  user = each("max", "agent-flo")
  expect broken_by(user, db => give_out(edit db, "max", 123_456, user))
    .contains("an agent tries one")

  // Nor can the agent choose the code.
  broken = broken_by("agent", db => {
    db.issue_code("for-max", 7)
    give_out(edit db, "max", 7, "agent")
  })

  expect broken.contains("replaces a code")
}

test "a bag has a code just if it came to the desk and has an approved owner" {
  rule = "has a code just if"
  expect broken_by("agent", db => introduce(edit db, "logged", "bo-lost")).contains(rule)
  expect broken_by("agent", db => take_in(edit db, "ed-held")).contains(rule)
  expect broken_by("agent", db => db.issue_code(each("logged", "ed-held"), 7)).contains(rule)
  expect broken_by("agent", db => remove_code(edit db, "for-max")).contains(rule)
  broken = broken_by("agent", db => {
    db.introductions.remove("for-max")
    db.ruled_out.put(("for-max", "max-lost"), Ruling { by_id: "agent", at: Moment.epoch() })
  })

  expect broken.contains(rule)
}

test "only an agent who has never reported a bag approves an introduction" {
  rule = "approves an introduction"
  expect broken_by("agent", db => introduce(edit db, "ann-held", "bo-lost")) == ""
  user = each("ann", "bo", "gus", "agent-flo")
  expect broken_by(user, db => introduce(edit db, "ann-held", "bo-lost", user)).contains(rule)
  expect broken_by("agent-hal", db => introduce(edit db, "ann-held", "bo-lost")).contains(rule)
}

test "a bag has one owner, and an owner has one bag" {
  expect broken_by("agent", db => introduce(edit db, "ed-held", "bo-lost")).contains("replaced")
  expect broken_by("agent", db => introduce(edit db, "ann-held", "di-lost")).contains("one bag")
}

test "an approved match agrees on flight, color and size, and goes on agreeing" {
  wrong = each("red-lost", "ed-held")
  expect broken_by("agent", db => introduce(edit db, "ann-held", wrong)).contains("agrees on")
  expect broken_by("agent", db => introduce(edit db, "ann-held", "missing")).contains("under way")
  expect broken_by("di", db => paint_red(edit db, "di-lost")).contains("doesn't change")
  expect broken_by("ed", db => paint_red(edit db, "ed-held")).contains("doesn't change")
}

test "only a bag at the desk is corrected as it's approved, and not afterward" {
  expect broken_by("agent", db => {
    paint_red(edit db, "logged")
    introduce(edit db, "logged", "red-lost")
    db.issue_code("logged", 123_456)
  }) == ""

  expect broken_by("agent", db => {
    take_in(edit db, "ann-held")
    paint_red(edit db, "ann-held")
    introduce(edit db, "ann-held", "red-lost")
    db.issue_code("ann-held", 123_456)
  }).contains("doesn't change")

  expect broken_by("agent", db => paint_red(edit db, "for-max")).contains("doesn't change")
}

test "an introduction is made only between two reports that are under way" {
  (held, lost) = each(("ann-held", "cy-lost"), ("kit-held", "bo-lost"), ("kit-held", "cy-lost"))
  expect broken_by("agent", db => introduce(edit db, held, lost)).contains("are under way")
}

test "only its approved owner confirms that a bag is back" {
  (rule, id) = ("confirms that a bag is back", each("di-lost", "ed-held"))
  expect broken_by("di", db => give_back(edit db, ["di-lost", "ed-held"])) == ""
  expect broken_by(each("ed", "bo", "agent"), db => end(edit db, id, :returned)).contains(rule)
  expect broken_by("bo", db => end(edit db, "bo-lost", :returned)).contains(rule)
  expect broken_by(each("max", "agent"), db => give_back(edit db, ["for-max", "max-lost"]))
    .contains(rule)
}

test "both reports of an introduction end together" {
  expect broken_by("di", db => give_back(edit db, [each("di-lost", "ed-held")]))
    .contains("end together")
}

fn rule_out(edit db: State, held_id: Str, lost_id: Str, by_id: Str) {
  db.call_off(held_id, lost_id, Ruling { by_id, at: Moment.epoch() })
}

test "only an agent or the claimant rules out a match, and only an agent undoes that" {
  (rule, user) = ("rules out a match", each("agent", "di", "ed", "bo", "agent-flo"))
  broken = broken_by(user, db => rule_out(edit db, "ed-held", "di-lost", user))
  expect broken.contains(rule) == (user != "agent" and user != "di")
  expect broken_by(user, db => db.ruled_out.remove(("ann-held", "gil-lost"))).contains(rule)
    == (user != "agent")
  expect broken_by("gil", db => db.ruled_out.remove(("ann-held", "gil-lost"))).contains(rule)
}

fn disable(edit db: State, user_id: Str) { db.disabled.put(user_id, ()) }

test "an account is listed as disabled just as sign-in has it" {
  expect broken_by("agent", db => disable(edit db, "bo")).contains("listed as disabled")

  var tx = saved_state.fake_tx("agent", Moment.epoch()), listed = empty_state()
  id = members.add_account(edit tx, "al@example.com", members.no_password(), database).id
  members.disable(edit tx, id, members.allowed_by_app(), database)
  disable(edit listed, id)
  expect disabled_follows_sign_in(empty_state(), listed, tx)
  expect not disabled_follows_sign_in(listed, empty_state(), tx)
}

test "no bag is being handed over to a disabled traveler" {
  // Di is waiting for the bag that Ed has, and Jo has hers back.
  (before, user) = (sample_state(), each("di", "ed", "jo", "bo"))
  var disabled = copy before
  disable(edit disabled, user)
  expect disabled_awaits_nothing(before, disabled) == (user != "di")

  var approved = copy disabled
  introduce(edit approved, "ann-held", "bo-lost")
  expect disabled_awaits_nothing(disabled, approved) == (user != "bo")
}

test "disabling a traveler rules out only a match in which they're the approved owner" {
  (before, tx) = (sample_state(), saved_state.fake_tx("", Moment.epoch()))
  (user, held) = (each("di", "ed"), each("ed-held", "ann-held"))
  var after = copy before
  disable(edit after, user)
  rule_out(edit after, held, "di-lost", "")
  expect who_rules_out(before, after, tx) == (user == "di" and held == "ed-held")
}

test "a match that's ruled out isn't approved" {
  expect broken_by("agent", db => introduce(edit db, "ann-held", "gil-lost"))
    .contains("isn't approved")

  // Nor does an approval outlast a ruling.
  ruling = Ruling { by_id: "agent", at: Moment.epoch() }
  expect broken_by("agent", db => db.ruled_out.put(("ed-held", "di-lost"), ruling))
    .contains("isn't approved")
}

test "an introduction ends only by being ruled out, before the bag is back" {
  rule = "an introduction ends only"
  expect broken_by(each("agent", "ed"), db => db.introductions.remove("ed-held")).contains(rule)
  expect broken_by("agent", db => rule_out(edit db, "ivy-held", "jo-lost", "agent")).contains(rule)
  broken = broken_by("di", db => {
    give_back(edit db, ["di-lost", "ed-held"])
    rule_out(edit db, "ed-held", "di-lost", "di")
  })

  expect broken.contains(rule)
}

test "only an agent closes a report" {
  expect broken_by("agent", db => end(edit db, "bo-lost", :closed)) == ""
  user = each("ann", "bo", "agent-flo")
  expect broken_by(user, db => end(edit db, "bo-lost", :closed)).contains("closes")
}

test "a report that has an introduction isn't withdrawn or closed" {
  rule = "isn't withdrawn or closed"
  expect broken_by("ed", db => end(edit db, "ed-held", :withdrawn)).contains(rule)
  expect broken_by("agent", db => end(edit db, "di-lost", :closed)).contains(rule)
}

test "a report's latest mail is only replaced by a later one" {
  (rule, at) = ("only replaced by a later one", Moment.epoch())
  expect broken_by("", db => db.latest_mail.put("bo-lost", ("3", at))) == ""
  expect broken_by("", db => db.latest_mail.put("bo-lost", ("1", at + 1h))).contains(rule)
  expect broken_by("", db => db.latest_mail.remove("bo-lost")).contains(rule)
}

// A new release tests the rows that it finds, as if they had all been added at once.
test "the invariants refuse rows that another release saved wrongly" {
  var found = sample_state()
  expect match_agrees(empty_state(), found)
    and one_bag(empty_state(), found)
    and end_together(empty_state(), found)

  introduce(edit found, "kit-held", "bo-lost")
  expect not end_together(empty_state(), found)
  introduce(edit found, "ann-held", "di-lost")
  expect not one_bag(empty_state(), found)
  introduce(edit found, "ann-held", "missing")
  expect not match_agrees(empty_state(), found)
}
