// What the server saves. Rows are held in memory, and each change is synced to a log on disk before
// the reply is sent. rows.stet has their types, and rules.stet spells out the rules that are listed
// here.
part rows

import time
import server/members
import server/private_rows { Private }
import server/saved_state
import server/store
import ../share/bags { Bag, Side }
import ../share/phones
import ./roles { Role }
import ./rules

// The tables of secrets are private to this module, since even a `Private` row can be compared with
// a guess. Claims in main.stet list who may call the methods that read them.
pub type State {
  names: store.Table<Text, UserName> = store.Table(),  // by user id
  contacts: store.Table<Text, Private<Contact>> = store.Table(),  // by user id
  pub reports: store.Table<Text, Report, store.InMemory, ReportIndexes> = store.Table(),  // by id

  // By report id, and then in the order of writing. Each is private to the report's traveler.
  entries: store.Table<(Text, Text), Private<EntryText>> = store.Table(),

  // What agents have written about a bag at the desk, with the same kind of key.
  desk_entries: store.Table<(Text, Text), EntryText> = store.Table(),
  shelves: store.Table<Text, Shelf> = store.Table(),  // by the held bag's id

  // By the held bag's id, so there's no room for a second owner.
  pub introductions: store.Table<Text, Introduction, store.InMemory, IntroductionIndexes> =
    store.Table(),

  // By the held bag's id. A bag has one just while it has both come to the desk and been approved.
  codes: store.Table<Text, SavedCode> = store.Table(),

  // By the held bag's id, and then the lost bag's.
  pub ruled_out: store.Table<(Text, Text), Ruling, store.InMemory, RulingIndexes> = store.Table(),

  // The ids of the accounts that sign-in has disabled, since a query can't ask it.
  pub disabled: store.Table<Text, ()> = store.Table(),

  // By report id. The latest of its mails that has been tried.
  pub latest_mail: store.Table<Text, MailPlace> = store.Table(),
}

pub State is store.Tables

pub proof fn new_state_is_sound() { claim rules.are_introductions_sound(State {}) }

// Other code gets these secrets from access.stet.
pub fn State.name_of(self, user_id: Str) -> Text { @names.get(user_id) else "" }

pub fn State.set_name(edit self, user_id: Str, name: UserName) { @names.put(user_id, name) }
pub fn State.remove_name(edit self, user_id: Str) { @names.remove(user_id) }

// Whether everyone but this user still has the name that they had `before`.
pub fn State.keeps_other_names(self, before: State, user_id: Str) -> Bool {
  @names.all_changes(before.names, (id, _, _) => id == user_id)
}

pub fn State.contact_of(self, user_id: Str) -> Private<Contact>? {
  // The claims in access.stet call this as their code does, so they wouldn't notice a mistake in
  // it.
  claim result == @contacts.row(user_id)

  @contacts.get(user_id)
}

pub fn State.has_contact(self, user_id: Str) -> Bool { @contacts.has(user_id) }

pub fn State.set_contact(edit self, user_id: Str, take contact: Private<Contact>) {
  @contacts.put(user_id, contact)
}

// Tests each contact that has changed by its user's id, and by its owner unless it was removed.
pub fn State.all_contact_changes(self, before: State, test: fn(Text, Text?) -> Bool) -> Bool {
  @contacts.all_changes(before.contacts, (id, _, contact) => test(id, contact?.owner))
}

pub fn State.entries_of(self, report_id: Str) -> List<((Text, Text), Private<EntryText>)> {
  // privacy.stet needs to know that other reports' entries make no difference to this.
  spec own_rows = @entries.entries().filter(row => row.0.0 == report_id)
  claim identical(result, own_rows)

  rows = @entries.all().under(report_id).to_list()
  proof same_members_sorted(rows, own_rows, (first, second) => first.0 < second.0)
  rows
}

// This counts the desk's entries too.
pub fn State.entry_count(self, report_id: Str) -> Int {
  @entries.count_under(report_id) + @desk_entries.count_under(report_id)
}

pub fn State.add_entry(edit self, key: (Text, Text), take entry: Private<EntryText>) {
  @entries.insert(key, entry)
}

// This is for privacy.stet, which asks what other words would change.
pub fn State.reword_entry(edit self, key: (Text, Text), take entry: Private<EntryText>) {
  @entries.put(key, entry)
}

// Tests each entry that has changed by its report's id, and by its author if it's a new one.
pub fn State.all_entry_changes(self, before: State, test: fn(Text, Text?) -> Bool) -> Bool {
  @entries.all_changes(before.entries, (key, old_entry, new_entry) => {
    test(key.0, if old_entry is none { new_entry?.owner } else { none })
  })
}

pub fn State.desk_entries_of(self, report_id: Str) -> List<EntryText> {
  @desk_entries.all().under(report_id).values()
}

pub fn State.add_desk_entry(edit self, key: (Text, Text), text: EntryText) {
  @desk_entries.insert(key, text)
}

// This too is for privacy.stet.
pub fn State.reword_desk_entry(edit self, key: (Text, Text), text: EntryText) {
  @desk_entries.put(key, text)
}

// Tests each of the desk's entries that has changed by its report's id, and whether it's a new one.
pub fn State.all_desk_entry_changes(self, before: State, test: fn(Text, Bool) -> Bool) -> Bool {
  @desk_entries.all_changes(
    before.desk_entries,
    (key, old_entry, _) => test(key.0, old_entry is none),
  )
}

pub fn State.shelf_of(self, held_id: Str) -> Shelf? { @shelves.get(held_id) }
pub fn State.has_shelf(self, held_id: Str) -> Bool { @shelves.has(held_id) }
pub fn State.set_shelf(edit self, held_id: Str, shelf: Shelf) { @shelves.put(held_id, shelf) }

// Tests each shelf that has changed by its bag's id.
pub fn State.all_shelf_changes(self, before: State, test: fn(Text) -> Bool) -> Bool {
  @shelves.all_changes(before.shelves, (held_id, _, _) => test(held_id))
}

pub fn State.code_of(self, held_id: Str) -> Code? {
  claim result == @codes.row(held_id)?.digits

  @codes.get(held_id)?.digits
}

pub fn State.code_status(self, held_id: Str) -> CodeStatus? {
  claim result == @codes.row(held_id)?.status

  @codes.get(held_id)?.status
}

pub spec fn State.has_code_as_in(self, other: State, held_id: Str) -> Bool {
  @codes.row(held_id) == other.codes.row(held_id)
}

// `drawn` is random, so it could be the very code that this is meant to end.
pub fn State.issue_code(edit self, held_id: Str, drawn: Code) {
  claim @code_of(held_id) != old @code_of(held_id)

  digits = if @codes.get(held_id)?.digits == drawn { (drawn + 1) % code_count } else { drawn }
  @codes.put(held_id, SavedCode { digits })
}

// This is for privacy.stet, which asks what other digits would change.
pub fn State.rewrite_code(edit self, held_id: Str, digits: Code) {
  if @codes.get(held_id) is some(saved) { @codes.put(held_id, SavedCode { ..saved, digits }) }
}

// Returns whether it was right. Nothing else marks a code as used, and the rules let no bag at
// the desk be returned without that.
pub fn State.try_code(edit self, held_id: Str, typed: Code) -> Bool {
  claim result == (old @code_of(held_id) == typed)
  claim if not result {
    @code_status(held_id)?.is_used == old @code_status(held_id)?.is_used
  }

  var saved = @codes.get(held_id) else panic("the caller has read its status")
  is_right = saved.digits == typed
  if is_right { saved.status.is_used = true } else { saved.status.wrong_tries += 1 }
  @codes.put(held_id, saved)
  is_right
}

// Tests each code that has changed by its bag's id, and by whether its digits are as they were.
pub fn State.all_code_changes(self, before: State, test: fn(Text, Bool) -> Bool) -> Bool {
  @codes.all_changes(
    before.codes,
    (held_id, old_code, new_code) => test(held_id, old_code?.digits == new_code?.digits),
  )
}

// For an id that came from a saved row, since a report is never removed.
pub fn State.report(self, id: Str) -> Report { @reports.get(id) else panic("no such report") }

pub fn State.is_traveler_disabled(self, report: Report) -> Bool {
  report.traveler_id is some(traveler_id) and @disabled.has(traveler_id)
}

// Whether the desk or a traveler has a bag just like the one that another has lost.
pub fn State.is_pair(self, held_id: Str, lost_id: Str) -> Bool {
  held = @reports.get(held_id) else return false
  lost = @reports.get(lost_id) else return false
  (held.side, lost.side) == (:held, :lost)
    and held.bag == lost.bag
    and held.traveler_id != lost.traveler_id
}

// The introduction that a report of either side is part of, and the held bag's id.
pub fn State.introduction_for(self, id: Str) -> (Text, Introduction)? {
  claim if rules.are_introductions_sound(self) and result is some(found) {
    @reports.row(found.0) is some(held)
      and held.side is :held
      and held.ending == @reports.row(id)?.ending
  }

  held_id = if @introductions.has(id) { Text(id) } else { try @partner_of(id) }
  (held_id, try @introductions.get(held_id))
}

// The id of the report at the other end of this one's introduction, if it has one.
pub fn State.partner_of(self, id: Str) -> Text? {
  claim if result is some(other) {
    @introductions.row(id)?.lost_id == other or @introductions.row(other)?.lost_id == id
  }

  claim if result is none {
    @introductions.row(id) is none
      and every held_id: Text { @introductions.row(held_id)?.lost_id != id }
  }

  if @introductions.get(id) is some(introduction) { return introduction.lost_id }
  @introductions.all_with_key(it => it.lost, id).keys().first()
}

// Whether a report of either side has an introduction for a bag that came to the desk.
pub fn State.is_for_collection(self, id: Str) -> Bool {
  @introduction_for(id) is some((held_id, _)) and @report(held_id).came_to_desk()
}

// Ends both reports of an introduction.
pub fn State.give_back(edit self, held_id: Str, lost_id: Str, ending: Ending) {
  @reports.put(held_id, Report { ..@report(held_id), ending })
  @reports.put(lost_id, Report { ..@report(lost_id), ending })
}

// Ends a held bag's introduction, so that both reports are open again, but not to each other.
pub fn State.call_off(edit self, held_id: Str, lost_id: Str, ruling: Ruling) {
  @introductions.remove(held_id)
  @codes.remove(held_id)
  @ruled_out.put((held_id, lost_id), ruling)
}

// Once this is true it stays so, since a report is never removed and never changes hands.
pub fn State.has_reported(self, user_id: Str) -> Bool {
  // The rules and the code both call this, so only this claim would notice a mistake in it.
  claim result == any id: Text { @reports.row(id)?.traveler_id == user_id }

  @reports.count_by(it => it.traveler, user_id) > 0
}

pub const database = saved_state.Database<State>.new()

// Users sign in with an email address that they've shown is theirs. Their session is in a cookie.
pub const store_options: saved_state.Options = saved_state.Options {
  members: members.Options {
    token_transport: :cookie,
    names: :confirmed_emails,
    // So that an admin who leaves can be removed by another. Any admin can then disable the rest,
    // or make them agents.
    top_role: Role.admin.rank(),
  },
}

pub State is saved_state.Stored {
  keeps_members = true
  keeps_jobs = true
  staff_role = Role.staff.rank()  // The lowest rank for an export that takes `Staff`.

  // This runs after every change, whichever mutation, job or sign-up made it. If a rule is broken,
  // nothing is saved.
  fn rules(before: State, after: State, edit tx: saved_state.Tx) {
    // A new table won't compile until it's listed here, as a reminder to give it a rule.
    State {
      names: _,
      contacts: _,
      reports: _,
      entries: _,
      desk_entries: _,
      shelves: _,
      introductions: _,
      codes: _,
      ruled_out: _,
      disabled: _,
      latest_mail: _,
    } = after

    // People
    own_name =
      tx.keeps_rule("only staff can set someone else's name", rules.own_name(before, after, tx))
    proved require own_name

    own_contact = tx.keeps_rule(
      "only a traveler changes how they can be reached",
      rules.own_contact(before, after, tx),
    )
    proved require own_contact

    tx.guard_rule(
      "an account is listed as disabled just as sign-in has it",
      rules.disabled_follows_sign_in(before, after, tx),
    )

    // Reports
    own_report =
      tx.keeps_rule("a report is in its author's name", rules.own_report(before, after, tx))
    proved require own_report

    desk_files_nothing =
      tx.keeps_rule("a desk account files no report", rules.desk_files_nothing(before, after, tx))
    proved require desk_files_nothing

    own_description = tx.keeps_rule(
      "only its author adds to a description, until it's at the desk, and nobody rewrites one",
      rules.own_description(before, after, tx),
    )
    proved require own_description

    own_correction = tx.keeps_rule(
      "only its traveler corrects or withdraws a report, and at the desk only an agent corrects it",
      rules.own_correction(before, after, tx),
    )
    proved require own_correction

    corrections_are_kept = tx.keeps_rule(
      "a report keeps each bag that it has been corrected from",
      rules.corrections_are_kept(before, after, tx),
    )
    proved require corrections_are_kept

    who_asks_for_more = tx.keeps_rule(
      "only an agent asks for more, and only an answer or handing the bag in clears that",
      rules.who_asks_for_more(before, after, tx),
    )
    proved require who_asks_for_more

    agent_closes =
      tx.keeps_rule("only an agent closes a report", rules.agent_closes(before, after, tx))
    proved require agent_closes

    ending_is_final = tx.keeps_rule(
      "a report that has ended stays as it is",
      rules.ending_is_final(before, after, tx),
    )
    proved require ending_is_final

    // Bags at the desk
    agent_takes_in = tx.keeps_rule(
      "only an agent takes a bag in, onto a shelf, and that's never undone",
      rules.agent_takes_in(before, after, tx),
    )
    proved require agent_takes_in

    agent_shelves = tx.keeps_rule(
      "only an agent sets a shelf, for a bag that's at the desk",
      rules.agent_shelves(before, after, tx),
    )
    proved require agent_shelves

    agent_describes = tx.keeps_rule(
      "only an agent writes the desk's entries, for a bag that's there, and nobody rewrites one",
      rules.agent_describes(before, after, tx),
    )
    proved require agent_describes

    who_changes_code = tx.keeps_rule(
      "only its owner replaces a code, and only an agent tries one, until it's locked",
      rules.who_changes_code(before, after, tx),
    )
    proved require who_changes_code

    // Introductions
    agent_approves = tx.keeps_rule(
      "only an agent who has never reported a bag approves an introduction",
      rules.agent_approves(before, after, tx),
    )
    proved require agent_approves

    introduced_under_way = tx.keeps_rule(
      "an introduction is made only between two reports that are under way",
      rules.introduced_under_way(before, after, tx),
    )
    proved require introduced_under_way

    one_owner =
      tx.keeps_rule("a bag's approved owner is never replaced", rules.one_owner(before, after, tx))
    proved require one_owner

    introduced_bag_is_fixed = tx.keeps_rule(
      "a bag doesn't change once it has an introduction",
      rules.introduced_bag_is_fixed(before, after, tx),
    )
    proved require introduced_bag_is_fixed

    introduced_report_stays = tx.keeps_rule(
      "a report that has an introduction isn't withdrawn or closed",
      rules.introduced_report_stays(before, after, tx),
    )
    proved require introduced_report_stays

    owner_confirms = tx.keeps_rule(
      "only its approved owner confirms that a bag is back, and at the desk only by their code",
      rules.owner_confirms(before, after, tx),
    )
    proved require owner_confirms

    // Ruling out
    who_rules_out = tx.keeps_rule(
      "only an agent, the claimant or their being disabled rules out a match, and only an agent undoes that",
      rules.who_rules_out(before, after, tx),
    )
    proved require who_rules_out

    ruled_out_stays_apart = tx.keeps_rule(
      "a match that's ruled out isn't approved",
      rules.ruled_out_stays_apart(before, after, tx),
    )
    proved require ruled_out_stays_apart

    who_calls_off = tx.keeps_rule(
      "an introduction ends only by being ruled out, before the bag is back",
      rules.who_calls_off(before, after, tx),
    )
    proved require who_calls_off

    // Times
    filing_time_is_true = tx.keeps_rule(
      "a report's filing time is when it was filed, and never changes",
      rules.filing_time_is_true(before, after, tx),
    )
    proved require filing_time_is_true

    decisions_are_dated = tx.keeps_rule(
      "an ending, an introduction or a ruling has the time that it was saved",
      rules.decisions_are_dated(before, after, tx),
    )
    proved require decisions_are_dated

    // Mail
    mail_goes_forward = tx.keeps_rule(
      "a report's latest mail is only replaced by a later one",
      rules.mail_goes_forward(before, after),
    )
    proved require mail_goes_forward

    // The invariants below test this as the server runs. Here it's proved of every change.
    if not tx.skips_proof {
      proved require if rules.are_introductions_sound(before) {
        rules.are_introductions_sound(after)
      }
    }
  }

  // These run after every change too, and a new release tests them on all the rows that it finds.
  fn invariants(before: State, after: State, edit checks: saved_state.Checks) {
    match_agrees = checks.keeps_rule(
      "an approved match agrees on flight, color and size",
      rules.match_agrees(before, after),
    )
    proved require match_agrees

    one_bag = checks.keeps_rule(
      "an owner is given one bag for each that they lost",
      rules.one_bag(before, after),
    )
    proved require one_bag

    checks.guard_rule(
      "both reports of an introduction end together",
      rules.end_together(before, after),
    )

    checks.guard_rule(
      "no bag is being handed over to a disabled traveler",
      rules.disabled_awaits_nothing(before, after),
    )

    checks.guard_rule(
      "a bag has a code just if it came to the desk and has an approved owner",
      rules.code_follows_approval(before, after),
    )
  }
}
