// Starts the server, which embeds the built page. Its settings are HOST, PORT, HOSTS, DATA,
// STET_BEHIND_PROXY, ADMIN_EMAIL, ADMIN_PASSWORD and those in mail_settings.stet.

import cores
import settings
import system
import server/backend
import server/built_page
import server/compression
import server/config
import server/earlier_pages
import server/http
import server/members
import server/private_rows
import server/saved_state
import ./access
import ./account
import ./collection
import ./decisions
import ./desk
import ./desk_bags
import ./disabling
import ./ledger
import ./mix_ups
import ./my_bags
import ./near_misses
import ./people
import ./privacy
import ./review
import ./roles { Role }
import ./routes
import ./state { database }

// Only these functions can look inside a private row, and each claims whom it does that for.
claim never uses private_rows.read_as except [
  access.description,
  access.own_contact,
  access.partner_contact,
]

// Nor can any other code get hold of such a row, to compare it with a guess.
claim never uses state.State.entries_of except [access.description]
claim never uses state.State.contact_of except [access.own_contact, access.partner_contact]
claim never uses state.State.reword_entry

// The same goes for codes, for what agents write, and for names.
claim never uses state.State.code_of except [access.own_code]
claim never uses state.State.desk_entries_of except [access.desk_entries]
claim never uses state.State.reword_desk_entry
claim never uses state.State.shelf_of except [access.shelf]

claim never uses state.State.name_of except [
  access.own_name,
  access.name_for_desk,
  access.partner_name,
]

// A guess at a code is only tested where it counts as a try.
claim never uses state.State.try_code except [collection.give_out]
claim never uses state.State.rewrite_code

// These could tell whether a guess that's saved in a copy of the state has changed anything.
claim never uses state.State.keeps_other_names except [state.State.rules]
claim never uses state.State.all_contact_changes except [state.State.rules]
claim never uses state.State.all_entry_changes except [state.State.rules]
claim never uses state.State.all_desk_entry_changes except [state.State.rules]
claim never uses state.State.all_code_changes except [state.State.rules, state.State.invariants]
claim never uses state.State.all_shelf_changes except [state.State.rules]

// Only these queries read a description, a name or another's contact, so no mutation or mail does.
// privacy.stet proves that they keep those from a traveler. `people.list` needs no such proof,
// since it takes `Staff`.
claim never uses access.description except [my_bags.list, my_bags.one, desk.overview, review.report]
claim never uses access.desk_entries except [desk.overview, review.report]
claim never uses access.shelf except [desk.overview, review.report, desk_bags.change_shelf]
claim never uses access.own_code except [my_bags.list, my_bags.one]
claim never uses access.partner_contact except [my_bags.list, my_bags.one]
claim never uses access.partner_name except [my_bags.list, my_bags.one, mix_ups.mine]
claim never uses access.own_name except [account.my_name]

claim never uses access.name_for_desk except [
  desk.overview,
  review.report,
  ledger.page,
  people.list,
]

// Only these two work out a near miss, and each claims to refuse a traveler first.
claim never uses near_misses.difference except [review.report, decisions.NearApproval.save]
claim never uses near_misses.is_near_pair except [review.report, decisions.NearApproval.save]

// Every account starts as a traveler's, so that role could only be given to someone who has had
// another, and may have read the holders' details.
claim before members.set_role(_, _, rank, _, _) { rank >= Role.staff.rank() }

// This claims whom it gives a role to.
claim never uses members.set_role except [people.give_role]

// This claims to keep `State.disabled` in step, which is what the rules go by.
claim never uses members.disable except [people.set_disabled]
claim never uses members.enable except [people.set_disabled]

fn main() {
  system.private_file_modes()  // so that this machine's other users can't read what it saves
  host = settings.host("HOST") else "127.0.0.1"
  port = settings.port("PORT") else 8080
  routes.config().validate(host)  // so that a bad setting stops it before it upgrades the data
  var page = built_page.load()
  with saved_state.Store = database.open(state.store_options) {
    // After a deploy, a returning visitor then downloads only what has changed in the scripts.
    earlier_pages.remember(edit page, database.upload_folder().path)
    people.add_first_admin()
    disabling.catch_up()

    // Up to four cores serve requests. They share what's provided above, and each has its own
    // copy of anything that's created inside this call (stet doc SERVICE.cores).
    cores.each(config.core_count(port), _ => {
      http.serve(
        host,
        port,
        routes.config(),
        routes.identify,
        backend.error_response,
        store: database.upkeep(),
        router => {
          routes.add(edit router)

          router.public_page("GET /*", page)
          router.health("/healthz", () => true)
        },
        order: compression.Gzipped(),
      )
    })
  }
}
