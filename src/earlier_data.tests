// Earlier releases did things to accounts that this one doesn't, and their data has to be safe too.
import error
import server/members
import server/rules
import server/saved_state { Tx }
import server/scenarios { kill, start }
import ./roles { Role }
import ./state { database }

// Stops the server, changes its accounts or jobs and nothing else, and starts it again.
pub fn edit_while_stopped(change: fn(edit Tx) fails error.Error) {
  kill()
  scenarios.main_host().run_function(() => {
    with saved_state.Store = database.open_in("data", state.store_options) {
      database.change(rules.no_caller(), (_, tx) => change(edit tx))
      database.close()
    }
  })

  start([])
}

pub fn promote_in_earlier_release(id: Str) {
  edit_while_stopped(
    tx => members.set_role(edit tx, id, Role.staff.rank(), members.allowed_by_app(), database)
  )
}

pub fn disable_in_earlier_release(id: Str) {
  edit_while_stopped(tx => members.disable(edit tx, id, members.allowed_by_app(), database))
}
