// The desk's list of accounts. For anyone else the query is refused, and they get the error page.
import extra/data_table { DataTable, FilterOption }
import widgets/dialog
import ../../src/account
import ../../src/people { Person }
import ../../src/roles { Role }
import ./layout { Field, Shell }

table label_of(role: Role) -> Str {
  :member => "traveler"
  :staff  => "desk agent"
  :admin  => "admin"
}

fn columns() -> List<data_table.Column> {
  options = Role.all.map(role => FilterOption { value: role.name, label: label_of(role) })
  [
    data_table.column("name", "Name"),
    data_table.column("email", "Email"),
    data_table.column("role", "Role", options: options),
    data_table.column("changes", "Change", has_data: false),
  ]
}

view PeopleScreen() at "/people" in Shell {
  live everyone = await Server.people.list()
  live is_admin = await Server.account.is_admin()
  live table = data_table.table(@everyone, person => person.id, columns(), default_sort: "-role")

  <title>"People"</title>
  <main class="flow">
    <header><h1>"People"</h1></header>
    <DataTable table={@table} label="People">
      view cell(person, field) {
        match field {
          "role" => <RoleBadges person={person}/>
          "changes" => if person.may_change {
            <PersonButtons person={person} is_admin={@is_admin}/>
          }
          else => "{@table.cell_text(person, field)}"
        }
      }
    </DataTable>
    <section><h2>"Invite someone"</h2><InviteForm is_admin={@is_admin}/></section>
  </main>
}

view RoleBadges(person: Person) {
  <div class="row">
    <span class="badge" class.primary={person.role is not :member}>{label_of(person.role)}</span>
    if person.is_invited { <span class="badge warning">"invited"</span> }
    if person.is_disabled { <span class="badge danger">"disabled"</span> }
  </div>
}

view PersonButtons(person: Person, is_admin: Bool) {
  live verb = if person.is_disabled { "Enable" } else { "Disable" }

  action give(role: Role) {
    skip if running

    if person.role is :member {
      question = "Make {person.email} {label_of(role)}?"
      detail = "This can't be undone. They'll be able to read every description, so this account can never be a traveler's again."
      if not await dialog.confirm(question, detail, accept: "Yes, make them {label_of(role)}") {
        return
      }
    }

    await Server.people.set_role(person.id, role)
  }

  <div class="row">
    for role in [Role.staff, :admin].filter(it => is_admin and it != person.role) key role {
      <button class="small" aria-label="Make {person.email} {label_of(role)}" on.click={give(role)}>
        "Make {label_of(role)}"
      </button>
    }
    <button
      class="small"
      aria-label="{@verb} {person.email}"
      on.click={await Server.people.set_disabled(person.id, not person.is_disabled)}
    >
      {@verb}
    </button>
    if person.is_invited {
      <button
        class="small"
        aria-label="Delete {person.email}"
        on.click={await Server.people.withdraw(person.id)}
      >
        "Delete"
      </button>
    }
  </div>
}

view InviteForm(is_admin: Bool) {
  <form
    class="card"
    on.submit={
      await Server.people.invite(form)
      form.reset()
    }
  >
    <div class="halves">
      <Field label="Their name" name="name" required autocomplete="off"/>
      <Field label="Their email" name="email" type="email" required autocomplete="off"/>
      <label>
        "Their role"
        <select name="role">
          for role in Role.all.filter(it => is_admin or it is :member) key role {
            <option value={role}>{label_of(role)}</option>
          }
        </select>
      </label>
    </div>
    if is_admin {
      <p class="muted">
        "A desk agent can read the descriptions, so they can't report bags, and can never be made a traveler. Someone who has reported one needs another address to work the desk. An admin can also disable any other admin, including you, or make them an agent."
      </p>
    }
    <button class="primary">"Invite"</button>
  </form>
}
