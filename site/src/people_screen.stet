// A coordinator's list of accounts. Anyone else's query is refused, and they get the error page.
import calls
import extra/data_table { DataTable }
import widgets/menus
import ../../src/people { Person }
import ../../src/roles { Role }
import ./layout { Field, Layout }

table summary(role: Role) -> Str {
  :newcomer    => "sees only what's public"
  :learner     => "sees the class's sentences too"
  :apprentice  => "writes patterns"
  :elder       => "approves and rejects"
  :coordinator => "manages people, even other coordinators"
}

view PeopleScreen() at "/people" in Layout {
  live everyone = await Server.people.list()
  live waiting =
    @everyone.filter(person => person.access.role is :newcomer and not person.access.is_disabled)
  live columns = [
    data_table.column("name", "Name"),
    data_table.column("email", "Email"),
    data_table.column("access.role", "Role", filter: true),
    data_table.actions_column("Actions", width: 110),
  ]
  live table = data_table.table(@everyone, person => person.id, @columns, default_sort: "name")

  <title>"People"</title>
  <h1>"People"</h1>
  if not @waiting.is_empty() { <Newcomers waiting={@waiting}/> }
  <DataTable table={@table} label="People">
    view cell(person, field) {
      match field {
        "access.role" => <RoleCell person={person}/>
        "actions" => if person.may_change { <PersonMenu person={person}/> }
        else => "{@table.cell_text(person, field)}"
      }
    }
  </DataTable>
  <InviteForm/>
}

view Newcomers(waiting: List<Person>) {
  <div class="card stack">
    <h2>"Waiting to be let in"</h2>
    <p class="muted">
      "Anyone can join, so let in only people you know. They'll see what's for class only."
    </p>
    <ul class="list">
      for person in waiting { <Newcomer person={person}/> }
    </ul>
  </div>
}

view Newcomer(person: Person) {
  live decision = calls.deciding_on(person.access)

  <li class="newcomer">
    <div>{person.name} <small>{person.email}</small></div>
    <button
      aria-label="Let {person.email} in"
      on.click={await Server.people.set_role(@decision.seen, :learner)}
    >
      "Let in as a learner"
    </button>
  </li>
}

view RoleCell(person: Person) {
  "{person.access.role.name} "
  if person.is_invited { <span class="badge">"Invited"</span> }
  if person.access.is_disabled { <span class="badge danger">"Disabled"</span> }
}

view PersonMenu(person: Person) {
  live decision = calls.deciding_on(person.access)

  <menus.Menu class="ghost small" aria-label="Change {person.email}">
    view label() { "Change" }
    for role in Role.all if role != person.access.role key role {
      <menus.MenuItem on.click={await Server.people.set_role(@decision.seen, role)}>
        "Make {role.name}"
      </menus.MenuItem>
    }
    <menus.MenuItem
      on.click={await Server.people.set_disabled(@decision.seen, not person.access.is_disabled)}
    >
      if person.access.is_disabled { "Enable" } else { "Disable" }
    </menus.MenuItem>
    if person.is_invited {
      <menus.MenuItem on.click={await Server.people.withdraw(person.id)}>
        "Withdraw the invitation"
      </menus.MenuItem>
    }
  </menus.Menu>
}

view InviteForm() {
  <form
    class="card invite"
    on.submit={
      await Server.people.invite(form)
      form.reset()
    }
  >
    <h2>"Invite someone"</h2>
    <div class="columns">
      <Field label="Their name" name="name" required autocomplete="off"/>
      <Field label="Their email" name="email" type="email" required autocomplete="off"/>
      <label>
        "Their role"
        <select name="role" value="learner">
          for role in Role.all if role is not :newcomer key role {
            <option value={role}>"{role.name}: {summary(role)}"</option>
          }
        </select>
      </label>
    </div>
    <div class="row"><button class="primary">"Invite"</button></div>
  </form>
}
