// The lead teachers' list of accounts. For anyone else the query is refused.
import fields
import icons { Icon }
import extra/data_table
import widgets/menus
import widgets/toasts
import ../../src/people { Person }
import ../../src/roles { Role }
import ./layout { Field, Shell }

table role_label(role: Role) -> Str {
  :member  => "Member"
  :teacher => "Teacher"
  :lead    => "Lead teacher"
}

view PeopleScreen() at "/people" in Shell {
  live everyone = await Server.people.list()

  <title>"People"</title>
  <hgroup>
    <h1>"People"</h1>
    <p>
      "Teachers plan classes. Lead teachers also release them, and can change anyone's role, including yours."
    </p>
  </hgroup>
  <div class="beside">
    <PeopleTable everyone={@everyone}/>
    <InviteForm/>
  </div>
}

data Row { id: Text, name: Text, email: Text, role: Text }

Row is fields.Fields

view PeopleTable(everyone: List<Person>) {
  live columns = [
    data_table.column("name", "Name", cell_class: "wrap"),
    data_table.column("email", "Email"),
    data_table.column("role", "Role"),
    data_table.actions_column("Change"),
  ]
  live rows =
    everyone.map(it => Row { id: it.id, name: it.name, email: it.email, role: role_label(it.role) })
  live table = data_table.table(@rows, row => row.id, @columns, default_sort: "name")

  <div class="stack">
    <div class="row"><data_table.Search table={@table}/></div>
    <data_table.Table table={@table} label="People">
      view cell(row, field) {
        person = everyone.first_where(it => it.id == row.id) else return
        match field {
          "role" => {
            "{row.role} "
            if person.is_invited { <span class="badge">"Invited"</span> }
            if person.is_disabled { <span class="badge danger">"Disabled"</span> }
          }
          "actions" => if person.may_change { <PersonMenu person={person}/> }
          else => "{@table.cell_text(row, field)}"
        }
      }
    </data_table.Table>
    if @table.page_count > 1 { <data_table.Footer table={@table}/> }
  </div>
}

view PersonMenu(person: Person) {
  <menus.Menu class="ghost icon small" aria-label="Change {person.email}">
    view label() { <Icon name={icons.ellipsis}/> }
    for role in Role.all.filter(it => it != person.role) key role {
      <menus.MenuItem on.click={await Server.people.set_role(person.id, role)}>
        "Make {role_label(role).lower_ascii()}"
      </menus.MenuItem>
    }
    <menus.MenuItem on.click={await Server.people.set_disabled(person.id, not person.is_disabled)}>
      if person.is_disabled { "Enable" } else { "Disable" }
    </menus.MenuItem>
    if person.is_invited {
      <menus.MenuItem on.click={await Server.people.withdraw(person.id)}>
        "Withdraw the invitation"
      </menus.MenuItem>
    }
  </menus.Menu>
}

view InviteForm() {
  <form
    class="card"
    on.submit={
      await Server.people.invite(form)
      form.reset()
      toasts.show("The invitation is on its way.", kind: :success)
    }
  >
    <h2>"Invite someone"</h2>
    <Field label="Their name" name="name" required autocomplete="off"/>
    <Field label="Their email" name="email" type="email" required autocomplete="off"/>
    <label>
      "Their role"
      <select name="role">
        for role in Role.all key role { <option value={role}>{role_label(role)}</option> }
      </select>
    </label>
    <button class="primary">"Invite"</button>
  </form>
}
