// The office's list of accounts. For anyone else the query is refused, and they get the error page.
import editing { Draft }
import icons { Icon }
import extra/data_table
import widgets/dialog
import widgets/menus
import widgets/toasts
import ../../src/account
import ../../src/people { Person }
import ../../src/roles { Role }
import ./layout { Field, Shell }

view PeopleScreen() at "/people" in Shell {
  live everyone = await Server.people.list()
  live me = await Server.account.me()
  var is_inviting = false

  <title>"People"</title>
  <main class="flow sheet">
    <header>
      <hgroup><h1>"People"</h1><p>"Everyone who has been invited to the book"</p></hgroup>
      <button class="primary" on.click={@is_inviting = true}>
        <Icon name={icons.user_plus}/>"Invite someone"
      </button>
    </header>
    <PeopleTable everyone={@everyone} is_head={@me.is_head}/>
  </main>
  if @is_inviting {
    <InviteDialog is_head={@me.is_head} on.close={@is_inviting = false}/>
  }
}

view PeopleTable(everyone: List<Person>, is_head: Bool) {
  var renaming_id = ""
  live columns = [
    data_table.column("name", "Name"),
    data_table.column("email", "Email"),
    data_table.column("role", "Role"),
    data_table.actions_column("Manage"),
  ]
  live table =
    data_table.table(everyone, person => person.id, @columns, default_sort: "name", is_paged: false)

  <data_table.Table table={@table} label="Accounts" class="ledger">
    view cell(person, field) {
      match field {
        "name" => <b>{person.name}</b>
        "email" => "{person.email}"
        "role" => "{person.role.name}{remark_on(person)}"
        else => <PersonMenu person={person} is_head={is_head} on.rename={@renaming_id = person.id}/>
      }
    }
  </data_table.Table>
  if everyone.first_where(it => it.id == @renaming_id) is some(person) {
    <RenameDialog key={person.id} person={person} on.close={@renaming_id = ""}/>
  }
}

fn remark_on(person: Person) -> Text {
  if person.is_disabled { ", disabled" } else if person.is_invited { ", invited" } else { "" }
}

view PersonMenu(person: Person, is_head: Bool, on.rename) {
  if not is_head and not person.may_change { return }

  <menus.Menu class="ghost icon" aria-label="Manage {person.email}">
    view label() { <Icon name={icons.ellipsis}/> }
    if is_head {
      <menus.MenuItem on.click={on.rename()}>"Correct the name"</menus.MenuItem>
    }
    if person.may_change {
      for role in Role.all.filter(it => is_head and it != person.role) key role {
        <menus.MenuItem on.click={await Server.people.set_role(person.id, role)}>
          "Make {role.name}"
        </menus.MenuItem>
      }
      <menus.MenuItem
        on.click={await Server.people.set_disabled(person.id, not person.is_disabled)}
      >
        if person.is_disabled { "Enable" } else { "Disable" }
      </menus.MenuItem>
      if person.may_withdraw {
        <menus.MenuItem on.click={await Server.people.withdraw(person.id)}>
          "Withdraw the invitation"
        </menus.MenuItem>
      }
    }
  </menus.Menu>
}

view InviteDialog(is_head: Bool, on.close) {
  <dialog.Dialog aria-label="Send an invitation" on.close={on.close()}>
    <hgroup>
      <h2>"Send an invitation"</h2><p>"They'll get a link to choose their own password."</p>
    </hgroup>
    <form
      on.submit={
        await Server.people.invite(form)
        toasts.show("The invitation is on its way.", kind: :success)
        on.close()
      }
    >
      <Field label="Their name" name="name" required autocomplete="off"/>
      <Field label="Their email" name="email" type="email" required autocomplete="off"/>
      <label>
        "Their role"
        <select name="role">
          for role in Role.all.filter(it => is_head or it is :substitute) key role {
            <option value={role}>{role.name}</option>
          }
        </select>
      </label>
      if is_head {
        <p class="muted">"A head can demote or disable any other head, including you."</p>
      }
      <footer>
        <button type="button" on.click={on.close()}>"Leave it"</button>
        <button class="primary">"Invite"</button>
      </footer>
    </form>
  </dialog.Dialog>
}

view RenameDialog(person: Person, on.close) {
  var draft = Draft.of(person.name)

  <dialog.Dialog aria-label="Correct a name" on.close={on.close()}>
    <hgroup>
      <h2>"Correct a name"</h2><p>"Margin notes keep the name that they were signed with."</p>
    </hgroup>
    <form
      edits={edit @draft}
      key={person.id}
      on.submit={
        await Server.people.rename(person.id, form)
        on.close()
      }
    >
      <Field label="Their name" value={edit @draft} required/>
      <footer>
        <button type="button" on.click={on.close()}>"Leave it"</button>
        <button class="primary">"Save"</button>
      </footer>
    </form>
  </dialog.Dialog>
}
