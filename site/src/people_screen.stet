// The chefs' list of accounts. For anyone else the query is refused, and they get the error page.
import avatar { Avatar }
import icons { Icon }
import widgets/menus
import widgets/toasts
import ../../src/people { Person }
import ../../src/roles { Role }
import ./layout { Field, Shell }

view PeopleScreen() at "/people" in Shell {
  live everyone = await Server.people.list()
  live roles = await Server.people.roles_to_give()
  live waiting = @everyone.filter(person => person.role is :newcomer and not person.is_disabled)
  live turned_away = @everyone.filter(person => person.role is :newcomer and person.is_disabled)
  live crew = @everyone
    .filter(person => person.role is not :newcomer)
    .sorted_by(person => (person.is_disabled, -Int(person.role)))

  <title>"People"</title>
  <main class="flow">
    <header>
      <hgroup>
        <h1>"People"</h1><p>"Chefs run the contest, cooks bid, and those who are seated vote."</p>
      </hgroup>
    </header>
    <div class="columns">
      <div class="wide stack">
        if not @waiting.is_empty() {
          <h2>"Waiting to be let in"</h2>
          <ul class="list">
            for person in @waiting { <NewcomerRow person={person}/> }
          </ul>
        }
        <h2>"The crew"</h2>
        <ul class="list crew">
          for person in @crew { <PersonRow person={person} roles={@roles}/> }
        </ul>
        if not @turned_away.is_empty() {
          <h2>"Turned away"</h2>
          <ul class="list turned-away">
            for person in @turned_away { <PersonRow person={person} roles={@roles}/> }
          </ul>
        }
      </div>
      <div><InviteForm roles={@roles}/></div>
    </div>
  </main>
}

// Shows who someone is, and then what a chef can do about them.
view Row(person: Person, children: view()) {
  <li tabindex="-1">
    <Avatar name={person.name}/>
    <div><bdi>{person.name}</bdi><small>{person.email}</small></div>
    children()
  </li>
}

view NewcomerRow(person: Person) {
  <Row person={person}>
    <div class="row">
      for role in [Role.cook, Role.diner] key role {
        <button
          aria-label="Let {person.email} in as a {role.name}"
          on.click={await Server.people.set_role(person.id, role)}
        >
          "Let in as {role.name}"
        </button>
      }
      <button
        class="ghost"
        aria-label="Turn away {person.email}"
        on.click={await Server.people.set_disabled(person.id, true)}
      >
        "Turn away"
      </button>
    </div>
  </Row>
}

view PersonRow(person: Person, roles: List<Role>) {
  <Row person={person}>
    <div class="row end">
      if person.is_invited { <span class="badge warning">"Invited"</span> }
      if person.is_disabled { <span class="badge danger">"Disabled"</span> }
      <span class="badge">{person.role.label}</span>
      if person.may_change { <PersonMenu person={person} roles={roles}/> }
    </div>
  </Row>
}

view PersonMenu(person: Person, roles: List<Role>) {
  <menus.Menu class="ghost icon" aria-label="Manage {person.email}">
    view label() { <Icon name={icons.ellipsis}/> }
    for role in roles if role != person.role key role {
      <menus.MenuItem on.click={await Server.people.set_role(person.id, role)}>
        "Make {role.label.lower_ascii()}"
      </menus.MenuItem>
    }
    <menus.MenuItem on.click={await Server.people.set_disabled(person.id, not person.is_disabled)}>
      if person.is_disabled { "Enable" } else { "Disable" }
    </menus.MenuItem>
    if person.is_invited {
      <menus.MenuItem on.click={await Server.people.withdraw(person.id)}>
        "Withdraw the invitation"
      </menus.MenuItem>
    }
  </menus.Menu>
}

view InviteForm(roles: List<Role>) {
  <form
    class="card"
    on.submit={
      await Server.people.invite(form)
      form.reset()
      toasts.show("The invitation is on its way.", kind: :success)
    }
  >
    <h2>"Invite someone"</h2>
    <Field label="Their name" name="name" required autocomplete="off"/>
    <Field label="Their email" name="email" type="email" required autocomplete="off"/>
    <label>
      "Their role"
      <select name="role">
        for role in roles key role { <option value={role}>{role.label}</option> }
      </select>
    </label>
    if roles.has(:head_chef) {
      <p class="muted">"A head chef can demote or disable any other, including you."</p>
    }
    <button class="primary">"Invite"</button>
  </form>
}
