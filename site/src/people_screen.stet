// The seniors' list of accounts. An apprentice's query is refused, and she gets the error page.
import avatar { Avatar }
import icons { Icon }
import widgets/menus
import widgets/toasts
import ../../share/roles { Role }
import ../../src/account
import ../../src/people { Person }
import ./layout { Field, Shell }

view PeopleScreen() at "/people" in Shell {
  live everyone = await Server.people.list()
  live me = await Server.account.me()

  <title>"People"</title>
  <hgroup>
    <h1>"People"</h1>
    <p>"Apprentices log jobs, and senior braiders rate them. Owners also give out roles."</p>
  </hgroup>
  <div class="columns">
    <ul class="list wide">
      for person in @everyone {
        <PersonRow person={person} is_owner={@me.role is :owner}/>
      }
    </ul>
    <div><InvitationForm is_owner={@me.role is :owner}/></div>
  </div>
}

view InvitationForm(is_owner: Bool) {
  <form
    class="card"
    on.submit={
      await Server.people.invite(form)
      form.reset()
      toasts.show("The invitation is on its way.", kind: :success)
    }
  >
    <h2>"Invite someone"</h2>
    <Field label="Their name" name="name" required autocomplete="off"/>
    <Field label="Their email" name="email" type="email" required autocomplete="off"/>
    <label>
      "Their role"
      <select name="role">
        for role in Role.all.filter(it => is_owner or it is :apprentice) key role {
          <option value={role}>{role.label}</option>
        }
      </select>
    </label>
    if is_owner {
      <p class="muted">"An owner can demote or disable any other owner, including you."</p>
    }
    <button class="primary">"Invite"</button>
  </form>
}

view PersonRow(person: Person, is_owner: Bool) {
  <li tabindex="-1">
    <Avatar name={person.name}/>
    <div>{person.name} <small>"{person.role.label} · {person.email}"</small></div>
    if person.is_invited { <span class="badge">"Invited"</span> }
    if person.is_disabled { <span class="badge warning">"Disabled"</span> }
    if person.may_change { <PersonMenu person={person} is_owner={is_owner}/> }
  </li>
}

view PersonMenu(person: Person, is_owner: Bool) {
  <menus.Menu class="ghost icon" aria-label="Change {person.email}">
    view label() { <Icon name={icons.ellipsis}/> }
    for role in Role.all.filter(it => is_owner and it != person.role) key role {
      <menus.MenuItem on.click={await Server.people.set_role(person.id, role)}>
        "Make {role.label.lower_ascii()}"
      </menus.MenuItem>
    }
    <menus.MenuItem on.click={await Server.people.set_disabled(person.id, not person.is_disabled)}>
      if person.is_disabled { "Enable" } else { "Disable" }
    </menus.MenuItem>
    if person.is_invited {
      <menus.MenuItem on.click={await Server.people.withdraw(person.id)}>
        "Withdraw invitation"
      </menus.MenuItem>
    }
  </menus.Menu>
}
