// An invitation ends when whoever last sent it is disabled or demoted.
import test_tabs { open_tab }
import server/scenarios { TestClient, anonymous, checkpoint, kill, start, wait }
import ../share/roles { Role }
import ./account { mailed_code, signed_in }
import ./main { play }
import ./people { id_of, invited }
import ./reset

with scenarios, test_tabs

// Returns the code in the link that's mailed.
fn invite(sender: TestClient, name: Str, role: Role) -> Text {
  since = checkpoint()
  sender.send(Server.people.invite(name, "{name}@example.com", role))
  mailed_code(name, since)
}

// Uses a link, and returns whether its holder can then sign in.
fn gets_in(name: Str, code: Str) -> Bool {
  _ = anonymous().send(Server.reset.set_password(code, "a-password")) catch e {
    expect e.code == "bad-link"
    return false
  }

  signed_in(name).send(Server.account.me()).name == name
}

fn names_under_people(staff: TestClient) -> List<Text> {
  staff.send(Server.people.list()).map(person => person.name)
}

test "disabling an owner ends her unaccepted invitations for good, and no others" {
  play(() => {
    (first, (second, second_id)) = (signed_in("owner"), invited("second", :owner))
    links = [("ann", invite(second, "ann", :owner)), ("bo", invite(second, "bo", :apprentice))]
    expect gets_in("cy", invite(second, "cy", :apprentice))
    firsts_link = invite(first, "di", :apprentice)

    office = first.open_tab("/people")
    expect office.is_visible("Change ann@example.com")
      and office.is_visible("Change bo@example.com")
    office.click("Change second@example.com")
    office.click("Disable")
    for (name, code) in links {
      expect not gets_in(name, code)
      expect not office.is_visible("Change {name}@example.com")
    }

    // This is long enough for an invitation that still stood to be mailed again.
    wait(11m)
    since = checkpoint()
    for (name, _) in links {
      anonymous().send(Server.reset.send_link("{name}@example.com"))
    }

    wait(1m)
    expect since.outgoing_calls("MAIL").is_empty()
    expect signed_in("cy").send(Server.account.me()).name == "cy"
    expect gets_in("di", firsts_link)

    first.send(Server.people.set_disabled(second_id, false))
    kill()
    start([])
    for (name, code) in links { expect not gets_in(name, code) }
    expect names_under_people(first) == ["Salon owner", "second", "cy", "di"]
    for (name, _) in links { expect gets_in(name, invite(first, name, :apprentice)) }
  })
}

test "demoting someone ends her invitations, and promoting her again doesn't bring them back" {
  (role, lower, offered) = each(
    (Role.owner, Role.senior, Role.owner),
    (Role.owner, Role.senior, Role.apprentice),
    (Role.senior, Role.apprentice, Role.apprentice),
  )

  play(() => {
    (owner, (sender, id)) = (signed_in("owner"), invited("sender", role))
    code = invite(sender, "ann", offered)
    owner.send(Server.people.set_role(id, lower))
    expect not gets_in("ann", code)
    owner.send(Server.people.set_role(id, role))
    expect not gets_in("ann", code)
  })
}

test "an invitation stands if its sender is promoted, or is given the role that she has" {
  role = each(Role.owner, Role.senior)
  play(() => {
    (senior, id) = invited("grace", :senior)
    code = invite(senior, "ann", :apprentice)
    signed_in("owner").send(Server.people.set_role(id, role))
    expect gets_in("ann", code)
  })
}

test "an invitation that's sent again belongs to whoever sent it last" {
  play(() => {
    (owner, (senior, id)) = (signed_in("owner"), invited("grace", :senior))
    _ = (invite(senior, "ann", :apprentice), invite(owner, "bo", :apprentice))
    (owners, seniors) = (invite(owner, "ann", :apprentice), invite(senior, "bo", :apprentice))
    owner.send(Server.people.set_disabled(id, true))
    expect gets_in("ann", owners) and not gets_in("bo", seniors)
  })
}
