// An invitation ends when whoever last sent it is disabled or demoted.
import random
import test_tabs { open_tab }
import server/scenarios { TestClient, anonymous, checkpoint, kill, start, wait }
import ../share/roles { Role }
import ./account { mailed_code, signed_in }
import ./main { play }
import ./people { id_of, invited }
import ./reset

with scenarios, test_tabs

// Returns the code in the link that's mailed.
fn invite(sender: TestClient, name: Str, role: Role) -> Text {
  since = checkpoint()
  sender.send(Server.people.invite(name, "{name}@example.com", role))
  mailed_code(name, since)
}

// Uses a link, and returns whether its holder can then sign in.
fn gets_in(name: Str, code: Str) -> Bool {
  _ = anonymous().send(Server.reset.set_password(code, "a-password")) catch e {
    expect e.code == "bad-link"
    return false
  }

  signed_in(name).send(Server.account.me()).name == name
}

fn names_under_people(staff: TestClient) -> List<Text> {
  staff.send(Server.people.list()).map(person => person.name)
}

test "disabling an owner ends her unaccepted invitations for good, and no others" {
  play(() => {
    (first, (second, second_id)) = (signed_in("owner"), invited("second", :owner))
    links = [("ann", invite(second, "ann", :owner)), ("bo", invite(second, "bo", :apprentice))]
    expect gets_in("cy", invite(second, "cy", :apprentice))
    firsts_link = invite(first, "di", :apprentice)

    office = first.open_tab("/people")
    expect office.is_visible("Change ann@example.com")
      and office.is_visible("Change bo@example.com")
    office.click("Change second@example.com")
    office.click("Disable")
    for (name, code) in links {
      expect not gets_in(name, code)
      expect not office.is_visible("Change {name}@example.com")
    }

    // This is long enough for an invitation that still stood to be mailed again.
    wait(11m)
    since = checkpoint()
    for (name, _) in links {
      anonymous().send(Server.reset.send_link("{name}@example.com"))
    }

    wait(1m)
    expect since.outgoing_calls("MAIL").is_empty()
    expect signed_in("cy").send(Server.account.me()).name == "cy"
    expect gets_in("di", firsts_link)

    first.send(Server.people.set_disabled(second_id, false))
    kill()
    start([])
    for (name, code) in links { expect not gets_in(name, code) }
    expect names_under_people(first) == ["Salon owner", "second", "cy", "di"]
    for (name, _) in links { expect gets_in(name, invite(first, name, :apprentice)) }
  })
}

test "demoting someone ends her invitations, and promoting her again doesn't bring them back" {
  (role, lower, offered) = each(
    (Role.owner, Role.senior, Role.owner),
    (Role.owner, Role.senior, Role.apprentice),
    (Role.senior, Role.apprentice, Role.apprentice),
  )

  play(() => {
    (owner, (sender, id)) = (signed_in("owner"), invited("sender", role))
    code = invite(sender, "ann", offered)
    owner.send(Server.people.set_role(id, lower))
    expect not gets_in("ann", code)
    owner.send(Server.people.set_role(id, role))
    expect not gets_in("ann", code)
  })
}

test "an invitation stands if its sender is promoted, or is given the role that she has" {
  role = each(Role.owner, Role.senior)
  play(() => {
    (senior, id) = invited("grace", :senior)
    code = invite(senior, "ann", :apprentice)
    signed_in("owner").send(Server.people.set_role(id, role))
    expect gets_in("ann", code)
  })
}

test "an invitation that's sent again belongs to whoever sent it last" {
  play(() => {
    (owner, (senior, id)) = (signed_in("owner"), invited("grace", :senior))
    _ = (invite(senior, "ann", :apprentice), invite(owner, "bo", :apprentice))
    (owners, seniors) = (invite(owner, "ann", :apprentice), invite(senior, "bo", :apprentice))
    owner.send(Server.people.set_disabled(id, true))
    expect gets_in("ann", owners) and not gets_in("bo", seniors)
  })
}

test "an invitation whose role was raised ends with its sender, and not with whoever raised it" {
  is_sender_disabled = each(false, true)
  play(() => {
    first = signed_in("owner")
    ((senior, senior_id), (second, second_id)) =
      (invited("grace", :senior), invited("second", :owner))
    code = invite(senior, "ann", :apprentice)
    second.send(Server.people.set_role(id_of(second, "ann"), :senior))
    first.send(Server.people.set_disabled(second_id, true))
    if is_sender_disabled {
      first.send(Server.people.set_disabled(senior_id, true))
      expect not gets_in("ann", code) and not names_under_people(first).has("ann")
    } else {
      expect gets_in("ann", code) and signed_in("ann").send(Server.account.me()).role is :senior
    }
  })
}

test "an invitation that's on its way when its sender is disabled or demoted lets nobody in" {
  is_demoted = each(false, true)
  play(() => {
    (first, (second, id)) = (signed_in("owner"), invited("second", :owner))
    tab = second.open_tab("/people")
    tab.type("Their name", "ann")
    tab.type("Their email", "ann@example.com")
    tab.type("Their role", "owner")
    tab.set_network(:late_request(1s))
    tab.click("Invite")
    first.send(
      if is_demoted {
        Server.people.set_role(id, :senior)
      } else {
        Server.people.set_disabled(id, true)
      }
    )

    wait(1m)
    expect names_under_people(first) == ["Salon owner", "second"]
  })
}

test "an invitation ends with its sender even if it has expired, or its holder is disabled" {
  is_expired = each(false, true)
  play(() => {
    (first, (second, id)) = (signed_in("owner"), invited("second", :owner))
    _ = invite(second, "ann", :owner)
    if is_expired {
      wait(24h * 8)
    } else {
      first.send(Server.people.set_disabled(id_of(first, "ann"), true))
    }

    first.send(Server.people.set_disabled(id, true))
    expect gets_in("ann", invite(first, "ann", :apprentice))
  })
}

// ## Any history of accounts, beside a notebook

data Link { name: Text, code: Text, sender: Text, has_ended: Bool = false }

type Office {
  rng: random.Rng,

  // By name, everyone who should be under People but the first owner, whom nobody changes.
  roles: Map<Text, Role> = Map(),
  disabled: Set<Text> = Set(),

  // Every link that has been mailed and not tried.
  links: List<Link> = [],
}

fn Office.is_invited(self, name: Str) -> Bool {
  @links.any(link => link.name == name and not link.has_ended)
}

// Returns someone who may do what takes this rank.
fn Office.pick_staff(edit self, rank: Int) -> Text {
  names = @roles.keys().filter(name => {
    @roles.get(name) is some(role)
      and role.rank >= rank
      and not @disabled.has(name)
      and not @is_invited(name)
  })

  names.get(@rng.below(names.size + 1)) else "owner"
}

fn Office.invite(edit self, name: Str) {
  role = Role.all[@rng.below(3)]
  is_for_any_senior = role is :apprentice and @roles.get(name) is none | some(:apprentice)
  sender = @pick_staff(if is_for_any_senior { Role.senior.rank } else { Role.owner.rank })
  for edit link in @links {
    if link.name == name { link.has_ended = true }
  }

  @links.push(Link { name, code: invite(signed_in(sender), name, role), sender })
  @roles[name] = role
}

fn Office.try_link(edit self, at: Int) {
  link = @links.remove(at)
  expect gets_in(link.name, link.code) == not link.has_ended
}

fn Office.end_links(edit self, ends: fn(Link) -> Bool) {
  for edit link in @links {
    if link.has_ended or not ends(link) { continue }
    link.has_ended = true
    _ = @roles.swap_remove(link.name)
  }
}

fn Office.change(edit self, name: Str, was: Role) {
  changer = @pick_staff(Role.owner.rank)
  owner = signed_in(if changer == name { "owner" } else { changer })
  id = id_of(owner, name)
  if @rng.below(2) == 0 {
    role = Role.all[@rng.below(3)]
    owner.send(Server.people.set_role(id, role))
    @roles[name] = role
    if role.rank < was.rank { @end_links(link => link.sender == name) }
  } else if @is_invited(name) {
    owner.send(Server.people.withdraw(id))
    @end_links(link => link.name == name)
  } else if @disabled.has(name) {
    owner.send(Server.people.set_disabled(id, false))
    _ = @disabled.swap_remove(name)
  } else {
    owner.send(Server.people.set_disabled(id, true))
    @disabled.add(name)
    @end_links(link => link.sender == name)
  }
}

fn Office.take_a_step(edit self) {
  name: Text = "person{@rng.below(10)}"
  role = copy @roles.get(name)
  match @rng.below(12) {
    0 => {
      kill()
      start([])
    }
    1 | 2 if not @links.is_empty() => @try_link(@rng.below(@links.size))
    3..=6 if @is_invited(name) => @invite(name)
    else => if role is some(was) { @change(name, was) } else { @invite(name) }
  }
}

test "a link works exactly until it's replaced or withdrawn, or its sender is disabled or demoted" (
  seed: u32,
) {
  set_time_limit(2m)
  play(() => {
    var office = Office { rng: random.new(seed) }
    for i, role in [Role.owner, Role.owner, Role.senior, Role.senior] {
      _ = invited("person{i}", role)
      office.roles["person{i}"] = role
    }

    first = signed_in("owner")
    for _ in 0..40 {
      office.take_a_step()
      expect names_under_people(first)[1..].sorted() == office.roles.keys().sorted()
    }

    while not office.links.is_empty() { office.try_link(0) }
  })
}
