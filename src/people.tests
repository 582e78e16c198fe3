import test_tabs { open_tab }
import server/scenarios { TestClient, anonymous, becomes_true, checkpoint }
import ./account { joined, mailed_code, signed_in }
import ./main { play }
import ./people
import ./reset
import ./roles { Role }

// Returns someone whom the admin has invited, and their account's id.
pub fn invited(name: Str, role: Role = :diner) -> (TestClient, Text) {
  admin = signed_in("admin")
  (invited_by(admin, name, role), id_of(admin, name))
}

pub fn invited_by(chef: TestClient, name: Str, role: Role) -> TestClient {
  since = checkpoint()
  chef.send(Server.people.invite(name, "{name.lower_ascii()}@example.com", role))
  anonymous().send(Server.reset.set_password(mailed_code(name, since), "a-password"))
  signed_in(name)
}

pub fn id_of(staff: TestClient, name: Str) -> Text {
  everyone = staff.send(Server.people.list())
  copy (everyone.first_where(it => it.email == "{name.lower_ascii()}@example.com")
    else panic("not listed")).id
}

test "the head chef invites a sous chef, demotes them, and disables them"
    with scenarios, test_tabs {
  play(() => {
    (office, since) = (signed_in("admin").open_tab("/"), checkpoint())
    office.click("People")
    office.type("Their name", "ann")
    office.type("Their email", "ann@example.com")
    office.type("Their role", "Sous chef")
    office.click("Invite")
    anonymous().send(Server.reset.set_password(mailed_code("ann", since), "a-password"))

    ann = signed_in("ann")
    expect ann.send(Server.people.list()).size == 2
    office.click("Manage ann@example.com")
    office.click("Make cook")
    expect ann.send(Server.people.list()) fails e and e.kind is :forbidden
    office.click("Manage ann@example.com")
    office.click("Disable")
    expect ann.send(Server.people.list()) fails e and e.kind is :signed_out
  })
}

test "a sous chef can't make a chef, or change one" with scenarios {
  play(() => {
    ((ann, _), _) = (invited("ann", :sous_chef), invited("bo", :sous_chef))
    inviting = Server.people.invite("cy", "cy@example.com", :sous_chef)
    expect ann.send(inviting) fails e and e.kind is :forbidden
    for person in ann.send(Server.people.list()) {
      expect ann.send(Server.people.set_role(person.id, :diner)) fails e and e.kind is :forbidden
      expect ann.send(Server.people.set_disabled(person.id, true)) fails e and e.kind is :forbidden
    }
  })
}

test "a head chef can disable another, even the first, but not themselves" with scenarios {
  play(() => {
    ((ann, ann_id), first) = (invited("ann", :head_chef), signed_in("admin"))
    ann.send(Server.people.set_disabled(id_of(ann, "admin"), true))
    expect first.send(Server.people.list()) fails e and e.kind is :signed_out
    expect ann.send(Server.people.set_disabled(ann_id, true)) fails e and e.kind is :forbidden
  })
}

test "a newcomer waits until a sous chef lets them in, who can't make them a chef"
    with scenarios, test_tabs {
  play(() => {
    ((sam, _), ann) = (invited("sam", :sous_chef), joined("ann"))
    (tab, ann_id) = (ann.open_tab("/"), id_of(sam, "ann"))
    expect tab.is_visible("You're on the list")
    expect ann.send(Server.people.set_role(ann_id, :cook)) fails e and e.kind is :forbidden
    expect sam.send(Server.people.set_role(ann_id, :sous_chef)) fails e
      and e.message == "You can't give that role."

    office = sam.open_tab("/")
    office.click("1 person is waiting to be let in.")
    office.click("Let ann@example.com in as a cook")
    expect sam.send(Server.people.waiting_count()) == 0
    expect becomes_true(15s, () => tab.is_visible("The board"))
    expect ann.send(Server.account.me()).role is :cook
  })
}

test "a newcomer who is turned away is signed out, and no longer waits" with scenarios, test_tabs {
  play(() => {
    (chef, mal) = (signed_in("admin"), joined("mal"))
    chef.open_tab("/people").click("Turn away mal@example.com")
    expect mal.send(Server.account.me()) fails e and e.kind is :signed_out
    expect chef.send(Server.people.waiting_count()) == 0
  })
}

// ## Every pair of roles

// Cy has this role, and is either a member or still invited. Returns Cy's id.
fn add_cy(role: Role, is_invited: Bool) -> Text {
  admin = signed_in("admin")
  if role is :newcomer {
    _ = joined("cy")
  } else if is_invited {
    admin.send(Server.people.invite("cy", "cy@example.com", role))
  } else {
    _ = invited("cy", role)
  }

  id_of(admin, "cy")
}

fn listed(id: Str) -> Person? {
  copy signed_in("admin").send(Server.people.list()).first_where(it => it.id == id)
}

// From the table in NOTES.md.
table may_manage(manager: Role, role: Role) -> Bool {
  :head_chef | _                            => true
  :sous_chef | :newcomer or :diner or :cook => true
  _          | _                            => false
}

test "a role is only given, or an account disabled, by a chef who outranks it" with scenarios {
  play(() => {
    manager: Role = each(:cook, :sous_chef, :head_chef)
    was: Role = each(:newcomer, :diner, :cook, :sous_chef, :head_chef)
    ((ann, _), cy_id) = (invited("ann", manager), add_cy(was, is_invited: false))
    if manager is not :cook {
      for it in ann.send(Server.people.list()) {
        expect it.may_change == (it.name != "ann" and may_manage(manager, it.role))
      }
    }

    _ = ann.post_call(Server.people.set_disabled(cy_id, true))
    expect listed(cy_id)?.is_disabled == may_manage(manager, was)
    _ = ann.post_call(Server.people.set_disabled(cy_id, false))
    expect listed(cy_id)?.is_disabled == false

    given: Role = each(:newcomer, :diner, :cook, :sous_chef, :head_chef)
    is_allowed = given is not :newcomer and may_manage(manager, was) and may_manage(manager, given)
    expect (ann.post_call(Server.people.set_role(cy_id, given)).status() == 200) == is_allowed
    expect listed(cy_id)?.role == if is_allowed { given } else { was }
  })
}

test "inviting again or withdrawing can't be used on a member, or on a higher rank" with scenarios {
  play(() => {
    (was, is_invited) = (each(Role.cook, Role.sous_chef, Role.head_chef), each(false, true))
    ((sam, _), cy_id) = (invited("sam", :sous_chef), add_cy(was, is_invited))
    is_allowed = is_invited and was is :cook
    _ = sam.post_call(Server.people.invite("Renamed", "cy@example.com", :diner))
    expect listed(cy_id)?.role == if is_allowed { Role.diner } else { was }
    expect listed(cy_id)?.name == if is_allowed { "Renamed" } else { "cy" }
    _ = sam.post_call(Server.people.withdraw(cy_id))
    expect listed(cy_id)?.name == if is_allowed { none } else { some("cy") }
  })
}
