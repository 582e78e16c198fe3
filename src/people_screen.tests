// Whether a chef can tell, on People, who is who.
import test_tabs { BrowserTab, css }
import server/scenarios
import ./account { joined, rename_call, signed_in }
import ./kitchen { bid, full_table, judge, open_kitchen, own_id }
import ./main { play }
import ./people
import ./roles { Role }

with scenarios, test_tabs

const maria = "maria.fernandez.gutierrez@the-green-bistro.example"
const stranger = "maria.fernandez.gutierrez@the-green-bistro.mal.example"
const christopher = "christopher.lee@example.com"

fn add_marias() {
  for address in [maria, stranger] { _ = joined(address, called: "Maria") }
}

// The addresses in the list that follows this heading.
fn listed_under(tab: BrowserTab, heading: Str) -> List<Text> {
  at = tab.texts(css(".wide h2")).find(heading) else return []
  tab.texts(css(".wide h2:nth-of-type({at + 1}) + ul small"))
}

test "on a phone, both chefs can read each address in full" {
  play(() => {
    k = full_table()
    add_marias()
    k.head_chef.send(Server.people.invite("Christopher Lee", christopher, :sous_chef))
    for chef in [copy k.sam, copy k.head_chef] {
      tab = chef.open_tab("/people")
      for width in [320, 375] {
        tab.resize(width, 800)
        expect not tab.overflows_horizontally(css("html"))
        for address in [maria, stranger, christopher] {
          expect not tab.overflows_horizontally(css("small", text: address))
        }
      }
    }
  })
}

test "someone who was turned away is listed apart from the crew, until a chef undoes it" {
  play(() => {
    k = full_table()
    add_marias()
    tab = k.sam.open_tab("/people")
    tab.click("Let {maria} in as a cook")
    tab.click("Turn away {stranger}")
    tab.click("Manage ed@example.com")
    tab.click("Disable")
    crew = listed_under(tab, "The crew")
    expect crew.has(maria) and not crew.has(stranger) and crew.has("ed@example.com")
    expect listed_under(tab, "Turned away") == [stranger]

    tab.click("Manage {stranger}")
    tab.click("Enable")
    expect listed_under(tab, "Waiting to be let in") == [stranger]
    expect not tab.is_visible("Turned away")
  })
}

// ## Every kind of account, at every width

// Adds someone for each way that an account can stand, with the longest name and a long address.
// Returns each address, with the heading that NOTES.md puts it under.
fn add_one_of_each() -> List<(Text, Text)> {
  head_chef = signed_in("admin")
  var added = List<(Text, Text)>()
  for role in [Role.newcomer, :diner, :sous_chef] {
    for is_invited in [false, true] {
      for is_disabled in [false, true] {
        if is_invited and role is :newcomer { continue }
        name = "{"W".repeat(98)}{added.size.zero_pad(2)}"
        address = "{"w".repeat(60)}{added.size}@{"w".repeat(60)}.example"
        if is_invited {
          head_chef.send(Server.people.invite(name, address, role))
        } else {
          _ = joined(address, called: name)
        }

        person = head_chef.send(Server.people.list()).first_where(it => it.email == address)
          else panic("not listed")
        if role is not :newcomer { head_chef.send(Server.people.set_role(person.id, role)) }
        if is_disabled { head_chef.send(Server.people.set_disabled(person.id, true)) }
        added.push((address, heading_for(role, is_disabled)))
      }
    }
  }

  added
}

table heading_for(role: Role, is_disabled: Bool) -> Text {
  :newcomer | false => "Waiting to be let in"
  :newcomer | true  => "Turned away"
  _         | _     => "The crew"
}

test "every account is listed once, under the heading that's right for it" {
  play(() => {
    added = add_one_of_each()
    tab = signed_in("admin").open_tab("/people")
    for (address, heading) in added {
      expect listed_under(tab, heading).has(address) and tab.count(css("small", text: address)) == 1
    }
  })
}

test "no list cuts its text off, or squeezes it to a few letters a line, at any width" {
  set_time_limit(5m)
  play(() => {
    _ = add_one_of_each()
    k = open_kitchen()
    _ = k.ann.send(rename_call("Ann", "W".repeat(100)))
    bid(k.bo, k.id, 50)
    bid(k.ann, k.id, 45, "W".repeat(80))
    judge(k.head_chef, k.id, 46, [])

    tab = k.head_chef.open_tab("/")
    for path in ["/people", "/", "/standings/{own_id(k.bo)}"] {
      tab.visit(path)
      for width in [320, 375, 480, 600, 720, 850, 1024, 1400] {
        tab.resize(width, 800)
        expect not tab.overflows_horizontally(css("html, .list :is(li, div, small)"))
        for box in tab.bounding_boxes(css(".list div:has(> small)")) { expect box.width >= 140 }
      }
    }
  })
}
