// Whether a chef can tell, on People, who is who.
import test_tabs { BrowserTab, css }
import server/scenarios
import ./account { joined, signed_in }
import ./kitchen { full_bistro }
import ./main { play }
import ./people

with scenarios, test_tabs

const maria = "maria.fernandez.gutierrez@the-green-bistro.example"
const stranger = "maria.fernandez.gutierrez@the-green-bistro.mal.example"
const christopher = "christopher.lee@example.com"

fn add_marias() {
  for address in [maria, stranger] { _ = joined(address, called: "Maria") }
}

// The addresses in the list that follows this heading.
fn listed_under(tab: BrowserTab, heading: Str) -> List<Text> {
  at = tab.texts(css(".wide h2")).find(heading) else return []
  tab.texts(css(".wide h2:nth-of-type({at + 1}) + ul small"))
}

test "on a phone, both chefs can read each address in full" {
  play(() => {
    (b, head_chef) = (full_bistro(), signed_in("admin"))
    add_marias()
    head_chef.send(Server.people.invite("Christopher Lee", christopher, :sous_chef))
    for chef in [copy b.sam, head_chef] {
      tab = chef.open_tab("/people")
      for width in [320, 375] {
        tab.resize(width, 800)
        expect not tab.overflows_horizontally(css("html"))
        for address in [maria, stranger, christopher] {
          expect not tab.overflows_horizontally(css("small", text: address))
        }
      }
    }
  })
}

test "someone who was turned away is listed apart from the crew, until a chef undoes it" {
  play(() => {
    b = full_bistro()
    add_marias()
    tab = b.sam.open_tab("/people")
    tab.click("Let {maria} in as a cook")
    tab.click("Turn away {stranger}")
    tab.click("Manage ed@example.com")
    tab.click("Disable")
    crew = listed_under(tab, "The crew")
    expect crew.has(maria) and not crew.has(stranger) and crew.has("ed@example.com")
    expect listed_under(tab, "Turned away") == [stranger]

    tab.click("Manage {stranger}")
    tab.click("Enable")
    expect listed_under(tab, "Waiting to be let in") == [stranger]
    expect not tab.is_visible("Turned away")
  })
}
