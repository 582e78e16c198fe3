// Scenes get their users from `joined`, `signed_in` and `join_by_form`, and from people.tests.
import calls { ExportCall }
import test_tabs { BrowserTab, open_tab }
import server/scenarios {
  Checkpoint, Reply, TestClient, anonymous, as_user, becomes_true, checkpoint, last_as_reply, wait,
}
import ./main { play }

// `Server.FILE.NAME(…)` makes the call that the page would. A client's `send` sends it and returns
// the result, or fails as it would on the page. `post_call` returns the whole reply.
pub fn joined(name: Str, called: Str? = none) -> TestClient {
  since = checkpoint()
  _ = post_join(name, none, called: called)
  as_user(name).with_login(post_join(name, mailed_code(name, since), called: called))
}

// A whole address can stand for a name.
fn address_of(name: Str) -> Text {
  if name.has('@') { name } else { "{name}@example.com" }
}

pub fn post_join(name: Str, code: Text?, called: Str? = none) -> Reply {
  anonymous().post_call(Server.account.join(called else name, address_of(name), "a-password", code))
}

// Returns the code in the newest mail to them, which starts with that or with a link that ends in
// it.
pub fn mailed_code(name: Str, since: Checkpoint) -> Text {
  to_them: Text = "MAIL {address_of(name).lower_ascii()}"
  expect becomes_true(20s, () => not since.outgoing_calls(to_them).is_empty())
  line = copy last_as_reply(since.outgoing_calls(to_them)).body.lines()[0]
  Text(line.cut('#').1 else line)
}

// The settings in `play` add an admin, who is `signed_in("admin")`.
pub fn signed_in(name: Str) -> TestClient {
  signing_in = Server.account.sign_in("{name}@example.com", "a-password")
  as_user(name).with_login(anonymous().post_call(signing_in))
}

pub fn rename_call(was: Str, name: Str) -> ExportCall<Profile> {
  Server.account.rename(Edit.of(Profile { name: was }, Profile { name }))
}

pub fn join_by_form(tab: BrowserTab, name: Str) {
  tab.click("Create an account")
  tab.type("Email", "{name}@example.com")
  tab.type("Name", name)
  tab.type("Password", "a-password")
  since = checkpoint()
  tab.click("Join")
  tab.type("Code", mailed_code(name, since))
  tab.click("Join")
}

pub fn sign_in_by_form(tab: BrowserTab, name: Str, password: Str) {
  tab.type("Email", "{name}@example.com")
  tab.type("Password", password)
  tab.click("Sign in")
}

test "signing in takes the right password, which its owner can change" with scenarios, test_tabs {
  play(() => {
    (_, tab) = (joined("ann"), open_tab("/"))
    sign_in_by_form(tab, "ann", "a-wrong-one")
    expect tab.is_visible("Those details don't match an account.")
    sign_in_by_form(tab, "ann", "a-password")
    tab.visit("/account")
    tab.type("Current password", "a-password")
    tab.type("New password", "another-password")
    tab.click("Change password")
    expect tab.is_visible("Your password has been changed.")
  })
}

test "nobody joins without the code that was mailed to their address" with scenarios {
  play(() => {
    since = checkpoint()
    _ = post_join("ann", none)
    expect post_join("bo", mailed_code("ann", since)).contains("That code is wrong")
    expect anonymous().send(Server.account.sign_in("bo@example.com", "a-password")) fails _
  })
}

test "someone changes their own name, but not to a blank" with scenarios, test_tabs {
  play(() => {
    chef = signed_in("admin")
    tab = chef.open_tab("/account")
    tab.type("Name", " ")
    tab.click("Save name")
    expect tab.is_visible("Enter a name of up to 100 characters.")
    tab.type("Name", "Odile")
    tab.click("Save name")
    expect chef.send(Server.account.me()).name == "Odile"
  })
}

// The server remembers each save for a day, so that one that's sent again isn't made twice.
test "a stranger who joins can't fill the server's memory by saving over and over" with scenarios {
  set_time_limit(5m)
  play(() => {
    (mal, chef) = (joined("mal"), signed_in("admin"))
    renaming = rename_call("mal", "mal")
    for _ in 0..2000 { expect mal.post_call(renaming).status() == 200 }
    expect mal.post_call(renaming).status() == 429
    _ = chef.send(rename_call("Head chef", "Odile"))
    wait(25h)
    _ = mal.send(renaming)
  })
}
