// Starts a scene on a store that an earlier release saved. Each has a folder in old_data/, and a
// file of scenes that's named after it and says what it holds. Today's build can't make them again.
import server/scenarios { TestClient, anonymous, checkpoint }
import ./account { mailed_code, signed_in }
import ./main { play_with }
import ./reset

pub type OldStore =
  | before_name_rules  // saved by the build of commit 43d0564
  | before_tables      // 083b0ee
  | before_passing_on  // bda4c45

const name_rules_head: [u8] = embed "old_data/before_name_rules/state.0"
const name_rules_log: [u8] = embed "old_data/before_name_rules/state.1"
const tables_head: [u8] = embed "old_data/before_tables/state.0"
const tables_log: [u8] = embed "old_data/before_tables/state.1"
const passing_on_head: [u8] = embed "old_data/before_passing_on/state.0"
const passing_on_log: [u8] = embed "old_data/before_passing_on/state.1"

pub fn play_on(store: OldStore, scene: fn()) {
  (head, log) = match store {
    :before_name_rules => (name_rules_head, name_rules_log)
    :before_tables => (tables_head, tables_log)
    :before_passing_on => (passing_on_head, passing_on_log)
  }

  play_with([], files: [("data/state.0", head), ("data/state.1", log)], scene)
}

// A scene hashes passwords more cheaply than a real server does, so each has to be set again.
pub fn returning(name: Str) -> TestClient {
  since = checkpoint()
  anonymous().send(Server.reset.send_link("{name}@example.com"))
  anonymous().send(Server.reset.set_password(mailed_code(name, since), "a-password"))
  signed_in(name)
}
