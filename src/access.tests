import server/access_test { Customer }
import server/scenarios
import ./account { joined }
import ./editors { new_editor }
import ./main { play }
import ./notes { write_note }

// This finds each export by itself, and fails if a stranger can use it to see or change what's
// someone else's.
test "each route keeps users apart" with scenarios {
  set_time_limit(5m)
  access_test.run(play, set_up_users, [:shared("/_calls/account/join"), :shared("/_calls/reset/*")])
}

// This is called for each of two users, on one server.
fn set_up_users(name: Str) -> Customer {
  (user, signed_out) = (joined(name), joined("old-{name}"))
  expect signed_out.post("/_calls/sign_out", "").status() == 204
  editor = new_editor(user, "editor-{name}")
  _ = write_note(user, "Route of {name}", 0, 1, ["editor-{name}"])
  Customer { people: [user, editor], refused: [(signed_out, "/_calls/account/my_name")] }
}
