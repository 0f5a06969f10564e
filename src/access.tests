import server/access_test { Customer }
import server/scenarios { anonymous }
import server/two_worlds
import ./account { joined, signed_in }
import ./crews { set_out }
import ./main { play }
import ./people { invited }
import ./state { CrewName }

// This fails if a user can see or change what's another's, or use what's only for instructors. It
// finds each export by itself, and the list has what the app is meant
// to share.
test "each route keeps users apart" with scenarios {
  set_time_limit(5m)
  access_test.run(play, set_up_users, [
    :shared("/_calls/account/join"),
    :shared("/_calls/reset/*"),
  ])
}

// The test above lets a `:shared` route send anything. This one plays a scene twice, changing only
// a secret, and fails if any route then sends an outsider something different. Copy it for each
// thing that your app hides, such as a private title or a bid.
test "only an instructor can tell what a trainee's email address is" with scenarios {
  set_time_limit(5m)
  two_worlds.run(play, worlds => {
    (ida, (bo, _)) = (signed_in("ida"), invited("bo"))
    _ = worlds.secretly_either(
      owner: ida,
      outsiders: [bo, anonymous()],
      () => ida.post_call(Server.people.invite("Ann", "ann@example.com", :trainee)),
      () => ida.post_call(Server.people.invite("Ann", "amy@example.com", :trainee)),
    )
  })
}

// This is called for each of two users, on one server. If the test can't make an export work, it
// prints a line to add here, and a release waits for that.
fn set_up_users(name: Str) -> Customer {
  (user, signed_out, ida) = (joined(name), joined("old-{name}"), signed_in("ida"))
  expect signed_out.post("/_calls/sign_out", "").status() == 204
  (leaver, leaver_id) = invited("left-{name}", :instructor)
  _ = set_out(ida, CrewName.of("Crew {name}") else panic("that's short enough"))
  Customer {
    people: [user],
    staff: [copy ida],  // They may see every user's data.
    staff_only: ["/_calls/crews/*", "/_calls/people/*"],
    refused: [(signed_out, "/_calls/account/my_name")],
    leavers: [(leaver, ida.new_call(Server.people.set_disabled(leaver_id, true)))],
  }
}
