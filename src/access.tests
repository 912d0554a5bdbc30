import calls { Seen }
import server/access_test { Customer }
import server/scenarios { TestClient, anonymous }
import server/two_worlds
import ./account { joined, signed_in }
import ./helpers { add_habit, add_spot, habit }
import ./main { play }
import ./people { invited }
import ./week
import ./spots

// This fails if a member can see or change what's another's, or use what's only for organizers. It
// finds each export by itself, so what the app is meant to share is listed here.
test "each route keeps users apart" with scenarios {
  set_time_limit(5m)
  access_test.run(play_with_a_spot, set_up_users, [
    :shared("/_calls/account/join"),
    :shared("/_calls/reset/*"),
    :shared("/_calls/board/list"),
    :shared("/_calls/items/one"),
    :shared("/_calls/spots/list"),
    :shared("/_calls/town/welcome"),
    :shared("/_calls/town/settings"),
  ])
}

// The test above lets a `:shared` route send anything. This one plays a scene twice, changing only
// a secret, and fails if any route then sends an outsider something different.
test "only organizers can tell what a member's email address is" with scenarios {
  set_time_limit(5m)
  two_worlds.run(play, worlds => {
    (admin, (bo, _)) = (signed_in("admin"), invited("bo"))
    _ = worlds.secretly_either(
      owner: admin,
      outsiders: [bo, anonymous()],
      () => admin.post_call(Server.people.invite("Ann", "ann@example.com", :member)),
      () => admin.post_call(Server.people.invite("Ann", "amy@example.com", :member)),
    )
  })
}

// List what a lower role may use after `except`, so that a route that's added later is refused too.
const only_for_admins = """
  /_calls/people/* except /_calls/people/list /_calls/people/invite /_calls/people/withdraw
  /_calls/people/set_disabled
  """

// Spots are common to everyone, so this one is there before any of the users.
fn play_with_a_spot(scene: fn()) {
  play(() => {
    _ = add_spot(signed_in("admin"), "Gate")
    scene()
  })
}

// This is called for each of two users, on one server. If the test can't make an export work, it
// prints a line to add here, and a release waits for that.
fn set_up_users(name: Str) -> Customer {
  (user, signed_out, admin) = (joined(name), joined("old-{name}"), signed_in("admin"))
  expect signed_out.post("/_calls/sign_out", "").status() == 204
  ((clerk, _), (leaver, leaver_id)) =
    (invited("clerk-{name}", :organizer), invited("left-{name}", :organizer))
  set_up_week(user, user.send(Server.spots.list())[0].id)
  Customer {
    people: [user],
    staff: [copy admin, copy clerk],  // They may see every user's data.
    staff_only: [
      "/_calls/people/*", "/_calls/spots/add", "/_calls/spots/update", "/_calls/spots/set_open",
      "/_calls/items/take_down", "/_calls/town/update", "/_calls/town/zones",
    ],
    refused: [(signed_out, "/_calls/account/me"), (clerk, only_for_admins)],
    leavers: [(leaver, admin.new_call(Server.people.set_disabled(leaver_id, true)))],
  }
}

fn set_up_week(user: TestClient, spot_id: Str) {
  add_habit(user, spot_id, [2, 3, 4], "08:00", "09:00")
  visits = user.send(Server.week.mine()).visits
  user.send(Server.week.replace(Seen.of(visits[1]), habit(spot_id, [3], "08:00", "10:00")))
  user.send(Server.week.remove(Seen.of(visits[2])))
}
