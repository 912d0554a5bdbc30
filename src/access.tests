import calls { Seen }
import time { Date }
import server/access_test { Customer }
import server/scenarios { TestClient, anonymous }
import server/two_worlds
import ../share/schedule { Absence, Visit, Weekday }
import ./account { joined, signed_in }
import ./helpers {
  add_habit, add_spot, first_plan, habit, in_march, post_item, propose_for, set_up_village,
}
import ./main { play }
import ./people { invited }
import ./photos { set_photo }
import ./week
import ./spots
import ./items
import ./arranging
import ./agenda

// This fails if a member can see or change what's another's, or use what's only for organizers. It
// finds each export by itself, so what the app is meant to share is listed here.
test "each route keeps users apart" with scenarios {
  set_time_limit(5m)
  access_test.run(play_with_a_spot, set_up_users, [
    :shared("/_calls/account/join"),
    :shared("/_calls/reset/*"),
    :shared("/_calls/arranging/propose"),
    :shared("/_calls/board/*"),
    :shared("/_calls/items/one"),
    :shared("/photos/*"),
    :shared("/_calls/spots/list"),
    :shared("/_calls/town/welcome"),
    :shared("/_calls/town/settings"),
  ])
}

// The test above lets a `:shared` route send anything. This one plays a scene twice, changing only
// a secret, and fails if any route then sends an outsider something different.
test "only organizers can tell what a member's email address is" with scenarios {
  set_time_limit(5m)
  two_worlds.run(play_with_a_spot, worlds => {
    (admin, (bo, _)) = (signed_in("admin"), invited("bo"))
    _ = worlds.secretly_either(
      owner: admin,
      outsiders: [bo, anonymous()],
      () => admin.post_call(Server.people.invite("Ann", "ann@example.com", :member)),
      () => admin.post_call(Server.people.invite("Ann", "amy@example.com", :member)),
    )

    set_photo(bo, post_item(bo, "Lamp"))
    set_up_week(bo, bo.send(Server.spots.list())[0].id, 1)
  })
}

// In one world Ann arrives at the gate earlier, and goes to the library on Wednesdays. Neither
// changes an overlap, so nobody may notice, even by proposing those very times. Someone who adds to
// their own week is meant to see the overlaps that this makes, so those two calls are left out.
test "nobody can tell anything about a seller's week beyond their overlaps" with scenarios {
  set_time_limit(5m)
  two_worlds.run(
    play,
    worlds => {
      village = set_up_village()
      _ = worlds.secretly(owner: village.ann, outsiders: [village.bo, village.admin], () => {
        add_habit(village.ann, village.library, [3], "08:00", "12:00")
        village.ann.post_call(Server.week.add(habit(village.gate, [2], "07:00", "08:15")))
      })

      for probe in [in_march(village.gate, 2, "07:30"), in_march(village.library, 3, "08:30")] {
        expect propose_for(village.bo, village.kite, probe) fails _
      }

      set_photo(village.bo, post_item(village.bo, "Lamp"))
      propose_for(village.bo, village.kite, in_march(village.gate, 2, "08:30"))
    },
    except: ["POST /_calls/week/add", "POST /_calls/week/replace"],
  )
}

test "nobody else can tell that a buyer has proposed a handover" with scenarios {
  set_time_limit(5m)
  two_worlds.run(play, worlds => {
    village = set_up_village()
    seen = Seen.of(village.bo.send(Server.items.one(village.kite)).details)
    proposing = Server.arranging.propose(village.kite, seen, in_march(village.gate, 2, "08:30"))
    _ = worlds.secretly(
      owner: village.bo,
      outsiders: [village.cy, village.admin],
      () => village.bo.post_call(proposing),
    )
    set_photo(village.cy, post_item(village.cy, "Lamp"))
    propose_for(village.cy, village.kite, in_march(village.library, 6, "11:00"))
  })
}

// List what a lower role may use after `except`, so that a route that's added later is refused too.
const only_for_admins = """
  /_calls/people/* except /_calls/people/list /_calls/people/invite /_calls/people/withdraw
  /_calls/people/set_disabled
  """

// Spots are common to everyone, so this one is there before any of the users.
fn play_with_a_spot(scene: fn()) {
  play(() => {
    _ = add_spot(signed_in("admin"), "Gate")
    scene()
  })
}

// This is called for each of two users, on one server. If the test can't make an export work, it
// prints a line to add here, and a release waits for that.
fn set_up_users(name: Str) -> Customer {
  (user, signed_out, admin) = (joined(name), joined("old-{name}"), signed_in("admin"))
  expect signed_out.post("/_calls/sign_out", "").status() == 204
  ((clerk, _), (leaver, leaver_id)) =
    (invited("clerk-{name}", :organizer), invited("left-{name}", :organizer))
  spot_id = copy user.send(Server.spots.list())[0].id

  // A visit has no id, so on the same day one user's would be mistaken for the other's.
  day = if name == access_test.names[0] { 2 } else { 3 }
  set_up_week(user, spot_id, day)
  set_photo(user, post_item(user, "{name}'s lamp"))
  buyer = joined("buyer-{name}")
  set_up_handovers(user, buyer, spot_id, day, name)
  Customer {
    people: [user, buyer],
    staff: [copy admin, copy clerk],  // They may see every user's data.
    staff_only: [
      "/_calls/people/*", "/_calls/spots/add", "/_calls/spots/update", "/_calls/spots/set_open",
      "/_calls/items/take_down", "/_calls/town/update", "/_calls/town/zones",
    ],
    refused: [(signed_out, "/_calls/account/me"), (clerk, only_for_admins)],
    leavers: [(leaver, admin.new_call(Server.people.set_disabled(leaver_id, true)))],
  }
}

// Uses each of the calls that change a week.
fn set_up_week(user: TestClient, spot_id: Str, day: Weekday) {
  add_habit(user, spot_id, [day], "20:00", "21:00")
  evening = Visit { spot_id, weekday: day, from: 20 * 60, to: 21 * 60 }
  user.send(Server.week.replace(Seen.of(evening), habit(spot_id, [day, day + 3], "20:00", "22:00")))
  user.send(Server.week.remove(Seen.of(Visit { ..evening, to: 22 * 60 })))

  date = Date { year: 2027, month: 8, day }
  user.send(Server.week.add_absence(date, date))
  user.send(Server.week.remove_absence(Absence { first: date, last: date }))
}

// Leaves a handover at each stage.
fn set_up_handovers(seller: TestClient, buyer: TestClient, spot_id: Str, day: Weekday, name: Str) {
  add_habit(seller, spot_id, [day], "08:00", "09:00")
  add_habit(buyer, spot_id, [day], "08:00", "09:00")
  for start in ["08:50", "08:40", "08:30", "08:20", "08:10"] {
    propose_for(buyer, post_item(seller, "{name}'s kite"), in_march(spot_id, day, start))
  }

  plans = seller.send(Server.agenda.mine()).entries.map(entry => Seen.of(entry.plan))
  seller.send(Server.arranging.confirm(plans[0]))
  seller.send(Server.arranging.complete(first_plan(seller)))
  seller.send(Server.arranging.confirm(plans[1]))
  seller.send(Server.arranging.decline(plans[2]))
  seller.send(Server.arranging.call_off(plans[3]))
}
