import calls { Seen }
import time { Date }
import server/access_test { Customer }
import server/scenarios { TestClient, anonymous }
import server/two_worlds
import ../share/schedule { Absence, Meeting, Visit, Weekday }
import ./account { joined, signed_in }
import ./helpers {
  Village, accept_first, add_habit, add_spot, agree_on, confirm_first, first_plan, habit, in_march,
  march, post_item, propose_for, seen_offer, set_up_village, suggest_time,
  with_bo_confirmed_and_cy_on_hold, with_a_proposal, with_two_proposals,
}
import ./main { play }
import ./people { invited }
import ./photos { set_photo }
import ./week
import ./spots
import ./arranging { Plan }
import ./chat
import ./agenda
import ./moving { Move }

// This fails if a member can see or change what's another's, or use what's only for organizers. It
// finds each export by itself, so what the app is meant to share is listed here.
test "each route keeps users apart" with scenarios {
  set_time_limit(20m)
  access_test.run(play_with_a_spot, set_up_users, [
    :shared("/_calls/account/join"),
    :shared("/_calls/reset/*"),
    :shared("/_calls/arranging/propose"),
    :shared("/_calls/board/*"),
    :shared("/_calls/items/one"),
    :shared("/photos/*"),
    :shared("/_calls/spots/list"),
    :shared("/_calls/town/welcome"),
    :shared("/_calls/town/settings"),
  ])
}

// The test above lets a `:shared` route send anything. This one plays a scene twice, changing only
// a secret, and fails if any route then sends an outsider something different.
test "only organizers can tell what a member's email address is" with scenarios {
  set_time_limit(20m)
  two_worlds.run(play_with_a_spot, worlds => {
    (admin, (bo, _)) = (signed_in("admin"), invited("bo"))
    _ = worlds.secretly_either(
      owner: admin,
      outsiders: [bo, anonymous()],
      () => admin.post_call(Server.people.invite("Ann", "ann@example.com", :member)),
      () => admin.post_call(Server.people.invite("Ann", "amy@example.com", :member)),
    )

    gate = copy bo.send(Server.spots.list())[0].id
    use_the_other_writes(bo, gate)
    add_habit(admin, gate, [7], "20:00", "21:00")
    propose_for(bo, post_item(admin, "Kite"), in_march(gate, 7, "20:00"))
  })
}

// In one world Ann arrives at the gate earlier, and goes to the library on Wednesdays. Neither
// changes an overlap, so nobody may notice, even by proposing those very times.
test "nobody can tell anything about a seller's week beyond their overlaps" with scenarios {
  set_time_limit(20m)
  two_worlds.run(play, worlds => {
    village = set_up_village()
    _ = worlds.secretly(owner: village.ann, outsiders: [village.bo, village.admin], () => {
      add_habit(village.ann, village.library, [3], "08:00", "12:00")
      village.ann.post_call(Server.week.add(habit(village.gate, [2], "07:00", "08:15")))
    })

    for probe in [in_march(village.gate, 2, "07:30"), in_march(village.library, 3, "08:30")] {
      expect propose_for(village.bo, village.kite, probe) fails _
    }

    propose_for(village.bo, village.kite, in_march(village.gate, 2, "08:30"))
    use_the_other_writes(village.bo, village.gate)
    agree_on(
      village.ann,
      village.bo,
      post_item(village.ann, "Boots"),
      in_march(village.gate, 2, "08:40"),
    )
  }, except: adding_to_a_week)
}

// Bo loses both Thursdays, on which he has a confirmed handover and a proposal. In one world that's
// because Ann has two trips planned, and in the other she has stopped coming on Thursdays.
test "a seller's days away show only as overlaps that are missing" with scenarios {
  set_time_limit(20m)
  two_worlds.run(play, worlds => {
    Village { admin, ann, bo, gate, library, kite, .. } = set_up_village()
    agree_on(ann, bo, post_item(ann, "Boots"), in_march(gate, 4, "08:30"))
    propose_for(bo, post_item(ann, "Atlas"), in_march(gate, 11, "08:30"))
    thursdays = Visit { spot_id: gate, weekday: 4, from: 8 * 60 + 15, to: 8 * 60 + 50 }
    _ = worlds.secretly_either(
      owner: ann,
      outsiders: [bo, admin],
      () => {
        ann.send(Server.week.add_absence(march(3), march(8)))
        ann.post_call(Server.week.add_absence(march(10), march(31)))
      },
      () => ann.post_call(Server.week.remove(Seen.of(thursdays))),
    )

    for day in [3, 4, 16] {
      expect propose_for(bo, kite, in_march(gate, day, "08:30")) fails _
    }

    expect propose_for(bo, kite, in_march(library, 6, "10:00")) fails _
    use_the_other_writes(bo, gate)
    propose_for(bo, kite, in_march(gate, 9, "08:30"))
  }, except: adding_to_a_week)
}

test "a seller can't tell anything about a buyer's week beyond their overlaps" with scenarios {
  set_time_limit(20m)
  two_worlds.run(play, worlds => {
    Village { admin, ann, bo, gate, .. } = with_a_proposal()
    _ = worlds.secretly(owner: bo, outsiders: [ann, admin], () => {
      add_habit(bo, gate, [2], "09:00", "10:00")
      bo.post_call(Server.week.add_absence(march(5), march(8)))
    })

    expect ann.send(Server.moving.overlaps(first_plan(bo).value.id)).size == 4
    for probe in [in_march(gate, 2, "09:10"), in_march(gate, 3, "08:30")] {
      expect suggest_time(ann, probe) fails e and e.kind is :invalid
    }

    suggest_time(ann, in_march(gate, 4, "08:30"))
    use_the_other_writes(ann, gate)
    agree_on(ann, bo, post_item(ann, "Boots"), in_march(gate, 2, "08:40"))
  }, except: adding_to_a_week)
}

// In one world Bo stops coming on Thursdays, which were overlaps. But Ann has promised the kite to
// Cy, so she could suggest nothing to Bo.
test "a seller who couldn't suggest a time can't tell even their overlaps with a buyer"
    with scenarios {
  set_time_limit(20m)
  two_worlds.run(play, worlds => {
    Village { ann, bo, cy, gate, .. } = with_two_proposals()
    ann.send(Server.arranging.confirm(first_plan(cy)))
    thursdays = Visit { spot_id: gate, weekday: 4, from: 8 * 60 + 30, to: 9 * 60 }
    _ = worlds.secretly(
      owner: bo,
      outsiders: [ann],
      () => bo.post_call(Server.week.remove(Seen.of(thursdays))),
    )
    expect ann.send(Server.moving.overlaps(first_plan(bo).value.id)).is_empty()
    expect suggest_time(ann, in_march(gate, 4, "08:30")) fails e and e.kind is :forbidden
    use_the_other_writes(ann, gate)
  })
}

// Someone who adds to their own week is meant to see the overlaps that this makes.
const adding_to_a_week: [Str; 2] = ["POST /_calls/week/add", "POST /_calls/week/replace"]

test "nobody else can tell that a buyer has proposed a handover" with scenarios {
  set_time_limit(20m)
  two_worlds.run(play, worlds => {
    village = set_up_village()
    seen = seen_offer(village.bo, village.kite)
    proposing = Server.arranging.propose(village.kite, seen, in_march(village.gate, 2, "08:30"))
    _ = worlds.secretly(
      owner: village.bo,
      outsiders: [village.cy, village.admin],
      () => village.bo.post_call(proposing),
    )
    propose_for(village.cy, village.kite, in_march(village.library, 6, "11:00"))
    use_the_other_writes(village.cy, village.gate)
  })
}

test "nobody else can tell that the two have left each other messages" with scenarios {
  set_time_limit(20m)
  two_worlds.run(play, worlds => {
    Village { admin, ann, bo, cy, gate, library, kite } = with_a_proposal()
    propose_for(cy, kite, in_march(library, 6, "11:00"))
    confirm_first(ann)
    plan = first_plan(bo)
    _ = worlds.secretly(owner: bo, outsiders: [cy, admin], () => {
      bo.send(Server.chat.send(plan.value.id, "I'll have a red umbrella"))
      ann.post_call(Server.chat.send(plan.value.id, "I'll be with the twins"))
    })

    pry_into(plan, [cy, admin])
    cy.send(Server.chat.send(first_plan(cy).value.id, "Is there any hope?"))
    use_the_other_writes(cy, gate)
  })
}

test "nobody else can tell that a handover has been moved, or has a suggestion" with scenarios {
  set_time_limit(20m)
  two_worlds.run(play, worlds => {
    Village { admin, ann, bo, cy, gate, .. } = with_bo_confirmed_and_cy_on_hold()
    plan = first_plan(bo)
    _ = worlds.secretly(owner: bo, outsiders: [cy, admin], () => {
      suggest_time(ann, in_march(gate, 4, "08:30"))
      accept_first(bo)
      bo.post_call(Server.moving.suggest(first_plan(bo), in_march(gate, 9, "08:30")))
    })

    pry_into(plan, [cy, admin])
    use_the_other_writes(cy, gate)
  })
}

test "nobody else can tell that a handover was called off and brought back" with scenarios {
  set_time_limit(20m)
  two_worlds.run(play, worlds => {
    Village { admin, bo, cy, gate, .. } = with_bo_confirmed_and_cy_on_hold()
    plan = first_plan(bo)
    _ = worlds.secretly(owner: bo, outsiders: [cy, admin], () => {
      bo.send(Server.arranging.call_off(plan))
      bo.post_call(Server.arranging.undo(first_plan(bo)))
    })

    pry_into(plan, [cy, admin])
    use_the_other_writes(cy, gate)
  })
}

// Anyone may see that the kite is promised, and that the boots are sold. Cy wanted the kite too.
test "nobody else can tell who an item goes to, or where or when" with scenarios {
  set_time_limit(20m)
  two_worlds.run(play, worlds => {
    Village { admin, ann, bo, cy, gate, library, kite } = set_up_village()
    (di, boots) = (joined("Di"), post_item(ann, "Boots"))
    add_habit(di, library, [6], "10:00", "12:00")
    saturday = in_march(library, 6, "11:00")
    propose_for(cy, kite, saturday)
    propose_for(di, kite, saturday)
    guess = Seen.of(Plan { ..first_plan(di).value, stage: :confirmed })

    _ = worlds.secretly_either(
      owner: ann,
      outsiders: [cy, admin],
      () => {
        ann.send(Server.arranging.confirm(first_plan(di)))
        agree_on(ann, di, boots, in_march(library, 6, "10:00"))
        ann.post_call(Server.arranging.complete(first_plan(di)))
      },
      () => {
        agree_on(ann, bo, kite, in_march(gate, 11, "08:40"))
        agree_on(ann, bo, boots, in_march(gate, 2, "08:30"))
        ann.post_call(Server.arranging.complete(first_plan(bo)))
      },
    )

    pry_into(guess, [cy, admin])
    propose_for(cy, post_item(ann, "Atlas"), saturday)  // In one world, Ann is busy then.
    use_the_other_writes(cy, gate)
  })
}

// Each outsider tries every step with a handover that they've somehow got the id of.
fn pry_into(plan: Seen<Plan>, outsiders: [TestClient]) {
  move = Seen.of(Move { plan: plan.value, meeting: plan.value.meeting, number: 1 })
  steps = [
    Server.arranging.confirm(plan),
    Server.arranging.decline(plan),
    Server.arranging.call_off(plan),
    Server.arranging.undo(plan),
    Server.arranging.complete(plan),
    Server.chat.send(plan.value.id, "Hello?"),
    Server.moving.suggest(plan, plan.value.meeting),
    Server.moving.accept(move),
    Server.moving.turn_down(move),
    Server.moving.take_back(move),
  ]

  for outsider in outsiders {
    for step in steps { expect outsider.send(step) fails e and e.kind is :not_found }
    expect outsider.send(Server.moving.overlaps(plan.value.id)) fails e and e.kind is :not_found
  }
}

// two_worlds only tries some writes once it has seen them work. So the outsider sells a lamp to a
// newcomer, at a time when nobody else is about.
fn use_the_other_writes(outsider: TestClient, spot_id: Str) {
  (newcomer, _) = invited("ed")
  lamp = post_item(outsider, "Lamp")
  set_photo(outsider, lamp)
  set_up_week(outsider, spot_id, 4)
  add_habit(newcomer, spot_id, [7], "20:00", "21:00")

  sunday_evening = in_march(spot_id, 14, "20:00")
  propose_for(newcomer, lamp, sunday_evening)
  outsider.send(Server.arranging.decline(first_plan(newcomer)))
  outsider.send(Server.arranging.undo(first_plan(newcomer)))
  outsider.send(Server.arranging.decline(first_plan(newcomer)))
  agree_on(outsider, newcomer, lamp, sunday_evening)
  use_each_reply(outsider, newcomer, first_plan(newcomer), in_march(spot_id, 14, "20:30"))
  outsider.send(Server.arranging.complete(first_plan(newcomer)))
}

// The first member suggests a time and takes that back, and then turns one down and accepts one.
fn use_each_reply(member: TestClient, other: TestClient, plan: Seen<Plan>, meeting: Meeting) {
  move = Move { plan: plan.value, meeting, number: 1 }
  member.send(Server.moving.suggest(plan, meeting))
  member.send(Server.moving.take_back(Seen.of(move)))
  other.send(Server.moving.suggest(plan, meeting))
  member.send(Server.moving.turn_down(Seen.of(Move { ..move, number: 2 })))
  other.send(Server.moving.suggest(plan, meeting))
  member.send(Server.moving.accept(Seen.of(Move { ..move, number: 3 })))
}

// List what a lower role may use after `except`, so that a route that's added later is refused too.
const only_for_admins = """
  /_calls/people/* except /_calls/people/list /_calls/people/invite /_calls/people/withdraw
  /_calls/people/set_disabled
  """

// Spots are common to everyone, so this one is there before any of the users.
fn play_with_a_spot(scene: fn()) {
  play(() => {
    _ = add_spot(signed_in("admin"), "Gate")
    scene()
  })
}

// This is called for each of two users, on one server. If the test can't make an export work, it
// prints a line to add here, and a release waits for that.
fn set_up_users(name: Str) -> Customer {
  (user, signed_out, admin) = (joined(name), joined("old-{name}"), signed_in("admin"))
  expect signed_out.post("/_calls/sign_out", "").status() == 204
  ((clerk, _), (leaver, leaver_id)) =
    (invited("clerk-{name}", :organizer), invited("left-{name}", :organizer))
  spot_id = copy user.send(Server.spots.list())[0].id

  // A visit has no id, so on the same day one user's would be mistaken for the other's.
  day = if name == access_test.names[0] { 2 } else { 3 }
  set_up_week(user, spot_id, day)
  set_photo(user, post_item(user, "{name}'s lamp"))
  buyer = joined("buyer-{name}")
  set_up_handovers(user, buyer, spot_id, day, name)
  Customer {
    people: [user, buyer],
    staff: [copy admin, copy clerk],  // They may see every user's data.
    staff_only: [
      "/_calls/people/*", "/_calls/spots/add", "/_calls/spots/update", "/_calls/spots/set_open",
      "/_calls/items/take_down", "/_calls/town/update", "/_calls/town/zones",
    ],
    refused: [(signed_out, "/_calls/account/me"), (clerk, only_for_admins)],
    leavers: [(leaver, admin.new_call(Server.people.set_disabled(leaver_id, true)))],
  }
}

// Uses each of the calls that change a week.
fn set_up_week(user: TestClient, spot_id: Str, day: Weekday) {
  add_habit(user, spot_id, [day], "20:00", "21:00")
  evening = Visit { spot_id, weekday: day, from: 20 * 60, to: 21 * 60 }
  user.send(Server.week.replace(Seen.of(evening), habit(spot_id, [day, day + 3], "20:00", "22:00")))
  user.send(Server.week.remove(Seen.of(Visit { ..evening, to: 22 * 60 })))

  date = Date { year: 2027, month: 8, day }
  user.send(Server.week.add_absence(date, date))
  user.send(Server.week.remove_absence(Absence { first: date, last: date }))
}

// Leaves a handover at each stage, and a suggestion that waits.
fn set_up_handovers(seller: TestClient, buyer: TestClient, spot_id: Str, day: Weekday, name: Str) {
  add_habit(seller, spot_id, [day], "08:00", "09:00")
  add_habit(buyer, spot_id, [day], "08:00", "09:00")
  for start in ["08:50", "08:40", "08:30", "08:20", "08:10"] {
    propose_for(buyer, post_item(seller, "{name}'s kite"), in_march(spot_id, day, start))
  }

  plans = seller.send(Server.agenda.mine()).entries.map(entry => Seen.of(entry.plan))
  seller.send(Server.arranging.confirm(plans[0]))
  seller.send(Server.arranging.complete(first_plan(seller)))
  seller.send(Server.arranging.confirm(plans[1]))
  seller.send(Server.arranging.decline(plans[2]))
  seller.send(Server.arranging.undo(Seen.of(Plan { ..plans[2].value, stage: :declined })))
  seller.send(Server.arranging.decline(Seen.of(Plan { ..plans[2].value, undo_count: 1 })))
  seller.send(Server.arranging.call_off(plans[3]))
  confirmed = Seen.of(Plan { ..plans[1].value, stage: :confirmed })
  use_each_reply(seller, buyer, confirmed, in_march(spot_id, day + 7, "08:00"))
  seller.send(Server.moving.suggest(plans[4], in_march(spot_id, day + 7, "08:10")))
}
