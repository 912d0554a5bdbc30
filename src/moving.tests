import calls { Seen }
import tasks
import server/scenarios { TestClient, checkpoint, stored_rows, wait }
import ../share/item_details { ItemDetails }
import ../share/schedule { Meeting }
import ./chat
import ./helpers {
  Village, accept_first, add_habit, agree_on, call_off_first, confirm_first, edit_item, first_entry,
  first_move, first_plan, in_march, march, propose_for, standings, suggest_time,
  with_bo_confirmed_and_cy_on_hold, with_two_proposals,
}
import ./items
import ./main { play }
import ./people { id_of }
import ./spots
import ./week
import ./agenda

with scenarios

fn offered(member: TestClient, id: Str) -> List<Meeting> {
  member.send(Server.moving.overlaps(id)).map(overlap => copy overlap.whole)
}

// The whole overlap of Ann and Bo on each of these days.
fn at_the_gate(gate: Str, days: [Int]) -> List<Meeting> {
  days.map(day => Meeting { ..in_march(gate, day, "08:30"), to: 8 * 60 + 50 })
}

// They get the same refusal for a time that suits both as for one that doesn't.
fn expect_cannot_suggest(member: TestClient, id: Str, gate: Str) {
  expect offered(member, id).is_empty()
  entries = member.send(Server.agenda.mine()).entries
  plan = Seen.of(entries.first_where(it => it.plan.id == id)?.plan else never)
  refusals = [4, 5].map(day => {
    member.send(Server.moving.suggest(plan, in_march(gate, day, "08:30"))) catch e { return e }
    panic("it wasn't refused")
  })

  expect refusals[0].kind is :forbidden and refusals[0].message == refusals[1].message
}

// ## Who can suggest a time

test "both are offered their overlaps for a confirmed handover, without its own time" {
  play(() => {
    Village { ann, bo, gate, library, .. } = with_bo_confirmed_and_cy_on_hold()
    (member, id) = (if each(true, false) { ann } else { bo }, copy first_plan(bo).value.id)
    expect offered(member, id) == at_the_gate(gate, [2, 4, 9, 11])
    expect member.send(Server.moving.overlaps(id))[0].slots
      == [in_march(gate, 2, "08:35"), in_march(gate, 2, "08:40")]

    // What's left of Tuesdays is then the handover's own ten minutes.
    visit = bo.send(Server.week.mine()).visits.first_where(it => it.weekday == 2) else never
    bo.send(Server.week.remove(Seen.of(visit)))
    add_habit(bo, gate, [2], "08:30", "08:40")
    add_habit(bo, library, [6], "09:00", "10:09")
    expect offered(member, id).map(overlap => overlap.date.day) == [4, 9, 11]
  })
}

test "a handover that's overdue, or no longer in a week, still has overlaps" {
  play(() => {
    Village { ann, bo, gate, .. } = with_bo_confirmed_and_cy_on_hold()
    if each(true, false) {
      wait(24h)
    } else {
      ann.send(Server.week.add_absence(march(2), march(2)))
    }

    for member in [copy ann, copy bo] {
      expect offered(member, first_plan(bo).value.id) == at_the_gate(gate, [4, 9, 11])
    }
  })
}

test "only the seller is offered overlaps for a proposal, even one whose time or spot is no good" {
  play(() => {
    Village { admin, ann, bo, gate, library, .. } = with_two_proposals()
    id = copy first_plan(bo).value.id
    expect offered(ann, id) == at_the_gate(gate, [2, 4, 9, 11])
    expect_cannot_suggest(bo, id, gate)
    wait(48h)
    expect offered(ann, id) == at_the_gate(gate, [4, 9, 11, 16])

    admin.send(Server.spots.set_open(gate, false))
    add_habit(bo, library, [6], "11:50", "13:00")
    expect offered(ann, id) == [in_march(library, 6, "11:50"), in_march(library, 13, "11:50")]
  })
}

test "a seller can't see overlaps or suggest, if more than its time is in a proposal's way" {
  play(() => {
    Village { admin, ann, bo, cy, gate, library, kite } = with_two_proposals()
    plan = first_plan(bo)
    if each(true, false) { wait(48h) }
    match each("taken back", "declined", "withdrawn", "taken down", "promised", "left") {
      "taken back" => bo.send(Server.arranging.call_off(plan))
      "declined" => ann.send(Server.arranging.decline(plan))
      "withdrawn" => ann.send(Server.items.withdraw(kite))
      "taken down" => admin.send(Server.items.take_down(kite, Seen.of(plan.value.details)))
      "promised" => agree_on(ann, cy, kite, in_march(library, 6, "11:00"))
      else => admin.send(Server.people.set_disabled(id_of(admin, "Bo"), true))
    }

    expect_cannot_suggest(ann, plan.value.id, gate)
  })
}

test "nobody can see overlaps or suggest, once a handover is over, taken down, or one has left" {
  play(() => {
    Village { admin, ann, bo, gate, kite, .. } = with_bo_confirmed_and_cy_on_hold()
    (member, other) = if each(true, false) { (copy ann, "Bo") } else { (copy bo, "Ann") }
    plan = first_plan(bo)
    match each("called off", "handed over", "taken down", "left") {
      "called off" => bo.send(Server.arranging.call_off(plan))
      "handed over" => ann.send(Server.arranging.complete(plan))
      "taken down" => admin.send(Server.items.take_down(kite, Seen.of(plan.value.details)))
      else => admin.send(Server.people.set_disabled(id_of(admin, other), true))
    }

    expect_cannot_suggest(member, plan.value.id, gate)
  })
}

// ## Suggesting

test "a suggestion has to be another time that could be proposed, or nothing is saved or mailed" {
  play(() => {
    Village { bo, gate, .. } = with_bo_confirmed_and_cy_on_hold()
    wait(1m)
    (since, rows) = (checkpoint(), stored_rows("handovers"))
    for (day, start, why) in [
      (2, "08:30", "That's the time and spot that this handover already has."),
      (3, "08:30", "That time isn't in both of your weeks."),
      (4, "08:45", "That time isn't in both of your weeks."),
      (16, "08:30", "A handover has to be within the next two weeks."),
      (1, "08:30", "That time has passed."),
    ] {
      expect suggest_time(bo, in_march(gate, day, start)) fails e and e.message == why
    }

    wait(1m)
    expect rows.size == 2 and stored_rows("handovers") == rows
    expect since.outgoing_calls("MAIL").is_empty()
    suggest_time(bo, in_march(gate, 2, "08:40"))
  })
}

test "a stranger who tries to move a handover is refused as if there were none" {
  play(() => {
    Village { admin, bo, cy, gate, .. } = with_bo_confirmed_and_cy_on_hold()
    suggest_time(bo, in_march(gate, 2, "08:40"))
    (stranger, move) = (if each(true, false) { cy } else { admin }, copy first_move(bo).value)
    for id in [copy move.plan.id, "no such id"] {
      plan = Plan { ..move.plan, id }
      expect offered(stranger, id) fails e and e.message == "There's no such handover."
      for step in [
        Server.moving.suggest(Seen.of(plan), in_march(gate, 4, "08:30")),
        Server.moving.accept(Seen.of(Move { ..move, plan })),
        Server.moving.turn_down(Seen.of(Move { ..move, plan })),
        Server.moving.take_back(Seen.of(Move { ..move, plan })),
      ] {
        expect stranger.send(step) fails e
          and e.kind is :not_found
          and e.message == "There's no such handover."
      }
    }
  })
}

test "only the other person turns a suggestion down, or its author takes it back, and that's all" {
  play(() => {
    Village { ann, bo, gate, .. } = with_two_proposals()
    is_confirmed = each(true, false)
    if is_confirmed { confirm_first(ann) }
    (author, other) = if is_confirmed and each(true, false) { (bo, ann) } else { (ann, bo) }
    before = (first_entry(author), first_entry(other))

    suggest_time(author, in_march(gate, 4, "08:30"))
    move = first_move(other)
    expect move.value.meeting == in_march(gate, 4, "08:30") and move.value.plan == before.0.plan
    expect author.send(Server.moving.turn_down(move)) fails e and e.kind is :forbidden
    expect other.send(Server.moving.take_back(move)) fails e and e.kind is :forbidden
    if each(true, false) {
      other.send(Server.moving.turn_down(move))
    } else {
      author.send(Server.moving.take_back(move))
    }

    expect (first_entry(author), first_entry(other)) == before
  })
}

test "a reply to an earlier suggestion is refused, even if the new one is for the same time" {
  play(() => {
    Village { ann, bo, gate, .. } = with_bo_confirmed_and_cy_on_hold()
    suggest_time(bo, in_march(gate, 4, "08:30"))
    earlier = first_move(ann)
    suggest_time(bo, in_march(gate, each(4, 9), "08:30"))
    expect ann.send(Server.moving.accept(earlier)) fails e and e.code == "changed_elsewhere"
    expect ann.send(Server.moving.turn_down(earlier)) fails e and e.code == "changed_elsewhere"
    expect bo.send(Server.moving.take_back(earlier)) fails e and e.code == "changed_elsewhere"
  })
}

test "a seller can't suggest a time for a proposal that the buyer has since changed" {
  play(() => {
    Village { ann, bo, gate, kite, .. } = with_two_proposals()
    earlier = first_plan(ann)
    propose_for(bo, kite, in_march(gate, 2, "08:30"))
    expect ann.send(Server.moving.suggest(earlier, in_march(gate, 4, "08:30"))) fails e
      and e.code == "changed_elsewhere"
  })
}

test "a suggestion ends when its proposal is confirmed, declined, taken back or made afresh" {
  play(() => {
    Village { ann, bo, gate, kite, .. } = with_two_proposals()
    plan = first_plan(ann)  // No suggestion stops a step from a screen that doesn't show it yet.
    suggest_time(ann, in_march(gate, 4, "08:30"))
    bo.send(Server.chat.send(plan.value.id, "Let me look"))
    expect first_entry(bo).suggestion is not none
    match each("confirmed", "declined", "taken back", "afresh") {
      "confirmed" => ann.send(Server.arranging.confirm(plan))
      "declined" => ann.send(Server.arranging.decline(plan))
      "taken back" => bo.send(Server.arranging.call_off(plan))
      else => propose_for(bo, kite, plan.value.meeting)
    }

    expect first_entry(bo).suggestion is none and first_plan(bo).value.meeting == plan.value.meeting
  })
}

test "each person has ten suggestions, apart from the proposals, and a new one brings no more" {
  play(() => {
    Village { ann, bo, gate, kite, .. } = with_two_proposals()
    for _ in 2..=10 {
      suggest_time(ann, in_march(gate, 4, "08:30"))
      propose_for(bo, kite, in_march(gate, 2, "08:30"))
    }

    confirm_first(ann)
    suggest_time(ann, in_march(gate, 4, "08:30"))
    expect_cannot_suggest(ann, first_plan(ann).value.id, gate)
    ann.send(Server.moving.take_back(first_move(ann)))
    for _ in 1..=10 { suggest_time(bo, in_march(gate, 9, "08:30")) }
    expect suggest_time(bo, in_march(gate, 9, "08:30")) fails e and e.message.contains("the limit")
    ann.send(Server.moving.turn_down(first_move(ann)))
  })
}

// ## Accepting

fn expect_upcoming(members: [TestClient], meeting: Meeting) {
  for member in members {
    entry = member.send(Server.agenda.mine()).entries.first_where(it => it.standing is :upcoming)
    expect entry?.plan.meeting == meeting and entry?.suggestion is none
  }
}

test "an overdue handover is upcoming again once it's moved, and the buyer waits for the new time" {
  play(() => {
    Village { ann, bo, gate, .. } = with_bo_confirmed_and_cy_on_hold()
    wait(24h)
    suggest_time(bo, in_march(gate, 4, "08:30"))
    expect standings(bo) == [:overdue] and first_entry(bo).may_complete
    expect accept_first(bo) fails e and e.kind is :forbidden
    accept_first(ann)
    expect_upcoming([ann, copy bo], in_march(gate, 4, "08:30"))

    wait(47h + 29m)
    expect bo.send(Server.arranging.complete(first_plan(bo))) fails e and e.kind is :forbidden
    wait(1m)
    bo.send(Server.arranging.complete(first_plan(bo)))
  })
}

test "a suggestion is gone once its handover is handed over or called off" {
  play(() => {
    Village { ann, bo, gate, .. } = with_bo_confirmed_and_cy_on_hold()
    wait(24h)
    suggest_time(bo, in_march(gate, 4, "08:30"))
    (plan, move) = (first_plan(ann), first_move(ann))
    ann.send(each(Server.arranging.complete(plan), Server.arranging.call_off(plan)))
    expect first_entry(ann).suggestion is none and first_entry(bo).suggestion is none
    expect ann.send(Server.moving.accept(move)) fails e
      and e.message == "That suggestion is no longer waiting."
  })
}

test "a suggestion that can't be accepted says why, can be ended, and otherwise comes back" {
  play(() => {
    Village { admin, ann, bo, gate, kite, .. } = with_bo_confirmed_and_cy_on_hold()
    (author, other, name, why) = if each(true, false) {
      (ann, bo, "Ann", "The seller is no longer a member.")
    } else {
      (bo, ann, "Bo", "The buyer is no longer a member.")
    }

    suggest_time(author, in_march(gate, 4, "08:30"))
    for (change, undo, reason) in [
      (
        Server.spots.set_open(gate, false),
        Server.spots.set_open(gate, true),
        "That spot has been closed.",
      ),
      (
        Server.people.set_disabled(id_of(admin, name), true),
        Server.people.set_disabled(id_of(admin, name), false),
        why,
      ),
    ] {
      admin.send(change)
      expect first_entry(other).suggestion?.obstacle == reason
      expect accept_first(other) fails e and e.message == reason
      admin.send(undo)
      expect first_entry(other).suggestion?.obstacle is none
    }

    if each(true, false) {
      wait(71h + 30m)
      expect accept_first(other) fails e and e.message == "That time has passed."
    }

    admin.send(Server.items.take_down(kite, Seen.of(first_plan(other).value.details)))
    expect accept_first(other) fails e and e.message == "This item is no longer on offer."
    other.send(Server.moving.turn_down(first_move(other)))
  })
}

test "accepting confirms a proposal at its own price, but only while its item is on offer" {
  play(() => {
    Village { ann, bo, gate, kite, .. } = with_two_proposals()
    suggest_time(ann, in_march(gate, 4, "08:30"))
    proposed = copy first_plan(bo).value.details
    edit_item(ann, kite, ItemDetails { title: "Bike", price: 30 })
    ann.send(Server.items.withdraw(kite))
    expect accept_first(bo) fails e and e.message == "This item is no longer on offer."
    ann.send(Server.items.put_back(kite))
    accept_first(bo)
    expect first_plan(bo).value.details == proposed and standings(ann) == [:upcoming, :on_hold]
  })
}

test "a step from a screen that was drawn before a move is refused, even after a move back" {
  play(() => {
    Village { ann, bo, gate, .. } = with_bo_confirmed_and_cy_on_hold()
    earlier = first_plan(bo)
    for day in [4, 2] {
      suggest_time(bo, in_march(gate, day, "08:30"))
      accept_first(ann)
      expect bo.send(Server.arranging.call_off(earlier)) fails e and e.code == "changed_elsewhere"
    }
  })
}

test "of two buyers who accept at once, one is confirmed, and the other can if that's called off" {
  play(() => {
    Village { ann, bo, cy, gate, library, .. } = with_two_proposals()
    buyers = [(bo, in_march(gate, 4, "08:30")), (cy, in_march(library, 13, "11:00"))]
    for (buyer, meeting) in buyers { ann.send(Server.moving.suggest(first_plan(buyer), meeting)) }
    moves = buyers.map(((buyer, _)) => first_move(buyer))
    simulate(only: [], () => {
      replies = tasks.map_index(2, i => buyers[i].0.post_call(Server.moving.accept(moves[i])))
      expect replies.count(reply => reply.status() == 200) == 1
      first = if replies[0].status() == 200 { 0 } else { 1 }
      ((winner, won), (loser, lost)) = (buyers[first], buyers[1 - first])
      expect_upcoming([copy ann, copy winner], won)
      expect standings(loser) == [:on_hold]
      expect first_entry(loser).suggestion?.obstacle
        == "This item already has a confirmed handover."

      call_off_first(winner)
      loser.send(Server.moving.accept(moves[1 - first]))
      expect_upcoming([copy ann, copy loser], lost)
    })
  })
}

test "of an acceptance and a step that race, the handover ends up as the first one left it" {
  play(() => {
    Village { ann, bo, cy, gate, .. } = with_two_proposals()
    thursday = in_march(gate, 4, "08:30")
    suggest_time(ann, thursday)
    (plan, move) = (first_plan(bo), first_move(bo))
    rival = each(
      Server.moving.take_back(move),
      Server.moving.suggest(plan, in_march(gate, 9, "08:30")),
      Server.arranging.confirm(plan),
      Server.arranging.confirm(first_plan(cy)),
    )

    racers = [(copy bo, Server.moving.accept(move)), (copy ann, rival)]
    simulate(only: [], () => {
      replies = tasks.map_index(2, i => racers[i].0.post_call(racers[i].1))
      expect replies.count(reply => reply.status() == 200) == 1
      expect (first_plan(bo).value.meeting == thursday) == (replies[0].status() == 200)
    })
  })
}
