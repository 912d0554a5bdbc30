import calls { Seen }
import server/scenarios { TestClient, wait }
import ../share/schedule { Meeting }
import ./arranging
import ./helpers {
  Village, add_habit, agree_on, first_plan, in_march, march, with_a_confirmed_handover,
  with_two_proposals,
}
import ./items
import ./main { play }
import ./people { id_of }
import ./spots
import ./week

with scenarios

fn offered(member: TestClient, id: Str) -> List<Meeting> {
  member.send(Server.moving.overlaps(id)).map(overlap => copy overlap.whole)
}

// The whole overlap of Ann and Bo on each of these days.
fn at_the_gate(gate: Str, days: [Int]) -> List<Meeting> {
  days.map(day => Meeting { ..in_march(gate, day, "08:30"), to: 8 * 60 + 50 })
}

// ## Who can suggest a time

test "both are offered their overlaps for a confirmed handover, without its own time" {
  play(() => {
    Village { ann, bo, gate, library, .. } = with_a_confirmed_handover()
    (member, id) = (if each(true, false) { ann } else { bo }, copy first_plan(bo).value.id)
    expect offered(member, id) == at_the_gate(gate, [2, 4, 9, 11])
    expect member.send(Server.moving.overlaps(id))[0].slots
      == [in_march(gate, 2, "08:35"), in_march(gate, 2, "08:40")]

    // What's left of Tuesdays is then the handover's own ten minutes.
    visit = bo.send(Server.week.mine()).visits.first_where(it => it.weekday == 2) else never
    bo.send(Server.week.remove(Seen.of(visit)))
    add_habit(bo, gate, [2], "08:30", "08:40")
    add_habit(bo, library, [6], "09:00", "10:09")
    expect offered(member, id).map(overlap => overlap.date.day) == [4, 9, 11]
  })
}

test "a handover that's overdue, or no longer in a week, still has overlaps" {
  play(() => {
    Village { ann, bo, gate, .. } = with_a_confirmed_handover()
    if each(true, false) {
      wait(24h)
    } else {
      ann.send(Server.week.add_absence(march(2), march(2)))
    }

    for member in [copy ann, copy bo] {
      expect offered(member, first_plan(bo).value.id) == at_the_gate(gate, [4, 9, 11])
    }
  })
}

test "only the seller is offered overlaps for a proposal, even one whose time or spot is no good" {
  play(() => {
    Village { admin, ann, bo, gate, library, .. } = with_two_proposals()
    id = copy first_plan(bo).value.id
    expect offered(ann, id) == at_the_gate(gate, [2, 4, 9, 11]) and offered(bo, id).is_empty()
    wait(48h)
    expect offered(ann, id) == at_the_gate(gate, [4, 9, 11, 16])

    admin.send(Server.spots.set_open(gate, false))
    add_habit(bo, library, [6], "11:50", "13:00")
    expect offered(ann, id) == [in_march(library, 6, "11:50"), in_march(library, 13, "11:50")]
  })
}

test "a seller is shown no overlaps for a proposal that more than its time is in the way of" {
  play(() => {
    Village { admin, ann, bo, cy, library, kite, .. } = with_two_proposals()
    plan = first_plan(bo)
    if each(true, false) { wait(48h) }
    match each("taken back", "declined", "withdrawn", "taken down", "promised", "left") {
      "taken back" => bo.send(Server.arranging.call_off(plan))
      "declined" => ann.send(Server.arranging.decline(plan))
      "withdrawn" => ann.send(Server.items.withdraw(kite))
      "taken down" => admin.send(Server.items.take_down(kite, Seen.of(plan.value.details)))
      "promised" => agree_on(ann, cy, kite, in_march(library, 6, "11:00"))
      else => admin.send(Server.people.set_disabled(id_of(admin, "Bo"), true))
    }

    expect offered(ann, plan.value.id).is_empty()
  })
}

test "a confirmed handover has no overlaps once it's over, taken down, or the other has left" {
  play(() => {
    Village { admin, ann, bo, kite, .. } = with_a_confirmed_handover()
    (member, other) = if each(true, false) { (copy ann, "Bo") } else { (copy bo, "Ann") }
    plan = first_plan(bo)
    match each("called off", "handed over", "taken down", "left") {
      "called off" => bo.send(Server.arranging.call_off(plan))
      "handed over" => ann.send(Server.arranging.complete(plan))
      "taken down" => admin.send(Server.items.take_down(kite, Seen.of(plan.value.details)))
      else => admin.send(Server.people.set_disabled(id_of(admin, other), true))
    }

    expect offered(member, plan.value.id).is_empty()
  })
}
