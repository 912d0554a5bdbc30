// Undoing the end of a handover, as the server sees it.
import calls { Seen }
import tasks
import server/scenarios { TestClient, checkpoint, wait }
import ../share/item_details { ItemDetails }
import ./agenda
import ./arranging { Plan }
import ./helpers {
  Village, add_habit, agree_on, call_off_first, confirm_first, decline_first, edit_item,
  first_entry, first_move, first_plan, in_march, march, propose_for, seen_offer, set_up_village,
  standings, suggest_time, undo_first, with_bo_confirmed_and_cy_on_hold, with_a_proposal,
  with_a_question, with_two_proposals,
}
import ./items
import ./main { play }
import ./people { invited }
import ./spots
import ./town { change_settings }
import ./week
import ./moving

with scenarios

// Returns why this undo is refused, having checked that nothing was saved or mailed.
fn refusal(member: TestClient, seen: Seen<Plan>) -> Text {
  wait(1s)
  (before, since) = (member.send(Server.agenda.mine()).entries, checkpoint())
  member.send(Server.arranging.undo(seen)) catch e {
    wait(1s)
    expect member.send(Server.agenda.mine()).entries == before
    expect since.outgoing_calls("MAIL").is_empty()
    return e.message
  }

  panic("the undo went through")
}

test "an undo puts back the stage and terms that a handover had, whatever has been edited since" {
  play(() => {
    Village { admin, ann, bo, kite, .. } = with_a_question()
    if each(true, false) { confirm_first(ann) }
    (member, before) = (if each(true, false) { copy ann } else { copy bo }, first_entry(bo))
    call_off_first(member)
    edit_item(ann, kite, ItemDetails { title: "Bike", price: 30 })
    change_settings(admin, town => town.currency = "JPY")
    undo_first(member)

    after = first_entry(bo)
    expect after.plan == (Plan { ..before.plan, undo_count: 1 })
    expect after.standing == before.standing and after.messages == before.messages
  })
}

test "only whoever declined can undo that, and not once the buyer has proposed afresh" {
  play(() => {
    Village { admin, ann, bo, cy, gate, kite, .. } = with_a_question()
    decline_first(ann)
    declined = first_plan(ann)
    expect refusal(bo, declined) == "Only the person who ended a handover can undo that."
    for stranger in [cy, admin] {
      expect refusal(stranger, declined) == "There's no such handover."
    }

    propose_for(bo, kite, in_march(gate, 4, "08:30"))
    expect refusal(ann, declined)
      == "There's a proposal for this handover now, so there's nothing to undo."
    expect standings(ann) == [:to_answer] and first_plan(ann).value.meeting.date == march(4)
  })
}

test "a step from before an undo doesn't end the handover again, or undo a later ending" {
  play(() => {
    Village { ann, gate, bo, kite, .. } = with_a_proposal()
    proposed = first_plan(ann)
    decline_first(ann)
    declined = first_plan(ann)
    if each(true, false) {
      undo_first(ann)
    } else {
      propose_for(bo, kite, in_march(gate, 2, "08:30"))
    }

    expect ann.send(Server.arranging.decline(proposed)) fails e and e.code == "changed_elsewhere"
    decline_first(ann)
    expect refusal(ann, declined).contains("changed since you saw it")
  })
}

test "each person can undo three times, and a new proposal doesn't begin that count again" {
  play(() => {
    Village { ann, bo, gate, kite, .. } = with_a_question()
    for _ in 1..=3 {
      decline_first(ann)
      undo_first(ann)
    }

    limit = "You've used Undo 3 times for this handover, which is the limit."
    decline_first(ann)
    expect refusal(ann, first_plan(ann)) == limit

    propose_for(bo, kite, in_march(gate, 4, "08:30"))
    for _ in 1..=3 {
      call_off_first(bo)
      undo_first(bo)
    }

    confirm_first(ann)
    member = if each(true, false) { ann } else { bo }
    call_off_first(member)
    expect refusal(member, first_plan(member)) == limit
  })
}

test "an undo uses up no proposal or suggestion, and gives none back" {
  play(() => {
    Village { ann, bo, gate, kite, .. } = with_a_proposal()
    thursday = in_march(gate, 4, "08:30")
    suggest_time(ann, thursday)
    decline_first(ann)
    undo_first(ann)
    call_off_first(bo)
    undo_first(bo)
    expect first_entry(bo).suggestion is none

    for _ in 1..=9 { suggest_time(ann, thursday) }
    expect suggest_time(ann, thursday) fails e and e.message.contains("the limit")
    for _ in 1..=9 { propose_for(bo, kite, thursday) }
    expect propose_for(bo, kite, thursday) fails e and e.message.contains("the limit")
  })
}

test "there's no undoing a confirmation, a step with a suggestion, or marking as handed over" {
  play(() => {
    Village { ann, bo, gate, .. } = with_a_question()
    confirm_first(ann)
    suggest_time(ann, in_march(gate, 4, "08:30"))
    bo.send(Server.moving.turn_down(first_move(bo)))
    member = if each(true, false) { copy ann } else { bo }
    expect refusal(member, first_plan(member))
      == "This handover is confirmed, so there's nothing to undo."
    ann.send(Server.arranging.complete(first_plan(ann)))
    expect refusal(member, first_plan(member)) == "Marking an item as handed over can't be undone."
  })
}

// ## What can get in the way

test "an undo can't take an item that's now promised to someone else, until that's called off" {
  play(() => {
    Village { ann, bo, cy, .. } = with_two_proposals()
    if each(true, false) { confirm_first(ann) }
    before = standings(bo)
    call_off_first(bo)
    ann.send(Server.arranging.confirm(first_plan(cy)))
    expect refusal(bo, first_plan(bo)) == "This item already has a confirmed handover."
    expect standings(cy) == [:upcoming]

    call_off_first(cy)
    undo_first(bo)
    expect standings(bo) == before
  })
}

test "an undo doesn't bring back what couldn't be proposed or confirmed" {
  set_time_limit(2m)
  play(() => {
    (Village { admin, ann, cy, gate, library, kite, .. }, (di, di_id)) =
      (set_up_village(), invited("di"))
    for member in [copy ann, copy di] { add_habit(member, gate, [1], "09:00", "10:00") }
    propose_for(di, kite, in_march(gate, 1, "09:05"))
    if each(true, false) {
      confirm_first(ann)
      call_off_first(ann)
    } else {
      decline_first(ann)
    }

    ended = first_plan(ann)
    gone = "This item is no longer on offer."
    (change, reason) = each(
      ("withdrawn", gone),
      ("taken down", gone),
      ("sold", gone),
      ("disabled", "The buyer is no longer a member."),
      ("closed", "That spot has been closed."),
      ("away", "That time isn't in both of your weeks."),
      ("begun", "That time has passed."),
    )

    match change {
      "withdrawn" => ann.send(Server.items.withdraw(kite))
      "taken down" => admin.send(Server.items.take_down(kite, Seen.of(ended.value.details)))
      "sold" => {
        agree_on(ann, cy, kite, in_march(library, 6, "11:00"))
        ann.send(Server.arranging.complete(first_plan(cy)))
      }
      "disabled" => admin.send(Server.people.set_disabled(di_id, true))
      "closed" => admin.send(Server.spots.set_open(gate, false))
      "away" => di.send(Server.week.add_absence(march(1), march(1)))
      else => wait(5m)
    }

    expect refusal(ann, ended) == reason
  })
}

test "of an undo and a change that race, exactly one goes through" {
  play(() => {
    Village { ann, bo, cy, gate, kite, .. } = with_bo_confirmed_and_cy_on_hold()
    call_off_first(ann)
    undoing = Server.arranging.undo(first_plan(ann))
    rivals = [
      (copy ann, copy undoing),
      (copy ann, Server.arranging.confirm(first_plan(cy))),
      (copy ann, Server.items.withdraw(kite)),
      (copy bo, Server.arranging.propose(kite, seen_offer(bo, kite), in_march(gate, 4, "08:30"))),
    ]

    racers = [(copy ann, undoing), copy rivals[each(0..4)]]
    simulate(only: [], () => {
      replies = tasks.map_index(2, i => racers[i].0.post_call(racers[i].1))
      expect replies.count(reply => reply.status() == 200) == 1
      expect replies.all(reply => reply.status() < 500)
    })
  })
}
