import tasks
import test_tabs { css }
import server/scenarios { wait }
import ./account { joined }
import ./helpers {
  Village, add_habit, call_off_first, confirm_first, decline_first, edit_item, first_plan, in_march,
  propose_for, seen_offer, set_up_village, standings, with_a_proposal,
}
import ./items
import ./main { play }
import ./spots
import ./town { change_settings }
import ./week
import ./agenda { tickets }

with scenarios

test "a proposal has to fit inside an overlap in the next two weeks" {
  play(() => {
    village = set_up_village()
    (bo, kite, gate) = (village.bo, village.kite, village.gate)
    outside = [
      in_march(gate, 2, "08:29"),
      in_march(gate, 2, "08:41"),
      in_march(gate, 3, "08:30"),
      in_march(village.library, 2, "08:30"),
      in_march(village.library, 6, "10:00"),
    ]
    for meeting in outside {
      expect propose_for(bo, kite, meeting) fails e
        and e.message == "That time isn't in both of your weeks."
    }

    expect propose_for(bo, kite, in_march(gate, 16, "08:30")) fails e
      and e.message.contains("two weeks")
    expect propose_for(village.ann, kite, in_march(gate, 2, "08:30")) fails e
      and e.message == "You can't buy your own item."
    propose_for(bo, kite, in_march(gate, 11, "08:40"))
  })
}

test "a call that's made by hand can't propose nine minutes" {
  play(() => {
    village = set_up_village()
    seen = seen_offer(village.bo, village.kite)
    var call = village.bo.new_call(
      Server.arranging.propose(village.kite, seen, in_march(village.gate, 2, "08:30"))
    )
    call.body = call.body.replace(`"to":520`, `"to":519`)
    expect call.send().contains("A handover needs at least ten minutes.")
  })
}

test "only the seller answers, and nobody else can touch a handover" {
  play(() => {
    village = with_a_proposal()
    seen = first_plan(village.bo)
    answers = [
      Server.arranging.confirm(seen),
      Server.arranging.decline(seen),
      Server.arranging.complete(seen),
    ]
    for call in answers {
      expect village.bo.send(call) fails e and e.kind is :forbidden
    }

    for call in answers[..] + [Server.arranging.call_off(seen)] {
      expect village.cy.send(call) fails e and e.kind is :not_found
      expect village.admin.send(call) fails e and e.kind is :not_found
    }
  })
}

test "a seller who confirms four buyers at once gets exactly one handover" {
  play(() => {
    village = with_a_proposal()
    for buyer in [joined("Di"), joined("Ed"), copy village.cy] {
      add_habit(buyer, village.gate, [2], "08:00", "09:00")
      propose_for(buyer, village.kite, in_march(village.gate, 2, "08:30"))
    }

    plans = village.ann.send(Server.agenda.mine()).entries.map(entry => Seen.of(entry.plan))
    simulate(only: [], () => {
      replies = tasks.map_index(4, i => village.ann.post_call(Server.arranging.confirm(plans[i])))
      expect replies.count(reply => reply.status() == 200) == 1
      expect replies.count(reply => reply.contains("already has a confirmed handover")) == 3
    })
  })
}

test "of a confirmation and a change that race, exactly one goes through" {
  play(() => {
    Village { ann, bo, gate, kite, .. } = with_a_proposal()
    plan = first_plan(bo)
    thursday = in_march(gate, 4, "08:30")
    rivals = [
      (copy ann, Server.items.withdraw(kite)),
      (copy bo, Server.arranging.call_off(plan)),
      (copy bo, Server.arranging.propose(kite, seen_offer(bo, kite), thursday)),
    ]

    racers = [(copy ann, Server.arranging.confirm(plan)), copy rivals[each(0..3)]]
    simulate(only: [], () => {
      replies = tasks.map_index(2, i => racers[i].0.post_call(racers[i].1))
      expect replies.count(reply => reply.status() == 200) == 1
    })
  })
}

test "a crash or a failing disk can't lead to a second confirmation" {
  play(() => {
    village = with_a_proposal()
    propose_for(village.cy, village.kite, in_march(village.library, 6, "11:00"))
    (for_bo, for_cy) = (first_plan(village.bo), first_plan(village.cy))
    same_call = village.ann.with_header("idempotency-key", "confirm-bo")
    _ = simulate(() => same_call.post_call(Server.arranging.confirm(for_bo)))
    same_call.send(Server.arranging.confirm(for_bo))
    expect village.ann.send(Server.arranging.confirm(for_cy)) fails e and e.kind is :invalid
    expect standings(village.ann) == [:upcoming, :on_hold]
  })
}

test "a seller can't confirm a time that the buyer has since changed" {
  play(() => {
    village = with_a_proposal()
    as_it_was = first_plan(village.ann)
    propose_for(village.bo, village.kite, in_march(village.gate, 4, "08:30"))
    expect village.ann.send(Server.arranging.confirm(as_it_was)) fails e
      and e.code == "changed_elsewhere"
    confirm_first(village.ann)
    expect propose_for(village.bo, village.kite, in_march(village.gate, 2, "08:30")) fails e
      and e.kind is :invalid
    expect standings(village.bo) == [:upcoming]
  })
}

test "a proposal can't be confirmed once its spot closes, a week changes or its time comes" {
  play(() => {
    village = with_a_proposal()
    member = if each(true, false) { village.ann } else { village.bo }
    member.send(
      Server.week.remove(
        Seen.of(
          member.send(Server.week.mine()).visits.first_where(visit => visit.weekday == 2) else never
        )
      )
    )
    expect confirm_first(village.ann) fails e
      and e.message == "That time isn't in both of your weeks."
    village.admin.send(Server.spots.set_open(village.gate, false))
    expect confirm_first(village.ann) fails e and e.message == "That spot has been closed."
    wait(23h + 30m)
    expect confirm_first(village.ann) fails e and e.message == "That time has passed."
    expect standings(village.bo) == [:lapsed]
  })
}

test "a buyer is never held to a price that they didn't see" {
  play(() => {
    village = with_a_proposal()
    as_it_was = seen_offer(village.cy, village.kite)
    cheap = as_it_was.value.details
    edit_item(village.ann, village.kite, ItemDetails { ..cheap, price: 30 })
    proposing =
      Server.arranging.propose(village.kite, as_it_was, in_march(village.library, 6, "11:00"))
    expect village.cy.send(proposing) fails e and e.code == "changed_elsewhere"

    confirm_first(village.ann)
    expect first_plan(village.bo).value.details.price == 3
    expect edit_item(village.ann, village.kite, cheap) fails e and e.kind is :forbidden
    expect village.ann.send(Server.items.withdraw(village.kite)) fails e
      and e.message.contains("Call that off first")
  })
}

test "a buyer can't complete a handover early, and a completed one is final" {
  play(() => {
    village = with_a_proposal()
    confirm_first(village.ann)
    completing = Server.arranging.complete(first_plan(village.bo))
    expect village.bo.send(completing) fails e and e.kind is :forbidden
    wait(24h)
    village.bo.send(completing)
    expect call_off_first(village.ann) fails e and e.kind is :forbidden
    expect propose_for(village.cy, village.kite, in_march(village.library, 6, "11:00")) fails e
      and e.message == "This item is no longer on offer."
  })
}

test "a buyer can make ten proposals for one item" {
  play(() => {
    village = with_a_proposal()
    thursday = in_march(village.gate, 4, "08:30")
    for _ in 2..=10 {
      decline_first(village.ann)
      propose_for(village.bo, village.kite, thursday)
    }

    expect propose_for(village.bo, village.kite, thursday) fails e
      and e.message.contains("the limit")
  })
}

// ## Through the page

test "a buyer sees only their overlaps, and proposes ten minutes in one" with test_tabs {
  play(() => {
    village = set_up_village()
    add_habit(village.bo, village.library, [6], "11:38", "14:00")
    tab = village.bo.open_tab("/")
    tab.click(css(".item-card"))
    expect tab.texts(css(".overlap")) == [
      "Tomorrow, Mar 2 8:30–8:50 AM at Gate",
      "Thursday, Mar 4 8:30–8:50 AM at Gate",
      "Saturday, Mar 6 11:38 AM–12:00 PM at Library",
      "Next Tuesday, Mar 9 8:30–8:50 AM at Gate",
    ]

    tab.click("Show 2 more")
    tab.click("Next Saturday, Mar 13 11:38 AM–12:00 PM at Library")
    expect tab.texts(css(".proposal option")) == ["11:38 AM", "11:40 AM", "11:45 AM", "11:50 AM"]
    tab.type("Meet at", "11:45 AM")
    tab.set_network(each(:ok, :lost_reply(1), :repeat(5s)))
    tab.click("Propose Mar 13, 11:45–11:55 AM")
    wait(45s)
    expect first_plan(village.bo).value.proposal_count == 1 and tab.is_disabled("Proposed")
    tab.type("Meet at", "11:50 AM")
    expect tab.is_enabled("Change to Mar 13, 11:50 AM–12:00 PM")

    ann = village.ann.open_tab("/items/{village.kite}")
    expect tickets(ann, "Proposals")
      == "Next Saturday, Mar 13, 11:45–11:55 AM, Kite, To Bo · $3, Proposed, Library"
    ann.click("Confirm")
    expect ann.is_visible("Promised") and not ann.is_visible("Withdraw")
    expect village.cy.open_tab("/").is_visible("Nothing on offer yet")
  })
}

test "in an overlap that's under way, the first suggestion leaves time to answer" with test_tabs {
  play(() => {
    village = set_up_village()
    for member in [copy village.ann, copy village.bo] {
      add_habit(member, village.gate, [1], "08:00", "10:00")
    }

    tab = village.bo.open_tab("/items/{village.kite}")
    expect tab.is_visible("Propose Mar 1, 9:30–9:40 AM")
    wait(40m)
    expect tab.is_visible("Propose Mar 1, 9:50–10:00 AM")
    expect village.admin.open_tab("/items/{village.kite}")
      .is_visible("Your paths don't cross in the next two weeks")
  })
}

// New York's clocks go from 2:00 to 3:00 on March 14.
test "when the clocks go forward, each time that's offered has ten real minutes" with test_tabs {
  play(() => {
    village = set_up_village()
    change_settings(village.admin, town => town.zone = "America/New_York")
    for member in [copy village.ann, copy village.admin] {
      add_habit(member, village.gate, [7], "01:55", "03:15")
    }

    tab = village.admin.open_tab("/items/{village.kite}")
    tab.click("Next Sunday, Mar 14 1:55–3:15 AM at Gate")
    expect tab.texts(css(".proposal option")) == ["1:55 AM", "3:00 AM", "3:05 AM"]
    tab.click("Propose Mar 14, 1:55–3:05 AM")
    expect standings(village.ann) == [:to_answer]
  })
}
