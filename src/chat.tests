import test_tabs { css }
import server/scenarios { wait }
import ./items
import ./spots
import ./helpers {
  Village, decline_first, first_plan, in_march, propose_for, standings, with_a_proposal,
}
import ./main { play }

with scenarios

test "messages outlast a new proposal, and don't hold up a confirmation" with test_tabs {
  play(() => {
    village = with_a_proposal()
    village.ann.send(Server.chat.send(first_plan(village.ann).value.id, "Is Thursday OK?"))
    propose_for(village.bo, village.kite, in_march(village.gate, 4, "08:30"))
    (ann, bo) = (village.ann.open_tab("/handovers"), village.bo.open_tab("/handovers"))
    bo.type("Message Ann", "Yes!")
    bo.click("Send")
    wait(5s)
    expect ann.texts(css("ol p, ol small")) == ["Is Thursday OK?", "You, now", "Yes!", "Bo, now"]
    ann.click("Confirm")
    expect standings(village.bo) == [:upcoming]
  })
}

test "only the two can write, up to 30 times each, until the handover is over" {
  play(() => {
    village = with_a_proposal()
    writing = Server.chat.send(first_plan(village.bo).value.id, "Hello")
    expect village.cy.send(writing) fails e and e.kind is :not_found
    for _ in 0..30 { village.bo.send(writing) }
    expect village.bo.send(writing) fails e and e.message.contains("up to 30")
    village.ann.send(writing)
    decline_first(village.ann)
    expect village.ann.send(writing) fails e and e.message == "This handover is already over."
  })
}

test "nothing that happens to a handover loses a half-written message" with test_tabs {
  play(() => {
    Village { admin, ann, bo, cy, gate, library, kite } = with_a_proposal()
    propose_for(cy, kite, in_march(library, 6, "11:00"))
    tab = bo.open_tab(each("/handovers", "/items/{kite}"))
    tab.type("Message Ann", "Does it fly?")
    changes = [
      (copy ann, Server.arranging.confirm(first_plan(bo))),
      (copy ann, Server.arranging.confirm(first_plan(cy))),
      (copy ann, Server.arranging.decline(first_plan(bo))),
      (copy ann, Server.items.withdraw(kite)),
      (copy admin, Server.spots.set_open(gate, false)),
    ]

    (person, change) = changes[each(0..5)]
    person.send(change)
    wait(5s)
    expect tab.screen().contains("Does it fly?")
  })
}
