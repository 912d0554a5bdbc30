import test_tabs { BrowserTab, css }
import server/scenarios { kill, start, wait }
import ../share/item_details { ItemDetails }
import ./helpers {
  Village, add_habit, agree_on, confirm_first, decline_first, edit_item, in_march, march, post_item,
  propose_for, set_up_village, standings, with_a_proposal,
}
import ./items
import ./main { play }
import ./people { invited }
import ./spots
import ./week

with scenarios

// What's written on the tickets under one heading.
pub fn tickets(tab: BrowserTab, heading: Str) -> Text {
  tab.texts(css("[aria-label='{heading}'] :is(.stub > *, h3, .deal, .badge, .place b)")).join(", ")
}

test "once the seller confirms, both see the handover as upcoming, even after a restart"
    with test_tabs {
  play(() => {
    village = with_a_proposal()
    (ann, bo) = (village.ann.open_tab("/handovers"), village.bo.open_tab("/handovers"))
    expect tickets(bo, "Waiting")
      == "Tomorrow, Mar 2, 8:30–8:40 AM, Kite, From Ann · $3, Not confirmed yet, Gate"
    expect ann.texts(css("nav .count")) == ["1"] and bo.count(css("nav .count")) == 0

    ann.set_network(each(:ok, :lost_reply(1)))
    ann.click("Confirm")
    wait(45s)
    expect tickets(bo, "Upcoming")
      == "Tomorrow, Mar 2, 8:30–8:40 AM, Kite, From Ann · $3, Confirmed, Gate"
    kill()
    start([])
    ann.reload()
    expect tickets(ann, "Upcoming")
      == "Tomorrow, Mar 2, 8:30–8:40 AM, Kite, To Bo · $3, Confirmed, Gate"
    expect ann.count(css("nav .count")) == 0
  })
}

test "upcoming handovers are in order of time" with test_tabs {
  play(() => {
    village = with_a_proposal()
    propose_for(village.bo, post_item(village.cy, "Atlas"), in_march(village.library, 1, "16:45"))
    confirm_first(village.ann)
    confirm_first(village.cy)
    expect village.bo.open_tab("/handovers").texts(css("[aria-label=Upcoming] h3"))
      == ["Atlas", "Kite"]
    expect village.admin.open_tab("/handovers").is_visible("Nothing coming up")
  })
}

test "a second buyer's proposal waits, and comes back when the first calls off" with test_tabs {
  play(() => {
    village = with_a_proposal()
    propose_for(village.cy, village.kite, in_march(village.library, 6, "11:00"))
    confirm_first(village.ann)
    expect standings(village.cy) == [:on_hold]

    bo = village.bo.open_tab("/handovers")
    bo.click("Call off")
    bo.click("Call it off")
    expect tickets(bo, "Just ended").contains("You called it off")
    ann = village.ann.open_tab("/handovers")
    expect tickets(ann, "Ended").contains("To Bo · $3, They called it off")
    ann.click("Confirm")
    expect standings(village.cy) == [:upcoming]
  })
}

test "a buyer takes a proposal back just as the seller confirms, and the seller is told"
    with test_tabs {
  play(() => {
    village = with_a_proposal()
    (ann, bo) = (village.ann.open_tab("/handovers"), village.bo.open_tab("/handovers"))
    ann.set_network(:late_request(2s))
    ann.click("Confirm")
    bo.click("Take back")
    wait(10s)
    expect ann.has_text(css("body"), "changed since you saw it")
    expect standings(village.bo) == [:closed]
  })
}

test "after its time, both are asked whether a handover happened" with test_tabs {
  play(() => {
    village = with_a_proposal()
    confirm_first(village.ann)
    expect not village.bo.send(Server.agenda.mine()).entries[0].may_complete
    wait(23h + 39m)
    expect standings(village.ann) == [:upcoming]
    wait(1m)
    expect standings(village.ann) == [:overdue]

    bo = village.bo.open_tab("/handovers")
    expect tickets(bo, "Needs your answer").contains("Did it happen?")
    expect bo.texts(css("nav .count")) == ["1"]
    bo.click("Mark as handed over")
    bo.click("Yes, it's handed over")
    expect tickets(bo, "Ended").contains("Handed over")
    expect village.ann.send(Server.items.one(village.kite)).availability is :sold
  })
}

test "an item's card shows the proposals that are waiting" with test_tabs {
  play(() => {
    village = with_a_proposal()
    _ = post_item(village.ann, "Boots")
    cards = css(".item-card :is(h3, .badge)")
    expect village.bo.open_tab("/").texts(cards) == ["Boots", "Kite", "You've proposed"]
    expect village.cy.open_tab("/").texts(cards) == ["Boots", "Kite"]

    propose_for(village.cy, village.kite, in_march(village.library, 6, "11:00"))
    expect village.ann.open_tab("/selling").texts(cards)
      == ["Boots", "On offer", "Kite", "2 proposals"]
    decline_first(village.ann)
    expect village.ann.open_tab("/selling").texts(cards)[3] == "1 proposal"
  })
}

test "clicking about at random doesn't break a page" with test_tabs {
  set_time_limit(2m)
  play(() => {
    village = with_a_proposal()
    member = if each(true, false) { village.ann } else { village.bo }
    member.open_tab(each("/week", "/items/{village.kite}")).run_random_steps(40)
  })
}

test "a proposal says when its item is edited, its buyer leaves or its item is withdrawn"
    with test_tabs {
  play(() => {
    (village, (di, di_id)) = (set_up_village(), invited("di"))
    add_habit(di, village.gate, [2], "08:00", "09:00")
    propose_for(di, village.kite, in_march(village.gate, 2, "08:30"))
    edit_item(village.ann, village.kite, ItemDetails { title: "Kite", price: 9 })
    tab = village.ann.open_tab("/handovers")
    expect tab.has_text(css(".ticket"), "edited since")
      and tab.texts(css(".deal")) == ["To di · $3"]

    village.admin.send(Server.people.set_disabled(di_id, true))
    tab.reload()
    expect tab.is_visible("The buyer is no longer a member.") and not tab.is_visible("Confirm")
    expect confirm_first(village.ann) fails e and e.message == "The buyer is no longer a member."
    village.ann.send(Server.items.withdraw(village.kite))
    expect confirm_first(village.ann) fails e and e.message == "This item is no longer on offer."
  })
}

test "the five latest handovers that have ended are shown, and then the rest" with test_tabs {
  play(() => {
    village = set_up_village()
    for number in 1..=6 {
      propose_for(
        village.bo,
        post_item(village.ann, "{number}"),
        in_march(village.gate, 2, "08:3{number}"),
      )
    }

    wait(24h)
    tab = village.bo.open_tab("/handovers")
    expect tab.texts(css("[aria-label=Ended] h3")) == ["6", "5", "4", "3", "2"]
    tab.click("Show older ones")
    expect tab.texts(css(".badge")) == List.filled(6, Text("Lapsed"))
  })
}

test "a buyer takes back a lapsed proposal, so that it doesn't come back" with test_tabs {
  play(() => {
    village = with_a_proposal()
    village.ann.send(Server.items.withdraw(village.kite))
    village.bo.open_tab("/handovers").click("Take back")
    village.ann.send(Server.items.put_back(village.kite))
    expect confirm_first(village.ann) fails e and e.message == "This no longer needs an answer."
  })
}

test "either person can end a proposal from its ticket, whatever is in its way" with test_tabs {
  play(() => {
    Village { admin, ann, bo, cy, gate, library, kite } = with_a_proposal()
    match each("nothing", "withdrawn", "closed", "away", "promised", "passed") {
      "withdrawn" => ann.send(Server.items.withdraw(kite))
      "closed" => admin.send(Server.spots.set_open(gate, false))
      "away" => ann.send(Server.week.add_absence(march(2), march(2)))
      "promised" => agree_on(ann, cy, kite, in_march(library, 6, "11:00"))
      "passed" => wait(24h)
      else => {}
    }

    (member, button) = if each(true, false) { (ann, "Decline") } else { (copy bo, "Take back") }
    member.open_tab("/handovers").click(button)
    expect standings(bo) == [:closed]
  })
}
