// Who is shown Undo, and what both people see after it's pressed.
import calls { Seen }
import test_tabs { BrowserTab, css }
import server/scenarios { checkpoint, kill, start, wait }
import ./agenda { tickets }
import ./arranging
import ./helpers {
  Village, call_off_first, confirm_first, decline_first, first_plan, in_march, post_item,
  propose_for, set_up_village, standings, suggest_time, undo_first,
  with_bo_confirmed_and_cy_on_hold, with_a_question,
}
import ./main { play }

with scenarios, test_tabs

const tuesday = "Tomorrow, Mar 2, 8:30–8:40 AM, Kite"

fn messages(tab: BrowserTab) -> List<Text> { tab.texts(css("[aria-label=Messages] p")) }

test "Ann declines and undoes that, and then confirms Bo's proposal" {
  play(() => {
    village = with_a_question()
    (ann, bo) = (village.ann.open_tab("/handovers"), village.bo.open_tab("/handovers"))
    ann.click("Decline")
    wait(5m)
    expect tickets(bo, "Ended") == "{tuesday}, From Ann · $3, Declined, Gate"
    expect not bo.is_visible("Undo")

    since = checkpoint()
    ann.set_network(each(:ok, :lost_reply(1), :repeat(5s)))
    ann.click("Undo")
    wait(1m)
    expect since.outgoing_calls("MAIL").size == 1 and first_plan(village.ann).value.undo_count == 1
    expect since.outgoing_calls("MAIL Bo@example.com")[0].header("subject") == "A proposal is back"
    expect tickets(ann, "Needs your answer") == "{tuesday}, To Bo · $3, Proposed, Gate"
    expect messages(ann) == ["Does it fly?"] and ann.texts(css("nav .count")) == ["1"]

    ann.click("Confirm")
    wait(1m)
    expect tickets(ann, "Upcoming") == "{tuesday}, To Bo · $3, Confirmed, Gate"
    expect tickets(bo, "Upcoming") == "{tuesday}, From Ann · $3, Confirmed, Gate"
  })
}

test "Bo takes his proposal back and undoes that, and the kite stays on Cy's board" {
  play(() => {
    Village { bo, cy, gate, kite, .. } = with_a_question()
    (tab, board) = (bo.open_tab(each("/handovers", "/items/{kite}")), cy.open_tab("/"))
    tab.click("Take back")
    wait(1m)
    expect board.texts(css(".item-card h3")) == ["Kite"]

    since = checkpoint()
    tab.click("Undo")
    wait(1m)
    expect since.outgoing_calls("MAIL Ann@example.com").map(call => call.header("subject"))
      == ["A proposal is back"]
    expect tab.is_visible("Not confirmed yet") and not tab.is_visible("Undo")
    expect board.texts(css(".item-card h3")) == ["Kite"]

    for _ in 1..=9 { propose_for(bo, kite, in_march(gate, 4, "08:30")) }
    expect propose_for(bo, kite, in_march(gate, 4, "08:30")) fails e
      and e.message.contains("the limit")
  })
}

test "Ann calls off and undoes that after a restart, and Bo's suggestion doesn't come back" {
  play(() => {
    village = with_a_question()
    confirm_first(village.ann)
    suggest_time(village.bo, in_march(village.gate, 4, "08:30"))
    ann = village.ann.open_tab("/handovers")
    ann.click("Call off")
    ann.click("Call it off")
    kill()
    start([])
    wait(9m)

    since = checkpoint()
    ann.click("Undo")
    wait(1m)
    bo = village.bo.open_tab("/handovers")
    expect tickets(ann, "Upcoming") == "{tuesday}, To Bo · $3, Confirmed, Gate"
    expect tickets(bo, "Upcoming") == "{tuesday}, From Ann · $3, Confirmed, Gate"
    for tab in [ann, bo] {
      expect tab.count(css(".suggestion")) == 0 and messages(tab) == ["Does it fly?"]
    }

    expect since.outgoing_calls("MAIL Bo@example.com").map(call => call.header("subject"))
      == ["Your handover is back on"]
  })
}

test "after ten minutes a fresh screen has no Undo, and an earlier screen's is refused" {
  play(() => {
    village = with_a_question()
    decline_first(village.ann)
    wait(9m + 30s)
    (earlier, since) = (village.ann.open_tab("/handovers"), checkpoint())
    wait(30s)
    expect not village.ann.open_tab("/handovers").is_visible("Undo")

    earlier.click("Undo")
    expect earlier.has_text(css("body"), "The ten minutes for undoing this are over.")
    wait(1m)
    expect tickets(earlier, "Ended") == "{tuesday}, To Bo · $3, Declined, Gate"
    expect not earlier.is_visible("Undo") and since.outgoing_calls("MAIL").is_empty()
  })
}

test "an Undo that's pressed just as Bo proposes afresh is refused, and his new time waits" {
  play(() => {
    Village { ann, bo, gate, kite, .. } = with_a_question()
    decline_first(ann)
    tab = ann.open_tab(each("/handovers", "/items/{kite}"))
    tab.set_network(:late_request(2s))
    tab.click("Undo")
    propose_for(bo, kite, in_march(gate, 4, "08:30"))
    wait(4s)
    expect tab.has_text(css("body"), "There's a proposal for this handover now")
    expect tab.texts(css(".stub span")) == ["Mar 4"] and tab.is_visible("Confirm")
  })
}

test "Ann's fourth decline works and has no Undo, but Bo still has his" {
  play(() => {
    Village { ann, bo, gate, kite, .. } = with_a_question()
    tab = ann.open_tab(each("/handovers", "/items/{kite}"))
    for _ in 1..=3 {
      tab.click("Decline")
      tab.click("Undo")
    }

    tab.click("Decline")
    expect tab.is_visible("Declined") and not tab.is_visible("Undo")

    propose_for(bo, kite, in_march(gate, 4, "08:30"))
    bos_tab = bo.open_tab("/handovers")
    bos_tab.click("Take back")
    bos_tab.click("Undo")
    expect standings(ann) == [:to_answer]
  })
}

test "neither person is shown Undo once an item is marked as handed over" {
  play(() => {
    Village { ann, bo, kite, .. } = with_a_question()
    confirm_first(ann)
    ann.send(Server.arranging.complete(first_plan(ann)))
    for member in [ann, bo] {
      for address in ["/handovers", "/items/{kite}"] {
        tab = member.open_tab(address)
        expect tab.is_visible("Handed over") and not tab.is_visible("Undo")
      }

      expect undo_first(member) fails e and e.kind is :forbidden
    }
  })
}

test "the card says why there's no Undo while the item is promised to someone else" {
  play(() => {
    Village { ann, bo, cy, .. } = with_bo_confirmed_and_cy_on_hold()
    call_off_first(bo)
    tab = bo.open_tab("/handovers")
    ann.send(Server.arranging.confirm(first_plan(cy)))
    wait(1s)
    expect tab.is_visible("This can't be undone now. This item already has a confirmed handover.")
    expect not tab.is_visible("Undo")

    call_off_first(cy)
    wait(1s)
    tab.click("Undo")
    expect standings(bo) == [:upcoming]
  })
}

test "a handover that didn't happen can't be brought back, and its item is on offer again" {
  play(() => {
    village = with_bo_confirmed_and_cy_on_hold()
    wait(24h)
    ann = village.ann.open_tab("/handovers")
    ann.click("It didn't happen")
    ann.click("Call it off")
    expect tickets(ann, "Just ended")
      == "Today, Mar 2, 8:30–8:40 AM, Kite, To Bo · $3, You called it off, Gate"
    expect ann.texts(css("[aria-label='Just ended'] .alert"))
      == ["This can't be undone now. That time has passed."]
    expect not ann.is_visible("Undo")
    expect tickets(ann, "Needs your answer")
      == "Saturday, Mar 6, 11:00–11:10 AM, Kite, To Cy · $3, Proposed, Library"
    expect village.cy.open_tab("/").texts(css(".item-card h3")) == ["Kite"]
  })
}

test "handovers that can be undone are at the top, the latest first, and then go under Ended" {
  play(() => {
    Village { ann, bo, gate, .. } = set_up_village()
    for number in 1..=7 {
      propose_for(bo, post_item(ann, "{number}"), in_march(gate, 2, "08:3{number}"))
    }

    entries = ann.send(Server.agenda.mine()).entries
    for number in [3, 7, 1, 5, 2, 6, 4] {
      ann.send(Server.arranging.decline(Seen.of(entries[number - 1].plan)))
      wait(1m)
    }

    tab = ann.open_tab("/handovers")
    expect tab.texts(css("[aria-label='Just ended'] h3")) == ["4", "6", "2", "5", "1", "7", "3"]
    expect tab.count(css(".ticket")) == 7 and tab.is_visible("Nothing coming up")
    wait(5m + 30s)
    expect tab.texts(css("[aria-label='Just ended'] h3")) == ["4", "6", "2", "5"]
    expect tab.texts(css("[aria-label=Ended] h3")) == ["7", "3", "1"]
  })
}
