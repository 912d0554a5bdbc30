// What both people see of a handover's price, whatever changes around it.
import test_tabs { css }
import server/scenarios { checkpoint, kill, start, wait }
import ../share/item_details { ItemDetails }
import ./agenda
import ./arranging
import ./helpers {
  Village, call_off_first, confirm_first, edit_item, first_plan, in_march, post_item, propose_for,
  set_up_village, standings, with_a_proposal,
}
import ./items
import ./main { play }
import ./town { change_settings }

with scenarios

fn expect_both_see(village: Village, price: Str) {
  expect village.ann.open_tab("/handovers").texts(css(".deal")) == ["To Bo · {price}"]
  expect village.bo.open_tab("/handovers").texts(css(".deal")) == ["From Ann · {price}"]
}

test "a handover keeps its currency at every stage, while the board follows the new one"
    with test_tabs {
  play(() => {
    village = with_a_proposal()
    change_settings(village.admin, town => town.currency = "JPY")
    expect village.bo.open_tab("/").texts(css(".price")) == ["¥3"]
    expect_both_see(village, "$3")
    confirm_first(village.ann)
    expect_both_see(village, "$3")
    kill()
    start([])
    expect_both_see(village, "$3")
    village.ann.send(Server.arranging.complete(first_plan(village.ann)))
    expect_both_see(village, "$3")
  })
}

test "a proposal from a screen that shows an earlier currency is refused" with test_tabs {
  play(() => {
    (village, since) = (set_up_village(), checkpoint())
    tab = village.bo.open_tab("/items/{village.kite}")
    expect tab.texts(css(".asking")) == ["$3"]
    tab.set_network(:late_request(2s))
    tab.click("Propose Mar 2, 8:30–8:40 AM")
    change_settings(village.admin, town => town.currency = "GBP")
    wait(1m)
    expect tab.has_text(css("body"), "changed since you saw it")
    expect standings(village.ann).is_empty() and since.outgoing_calls("MAIL").is_empty()

    tab.set_network(:ok)
    wait(10s)
    expect tab.texts(css(".asking")) == ["£3"]
    tab.click("Propose Mar 2, 8:30–8:40 AM")
    expect_both_see(village, "£3")
  })
}

test "a buyer can propose the same time again, in the new currency" with test_tabs {
  play(() => {
    village = with_a_proposal()
    in_dollars = first_plan(village.ann)
    change_settings(village.admin, town => town.currency = "GBP")
    tab = village.bo.open_tab("/items/{village.kite}")
    tab.click("Change to Mar 2, 8:30–8:40 AM")
    expect tab.is_disabled("Proposed")
    expect_both_see(village, "£3")
    expect village.ann.send(Server.arranging.confirm(in_dollars)) fails e
      and e.code == "changed_elsewhere"
  })
}

// An organizer chooses the currency, Ann may raise her price, and the handover takes a step.
data Turn { currency: Money, is_repriced: Bool, goes_ahead: Bool }

table Money | code: Str {
  dollar    | "USD"
  pound     | "GBP"
  yen       | "JPY"
}

fn raise_price(village: Village) {
  was = copy village.ann.send(Server.items.one(village.kite)).details
  edit_item(village.ann, village.kite, ItemDetails { ..was, price: was.price + 1 })
}

test "whatever changes, both see the price and the currency that the buyer last proposed" (
  turns: [Turn; 6],
) {
  play(() => {
    village = set_up_village()
    Village { admin, ann, bo, gate, kite, .. } = village
    var proposed = bo.send(Server.items.one(kite))
    for turn in turns {
      change_settings(admin, town => town.currency = turn.currency.code)
      is_on_offer = ann.send(Server.items.one(kite)).availability is :on_offer
      if turn.is_repriced and is_on_offer { raise_price(village) }
      match standings(ann).first() {
        some(:to_answer) if turn.goes_ahead => confirm_first(ann)
        some(:upcoming) if turn.goes_ahead => ann.send(Server.arranging.complete(first_plan(ann)))
        some(:upcoming) => call_off_first(ann)
        _ if is_on_offer => {
          proposed = bo.send(Server.items.one(kite))
          propose_for(bo, kite, in_march(gate, 2, "08:30"))
        }
        else => {}
      }

      for member in [copy ann, copy bo] {
        entry = copy member.send(Server.agenda.mine()).entries[0]
        expect (entry.plan.details.price, entry.plan.currency)
          == (proposed.details.price, proposed.currency)
      }
    }
  })
}

test "once it's agreed, no screen shows either of the two another price" with test_tabs {
  play(() => {
    village = with_a_proposal()
    Village { admin, ann, bo, cy, kite, .. } = village
    raise_price(village)
    confirm_first(ann)
    if each(true, false) { ann.send(Server.arranging.complete(first_plan(ann))) }
    change_settings(admin, town => town.currency = "JPY")

    prices = css(".asking, .price, .deal b")
    expect ann.open_tab("/items/{kite}").texts(prices) == ["$3", "$3"]
    expect bo.open_tab("/items/{kite}").texts(prices) == ["$3", "$3"]
    expect cy.open_tab("/items/{kite}").texts(prices) == ["¥4"]
    _ = post_item(ann, "Boots")
    expect ann.open_tab("/selling").texts(prices) == ["¥3", "$3"]
  })
}
