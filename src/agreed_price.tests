// What both people see of a handover's price, whatever changes around it.
import test_tabs { css }
import server/scenarios { checkpoint, kill, start, wait }
import ./arranging
import ./helpers { Village, confirm_first, first_plan, set_up_village, standings, with_a_proposal }
import ./main { play }
import ./town { change_settings }

with scenarios

fn expect_both_see(village: Village, price: Str) {
  expect village.ann.open_tab("/handovers").texts(css(".deal")) == ["To Bo · {price}"]
  expect village.bo.open_tab("/handovers").texts(css(".deal")) == ["From Ann · {price}"]
}

test "a handover keeps its currency at every stage, while the board follows the new one"
    with test_tabs {
  play(() => {
    village = with_a_proposal()
    change_settings(village.admin, town => town.currency = "JPY")
    expect village.bo.open_tab("/").texts(css(".price")) == ["¥3"]
    expect_both_see(village, "$3")
    confirm_first(village.ann)
    expect_both_see(village, "$3")
    kill()
    start([])
    expect_both_see(village, "$3")
    village.ann.send(Server.arranging.complete(first_plan(village.ann)))
    expect_both_see(village, "$3")
  })
}

test "a proposal from a screen that shows an earlier currency is refused" with test_tabs {
  play(() => {
    (village, since) = (set_up_village(), checkpoint())
    tab = village.bo.open_tab("/items/{village.kite}")
    expect tab.texts(css(".asking")) == ["$3"]
    tab.set_network(:late_request(2s))
    tab.click("Propose Mar 2, 8:30–8:40 AM")
    change_settings(village.admin, town => town.currency = "GBP")
    wait(1m)
    expect tab.has_text(css("body"), "changed since you saw it")
    expect standings(village.ann).is_empty() and since.outgoing_calls("MAIL").is_empty()

    tab.set_network(:ok)
    wait(10s)
    expect tab.texts(css(".asking")) == ["£3"]
    tab.click("Propose Mar 2, 8:30–8:40 AM")
    expect_both_see(village, "£3")
  })
}
