// What each person sees of a handover's item and price, once the item is edited or the board's
// currency changes.
import random { Rng }
import test_tabs { BrowserTab, css }
import server/scenarios { checkpoint, kill, start, wait }
import ../share/item_details { Category, ItemDetails }
import ./agenda
import ./helpers {
  Village, accept_first, call_off_first, confirm_first, edit_item, first_entry, first_plan,
  in_march, march, post_item, propose_for, set_up_village, standings, suggest_time, undo_first,
  with_a_proposal,
}
import ./arranging
import ./main { play }
import ./town { change_settings }
import ./week
import ./items

with scenarios, test_tabs

// ## An edited item

const edited = "The item has been edited since. This is how it was when proposed."
const bike = ItemDetails { title: "Bike", price: 90, description: "A red bike" }

fn heading(tab: BrowserTab) -> List<Text> {
  tab.texts(css(".about > .stack > :is(hgroup, .row) > :is(h1, .asking, .badge)"))
}

fn set_apart(tab: BrowserTab) -> List<Text> { tab.texts(css(".edited > *")) }

fn notices(tab: BrowserTab) -> List<Text> { tab.texts(css("article .alert")) }

test "a kite that's edited into a bike and then confirmed is still a kite for those two" {
  play(() => {
    Village { ann, bo, cy, kite, .. } = with_a_proposal()
    edit_item(ann, kite, bike)
    confirm_first(ann)
    for member in [copy ann, copy bo] {
      tab = member.open_tab("/items/{kite}")
      expect heading(tab) == ["Kite", "$3", "Promised"] and tab.title() == "Kite"
      expect set_apart(tab)
        == ["Edited since: not what you agreed", "Bike · $90 · Other", "A red bike"]
      expect notices(tab) == [edited]
    }

    expect ann.open_tab("/selling").texts(css(".item-card :is(h3, .price, .badge)"))
      == ["$3", "Kite", "Promised"]
    outside = cy.open_tab("/items/{kite}")
    expect heading(outside) == ["Bike", "$90", "Promised"] and set_apart(outside).is_empty()
    expect not outside.received_text().contains("Kite")

    call_off_first(bo)
    for member in [ann, bo, cy] {
      tab = member.open_tab("/items/{kite}")
      expect heading(tab) == ["Bike", "$90", "On offer"] and set_apart(tab).is_empty()
      expect notices(tab).is_empty()
    }
  })
}

test "Bo is told that the kite was edited before and after he accepts a time, beside a warning" {
  play(() => {
    Village { ann, bo, gate, kite, .. } = with_a_proposal()
    wait(24h)
    suggest_time(ann, in_march(gate, 4, "08:30"))
    edit_item(ann, kite, ItemDetails { title: "Kite", price: 3, description: "Now torn" })
    tab = bo.open_tab("/handovers")
    expect notices(tab) == ["That time has passed.", edited]
    tab.click("Accept new time")
    expect notices(tab) == [edited]
    expect set_apart(bo.open_tab("/items/{kite}")).has("Now torn")

    ann.send(Server.week.add_absence(march(4), march(4)))
    wait(10s)
    expect notices(tab)
      == ["This is no longer in their week. Ask whether they'll still be there.", edited]
  })
}

test "the card that asks about another time says that the item was edited, as its ticket does" {
  play(() => {
    village = with_a_proposal()
    edit_item(village.ann, village.kite, bike)
    confirm_first(village.ann)
    suggest_time(village.ann, in_march(village.gate, 4, "08:30"))
    expect notices(village.bo.open_tab("/handovers")) == [edited, edited]
  })
}

test "an edited kite that's handed over is a kite in Bo's mail and on his page, with no notice" {
  play(() => {
    (Village { ann, bo, kite, .. }, since) = (with_a_proposal(), checkpoint())
    edit_item(ann, kite, bike)
    confirm_first(ann)
    wait(1m)
    ann.send(Server.arranging.complete(first_plan(ann)))
    wait(1m)
    mail = since.outgoing_calls("MAIL Bo@example.com")
    expect mail.map(call => call.header("subject")) == ["Your handover is confirmed", "Handed over"]
    expect mail.all(call => call.body.lines()[2] == "Kite" and not call.body.contains("Bike"))

    tab = bo.open_tab("/items/{kite}")
    expect heading(tab) == ["Kite", "$3", "Handed over"]
    expect set_apart(tab)
      == ["Edited since: not what you agreed", "Bike · $90 · Other", "A red bike"]
    expect tab.count(css(".ticket")) == 1 and notices(tab).is_empty()
  })
}

// ## Any edits, at any stage

fn edited_at_random(was: ItemDetails, edit rng: Rng) -> ItemDetails {
  var details = copy was
  match rng.below(4) {
    0 => details.title = if was.title == "Kite" { "Bike" } else { "Kite" }
    1 => details.price = if was.price == 3 { 90 } else { 3 }
    2 => details.category = if was.category is :other { Category.sport } else { :other }
    else => details.description = if was.description == "" { "Now torn" } else { "" }
  }

  details
}

fn dollars(details: ItemDetails) -> Text { "${details.price.units / 100}" }

fn expect_headed(tab: BrowserTab, details: ItemDetails) {
  expect heading(tab)[..2] == [Text(details.title), dollars(details)]
    and tab.title() == details.title
  expect tab.has_text(css(".about hgroup p"), "· {details.category.label} ·")
  expect tab.texts(css(".about > .stack > .description")).join("") == details.description
}

// Takes one of the steps that Bo's handover can take next, and returns whether he proposed afresh.
fn take_a_step(village: Village, edit rng: Rng) -> Bool {
  Village { ann, bo, gate, kite, .. } = village
  entry = first_entry(bo)
  other_day = in_march(gate, if entry.plan.meeting.date.day == 2 { 4 } else { 2 }, "08:30")
  match (entry.plan.stage, rng.below(4)) {
    (:completed, _) => {}
    (:called_off(_), 0 | 1) if entry.undo is not none => undo_first(bo)
    (:called_off(_), _) => {
      propose_for(bo, kite, other_day)
      return true
    }
    (_, 0) => call_off_first(bo)
    (_, 1 | 2) if entry.suggestion is none => suggest_time(ann, other_day)
    (_, 1 | 2) => accept_first(bo)
    (:proposed, _) => confirm_first(ann)
    else => ann.send(Server.arranging.complete(first_plan(ann)))
  }

  false
}

test "the two see all of what was agreed and all of the edit, and others see only the listing" (
  seed: u64,
) {
  set_time_limit(5m)
  play(() => {
    village = with_a_proposal()
    Village { ann, bo, cy, kite, .. } = village
    var rng = random.new(seed), proposed = copy first_plan(bo).value.details
    var listed = copy proposed, is_agreed = false
    pages = [ann.open_tab("/items/{kite}"), bo.open_tab("/items/{kite}")]
    lists = [ann.open_tab("/handovers"), bo.open_tab("/handovers")]
    (selling, outside) = (ann.open_tab("/selling"), cy.open_tab("/items/{kite}"))
    for _ in 0..6 {
      if not is_agreed and rng.below(3) != 0 {
        listed = edited_at_random(listed, edit rng)
        edit_item(ann, kite, listed)
      }

      if take_a_step(village, edit rng) { proposed = listed }
      stage = first_plan(bo).value.stage
      is_agreed = stage is :confirmed | :completed
      shown = if is_agreed { proposed } else { listed }
      edit_lines: List<Text> = [
        "Edited since: not what you agreed",
        "{listed.title} · {dollars(listed)} · {listed.category.label}",
        listed.description,
      ]

      wait(10s)
      for tab in pages {
        expect_headed(tab, shown)
        expect set_apart(tab) == edit_lines.filter(line => shown != listed and line != "")
      }

      is_told = listed != proposed and stage is :proposed | :confirmed
      for tab in lists {
        expect tab.texts(css("article")).all(card => card.contains(edited) == is_told)
      }

      expect selling.texts(css(".item-card :is(.price, h3)")) == [dollars(shown), shown.title]
      expect_headed(outside, listed)
      expect set_apart(outside).is_empty()
    }
  })
}

// ## The price and its currency

fn expect_both_see(village: Village, price: Str) {
  expect village.ann.open_tab("/handovers").texts(css(".deal")) == ["To Bo · {price}"]
  expect village.bo.open_tab("/handovers").texts(css(".deal")) == ["From Ann · {price}"]
}

test "a handover keeps its currency at every stage, while the board follows the new one" {
  play(() => {
    village = with_a_proposal()
    change_settings(village.admin, town => town.currency = "JPY")
    expect village.bo.open_tab("/").texts(css(".price")) == ["¥3"]
    expect_both_see(village, "$3")
    confirm_first(village.ann)
    expect_both_see(village, "$3")
    kill()
    start([])
    expect_both_see(village, "$3")
    village.ann.send(Server.arranging.complete(first_plan(village.ann)))
    expect_both_see(village, "$3")
  })
}

test "a proposal from a screen that shows an earlier currency is refused" {
  play(() => {
    (village, since) = (set_up_village(), checkpoint())
    tab = village.bo.open_tab("/items/{village.kite}")
    expect tab.texts(css(".asking")) == ["$3"]
    tab.set_network(:late_request(2s))
    tab.click("Propose Mar 2, 8:30–8:40 AM")
    change_settings(village.admin, town => town.currency = "GBP")
    wait(1m)
    expect tab.has_text(css("body"), "changed since you saw it")
    expect standings(village.ann).is_empty() and since.outgoing_calls("MAIL").is_empty()

    tab.set_network(:ok)
    wait(10s)
    expect tab.texts(css(".asking")) == ["£3"]
    tab.click("Propose Mar 2, 8:30–8:40 AM")
    expect_both_see(village, "£3")
  })
}

test "a buyer can propose the same time again, in the new currency" {
  play(() => {
    village = with_a_proposal()
    in_dollars = first_plan(village.ann)
    change_settings(village.admin, town => town.currency = "GBP")
    tab = village.bo.open_tab("/items/{village.kite}")
    tab.click("Change to Mar 2, 8:30–8:40 AM")
    expect tab.is_disabled("Proposed")
    expect_both_see(village, "£3")
    expect village.ann.send(Server.arranging.confirm(in_dollars)) fails e
      and e.code == "changed_elsewhere"
  })
}

// An organizer chooses the currency, Ann may raise her price, and the handover takes a step.
data Turn { currency: Money, is_repriced: Bool, goes_ahead: Bool }

table Money | code: Str {
  dollar    | "USD"
  pound     | "GBP"
  yen       | "JPY"
}

fn raise_price(village: Village) {
  was = copy village.ann.send(Server.items.one(village.kite)).details
  edit_item(village.ann, village.kite, ItemDetails { ..was, price: was.price + 1 })
}

test "whatever changes, both see the price and the currency that the buyer last proposed" (
  turns: [Turn; 6],
) {
  play(() => {
    village = set_up_village()
    Village { admin, ann, bo, gate, kite, .. } = village
    var proposed = bo.send(Server.items.one(kite))
    for turn in turns {
      change_settings(admin, town => town.currency = turn.currency.code)
      is_on_offer = ann.send(Server.items.one(kite)).availability is :on_offer
      if turn.is_repriced and is_on_offer { raise_price(village) }
      match standings(ann).first() {
        some(:to_answer) if turn.goes_ahead => confirm_first(ann)
        some(:upcoming) if turn.goes_ahead => ann.send(Server.arranging.complete(first_plan(ann)))
        some(:upcoming) => call_off_first(ann)
        _ if is_on_offer => {
          proposed = bo.send(Server.items.one(kite))
          propose_for(bo, kite, in_march(gate, 2, "08:30"))
        }
        else => {}
      }

      for member in [copy ann, copy bo] {
        entry = copy member.send(Server.agenda.mine()).entries[0]
        expect (entry.plan.details.price, entry.plan.currency)
          == (proposed.details.price, proposed.currency)
      }
    }
  })
}

test "once a handover is agreed, no screen shows its buyer or its seller another price" {
  play(() => {
    village = with_a_proposal()
    Village { admin, ann, bo, cy, kite, .. } = village
    raise_price(village)
    confirm_first(ann)
    if each(true, false) { ann.send(Server.arranging.complete(first_plan(ann))) }
    change_settings(admin, town => town.currency = "JPY")

    prices = css(".asking, .price, .deal b")
    expect ann.open_tab("/items/{kite}").texts(prices) == ["$3", "$3"]
    expect bo.open_tab("/items/{kite}").texts(prices) == ["$3", "$3"]
    expect cy.open_tab("/items/{kite}").texts(prices) == ["¥4"]
    _ = post_item(ann, "Boots")
    expect ann.open_tab("/selling").texts(prices) == ["¥3", "$3"]
  })
}
