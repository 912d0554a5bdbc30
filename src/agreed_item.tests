// What each person sees of an item that's edited after it has been proposed for.
import random { Rng }
import test_tabs { BrowserTab, css }
import server/scenarios { checkpoint, wait }
import ../share/item_details { Category, ItemDetails }
import ./helpers {
  Village, accept_first, call_off_first, confirm_first, edit_item, first_entry, first_plan,
  in_march, march, propose_for, suggest_time, undo_first, with_a_proposal,
}
import ./arranging
import ./main { play }
import ./week

with scenarios, test_tabs

const edited = "The item has been edited since. This is how it was when proposed."
const bike = ItemDetails { title: "Bike", price: 90, description: "A red bike" }

fn heading(tab: BrowserTab) -> List<Text> {
  tab.texts(css(".about > .stack > :is(hgroup, .row) > :is(h1, .asking, .badge)"))
}

fn set_apart(tab: BrowserTab) -> List<Text> { tab.texts(css(".edited > *")) }

fn notices(tab: BrowserTab) -> List<Text> { tab.texts(css("article .alert")) }

test "a kite that's edited into a bike and then confirmed is still a kite for those two" {
  play(() => {
    Village { ann, bo, cy, kite, .. } = with_a_proposal()
    edit_item(ann, kite, bike)
    confirm_first(ann)
    for member in [copy ann, copy bo] {
      tab = member.open_tab("/items/{kite}")
      expect heading(tab) == ["Kite", "$3", "Promised"] and tab.title() == "Kite"
      expect set_apart(tab)
        == ["Edited since: not what you agreed", "Bike · $90 · Other", "A red bike"]
      expect notices(tab) == [edited]
    }

    expect ann.open_tab("/selling").texts(css(".item-card :is(h3, .price, .badge)"))
      == ["$3", "Kite", "Promised"]
    outside = cy.open_tab("/items/{kite}")
    expect heading(outside) == ["Bike", "$90", "Promised"] and set_apart(outside).is_empty()
    expect not outside.received_text().contains("Kite")

    call_off_first(bo)
    for member in [ann, bo, cy] {
      tab = member.open_tab("/items/{kite}")
      expect heading(tab) == ["Bike", "$90", "On offer"] and set_apart(tab).is_empty()
      expect notices(tab).is_empty()
    }
  })
}

test "Bo is told that the kite was edited before and after he accepts a time, beside a warning" {
  play(() => {
    Village { ann, bo, gate, kite, .. } = with_a_proposal()
    wait(24h)
    suggest_time(ann, in_march(gate, 4, "08:30"))
    edit_item(ann, kite, ItemDetails { title: "Kite", price: 3, description: "Now torn" })
    tab = bo.open_tab("/handovers")
    expect notices(tab) == ["That time has passed.", edited]
    tab.click("Accept new time")
    expect notices(tab) == [edited]
    expect set_apart(bo.open_tab("/items/{kite}")).has("Now torn")

    ann.send(Server.week.add_absence(march(4), march(4)))
    wait(10s)
    expect notices(tab)
      == ["This is no longer in their week. Ask whether they'll still be there.", edited]
  })
}

test "the card that asks about another time says that the item was edited, as its ticket does" {
  play(() => {
    village = with_a_proposal()
    edit_item(village.ann, village.kite, bike)
    confirm_first(village.ann)
    suggest_time(village.ann, in_march(village.gate, 4, "08:30"))
    expect notices(village.bo.open_tab("/handovers")) == [edited, edited]
  })
}

test "an edited kite that's handed over is a kite in Bo's mail and on his page, with no notice" {
  play(() => {
    (Village { ann, bo, kite, .. }, since) = (with_a_proposal(), checkpoint())
    edit_item(ann, kite, bike)
    confirm_first(ann)
    wait(1m)
    ann.send(Server.arranging.complete(first_plan(ann)))
    wait(1m)
    mail = since.outgoing_calls("MAIL Bo@example.com")
    expect mail.map(call => call.header("subject")) == ["Your handover is confirmed", "Handed over"]
    expect mail.all(call => call.body.lines()[2] == "Kite" and not call.body.contains("Bike"))

    tab = bo.open_tab("/items/{kite}")
    expect heading(tab) == ["Kite", "$3", "Handed over"]
    expect set_apart(tab)
      == ["Edited since: not what you agreed", "Bike · $90 · Other", "A red bike"]
    expect tab.count(css(".ticket")) == 1 and notices(tab).is_empty()
  })
}

// ## Any edits, at any stage

fn edited_at_random(was: ItemDetails, edit rng: Rng) -> ItemDetails {
  var details = copy was
  match rng.below(4) {
    0 => details.title = if was.title == "Kite" { "Bike" } else { "Kite" }
    1 => details.price = if was.price == 3 { 90 } else { 3 }
    2 => details.category = if was.category is :other { Category.sport } else { :other }
    else => details.description = if was.description == "" { "Now torn" } else { "" }
  }

  details
}

fn dollars(details: ItemDetails) -> Text { "${details.price.units / 100}" }

fn expect_headed(tab: BrowserTab, details: ItemDetails) {
  expect heading(tab)[..2] == [Text(details.title), dollars(details)]
    and tab.title() == details.title
  expect tab.has_text(css(".about hgroup p"), "· {details.category.label} ·")
  expect tab.texts(css(".about > .stack > .description")).join("") == details.description
}

// Takes one of the steps that Bo's handover can take next, and returns whether he proposed afresh.
fn take_a_step(village: Village, edit rng: Rng) -> Bool {
  Village { ann, bo, gate, kite, .. } = village
  entry = first_entry(bo)
  other_day = in_march(gate, if entry.plan.meeting.date.day == 2 { 4 } else { 2 }, "08:30")
  match (entry.plan.stage, rng.below(4)) {
    (:completed, _) => {}
    (:called_off(_), 0 | 1) if entry.undo is not none => undo_first(bo)
    (:called_off(_), _) => {
      propose_for(bo, kite, other_day)
      return true
    }
    (_, 0) => call_off_first(bo)
    (_, 1 | 2) if entry.suggestion is none => suggest_time(ann, other_day)
    (_, 1 | 2) => accept_first(bo)
    (:proposed, _) => confirm_first(ann)
    else => ann.send(Server.arranging.complete(first_plan(ann)))
  }

  false
}

test "the two see all of what was agreed and all of the edit, and others see only the listing" (
  seed: u64,
) {
  set_time_limit(5m)
  play(() => {
    village = with_a_proposal()
    Village { ann, bo, cy, kite, .. } = village
    var rng = random.new(seed), proposed = copy first_plan(bo).value.details
    var listed = copy proposed, is_agreed = false
    pages = [ann.open_tab("/items/{kite}"), bo.open_tab("/items/{kite}")]
    lists = [ann.open_tab("/handovers"), bo.open_tab("/handovers")]
    (selling, outside) = (ann.open_tab("/selling"), cy.open_tab("/items/{kite}"))
    for _ in 0..6 {
      if not is_agreed and rng.below(3) != 0 {
        listed = edited_at_random(listed, edit rng)
        edit_item(ann, kite, listed)
      }

      if take_a_step(village, edit rng) { proposed = listed }
      stage = first_plan(bo).value.stage
      is_agreed = stage is :confirmed | :completed
      shown = if is_agreed { proposed } else { listed }
      edit_lines: List<Text> = [
        "Edited since: not what you agreed",
        "{listed.title} · {dollars(listed)} · {listed.category.label}",
        listed.description,
      ]

      wait(10s)
      for tab in pages {
        expect_headed(tab, shown)
        expect set_apart(tab) == edit_lines.filter(line => shown != listed and line != "")
      }

      is_told = listed != proposed and stage is :proposed | :confirmed
      for tab in lists {
        expect tab.texts(css("article")).all(card => card.contains(edited) == is_told)
      }

      expect selling.texts(css(".item-card :is(.price, h3)")) == [dollars(shown), shown.title]
      expect_headed(outside, listed)
      expect set_apart(outside).is_empty()
    }
  })
}
