// What each person sees of an item that's edited after it has been proposed for.
import calls { Edit }
import test_tabs { BrowserTab, css }
import server/scenarios { wait }
import ../share/item_details { ItemDetails }
import ./helpers {
  Village, call_off_first, confirm_first, in_march, march, suggest_time, with_a_proposal,
}
import ./items
import ./main { play }
import ./week

with scenarios, test_tabs

const edited = "The item has been edited since. This is how it was when proposed."
const bike = ItemDetails { title: "Bike", price: 90, description: "A red bike" }

fn edit_kite(village: Village, details: ItemDetails) {
  was = copy village.ann.send(Server.items.one(village.kite)).details
  _ = village.ann.send(Server.items.update(village.kite, Edit.of(was, details)))
}

fn heading(tab: BrowserTab) -> List<Text> {
  tab.texts(css(".about > .stack > :is(hgroup, .row) > :is(h1, .asking, .badge)"))
}

fn set_apart(tab: BrowserTab) -> List<Text> { tab.texts(css(".edited > *")) }

fn notices(tab: BrowserTab) -> List<Text> { tab.texts(css("article .alert")) }

test "a kite that's edited into a bike and then confirmed is still a kite for those two" {
  play(() => {
    village = with_a_proposal()
    Village { ann, bo, cy, kite, .. } = village
    edit_kite(village, bike)
    confirm_first(ann)
    for member in [copy ann, copy bo] {
      tab = member.open_tab("/items/{kite}")
      expect heading(tab) == ["Kite", "$3", "Promised"] and tab.title() == "Kite"
      expect set_apart(tab)
        == ["Edited since: not what you agreed", "Bike · $90 · Other", "A red bike"]
      expect notices(tab) == [edited]
    }

    expect ann.open_tab("/selling").texts(css(".item-card :is(h3, .price, .badge)"))
      == ["$3", "Kite", "Promised"]
    outside = cy.open_tab("/items/{kite}")
    expect heading(outside) == ["Bike", "$90", "Promised"] and set_apart(outside).is_empty()
    expect not outside.received_text().contains("Kite")

    call_off_first(bo)
    for member in [ann, bo, cy] {
      tab = member.open_tab("/items/{kite}")
      expect heading(tab) == ["Bike", "$90", "On offer"] and set_apart(tab).is_empty()
      expect notices(tab).is_empty()
    }
  })
}

test "Bo is told that the kite was edited before and after he accepts a time, beside a warning" {
  play(() => {
    village = with_a_proposal()
    Village { ann, bo, gate, kite, .. } = village
    wait(24h)
    suggest_time(ann, in_march(gate, 4, "08:30"))
    edit_kite(village, ItemDetails { title: "Kite", price: 3, description: "Now torn" })
    tab = bo.open_tab("/handovers")
    expect notices(tab) == ["That time has passed.", edited]
    tab.click("Accept new time")
    expect notices(tab) == [edited]
    expect set_apart(bo.open_tab("/items/{kite}")).has("Now torn")

    ann.send(Server.week.add_absence(march(4), march(4)))
    wait(10s)
    expect notices(tab)
      == ["This is no longer in their week. Ask whether they'll still be there.", edited]
  })
}
