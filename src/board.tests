import test_tabs { BrowserTab, css }
import time
import server/scenarios { TestClient, move_clock, wait }
import ./account { joined, signed_in }
import ./helpers { add_habit, add_spot, post_item, set_up_village }
import ./main { play }
import ./people { invited }
import ./spots
import ./town { change_settings }

with scenarios

// Each item's title, with the day of March and the minutes of its next overlap.
fn board_of(viewer: TestClient, filter: Filter = Filter {}, limit: Size = 50) -> List<Text> {
  viewer.send(Server.board.list(filter, limit)).entries.map(entry => {
    next = entry.next else return "{entry.item.details.title} never"
    "{entry.item.details.title} {next.date.day} {hours(next.from)}-{hours(next.to)}"
  })
}

fn hours(minute: Int) -> Text { "{minute / 60}:{(minute % 60).zero_pad(2)}" }

test "each member's board starts with what they could pick up soonest" {
  play(() => {
    village = set_up_village()
    _ = post_item(village.cy, "Atlas")
    _ = post_item(village.admin, "Lamp")
    _ = post_item(village.ann, "Boots")
    expect board_of(village.bo)
      == ["Atlas 1 16:30-17:00", "Boots 2 8:30-8:50", "Kite 2 8:30-8:50", "Lamp never"]
    expect board_of(village.cy) == ["Boots 6 11:00-12:00", "Kite 6 11:00-12:00", "Lamp never"]
    expect board_of(village.bo, limit: 1) == ["Atlas 1 16:30-17:00"]
  })
}

test "on one day, the overlap that starts first wins, even if it ends later or its item is older" {
  play(() => {
    village = set_up_village()
    add_habit(village.admin, village.gate, [2], "08:31", "08:45")
    _ = post_item(village.admin, "Lamp")
    expect board_of(village.bo) == ["Kite 2 8:30-8:50", "Lamp 2 8:31-8:45"]
  })
}

test "an overlap shrinks once it has begun, and gives way to the next when it's too short" {
  play(() => {
    bo = set_up_village().bo
    wait(23h + 39m)
    expect board_of(bo) == ["Kite 2 8:40-8:50"]
    wait(1m)
    expect board_of(bo) == ["Kite 4 8:30-8:50"]
    wait(72h)
    expect board_of(bo) == ["Kite 9 8:30-8:50"]
  })
}

test "times are on the town's clock" {
  play(() => {
    village = set_up_village()
    _ = post_item(village.cy, "Atlas")

    // It's six in the evening there, so today's visit to the library is over.
    change_settings(village.admin, town => town.zone = "Asia/Tokyo")
    expect board_of(village.bo) == ["Kite 2 8:30-8:50", "Atlas 8 16:30-17:00"]
  })
}

test "while the clocks repeat an hour, the rest of an overlap is still offered" {
  play(() => {
    // It's 1:20 in New York, for the second time.
    move_clock((time.parse("2027-11-07T06:20:00Z") else never) - Clock.now())
    village = set_up_village()
    change_settings(village.admin, town => town.zone = "America/New_York")
    add_habit(village.ann, village.gate, [7], "01:00", "05:00")
    add_habit(village.bo, village.gate, [7], "01:00", "05:00")
    expect board_of(village.bo) == ["Kite 7 2:00-5:00"]
  })
}

test "choosing one spot, or closing another, moves an item to its next overlap there" {
  play(() => {
    village = set_up_village()
    _ = post_item(village.admin, "Lamp")
    add_habit(village.bo, village.library, [6], "09:00", "10:10")
    expect board_of(village.bo, Filter { spot_id: village.library }) == ["Kite 6 10:00-10:10"]
    village.admin.send(Server.spots.set_open(village.gate, false))
    expect board_of(village.bo) == ["Kite 6 10:00-10:10", "Lamp never"]
  })
}

test "an item leaves the board while it's withdrawn or its seller is disabled" {
  play(() => {
    (village, (di, di_id)) = (set_up_village(), invited("di"))
    _ = post_item(di, "Lamp")
    village.ann.send(Server.items.withdraw(village.kite))
    village.admin.send(Server.people.set_disabled(di_id, true))
    expect board_of(village.bo).is_empty()
    village.admin.send(Server.people.set_disabled(di_id, false))
    expect board_of(village.bo) == ["Lamp never"]
  })
}

test "a search that's made by hand can't have thousands of words" {
  play(() => {
    var call = set_up_village().bo.new_call(Server.board.list(Filter { search: "kite" }, 50))
    call.body = call.body.replace("kite", "k ".repeat(5000))
    expect call.send().contains("Keep the search to 100 characters.")
  })
}

// ## Through the page

fn titles(tab: BrowserTab) -> List<Text> { tab.texts(css(".item-card h3")) }

test "the board shows each item's day, time and spot, and keeps up with the clock" with test_tabs {
  play(() => {
    village = set_up_village()
    for member in [copy village.bo, copy village.cy] {
      add_habit(member, village.gate, [1], "08:00", "09:15")
    }

    _ = post_item(village.cy, "Atlas")
    _ = post_item(village.admin, "Lamp")
    tab = village.bo.open_tab("/")
    expect tab.is_visible("Our neighborhood · 3 items, soonest first")
    expect tab.texts(css(".day h2, .day h3"))
      == ["Today", "Atlas", "Tomorrow", "Kite", "Off your path", "Lamp"]
    expect tab.texts(css(".next p")) == ["Now until 9:15 AM at Gate", "8:30–8:50 AM at Gate"]

    wait(6m)
    expect tab.texts(css(".next p")) == ["4:30–5:00 PM at Library", "8:30–8:50 AM at Gate"]
    tab.type("Spot", "Gate")
    expect tab.texts(css(".day h2, .day hgroup p")) == ["Tomorrow", "Mar 2", "Next Monday", "Mar 8"]
  })
}

test "the board can be searched, and narrowed to a category or to what's free" with test_tabs {
  play(() => {
    village = set_up_village()
    atlas = ItemDetails {
      title: "Atlas",
      price: 0,
      category: :books,
      description: "Maps of Europe",
    }

    _ = village.cy.send(Server.items.post(atlas))
    tab = village.bo.open_tab("/")
    tab.type("Search", "europe atl")
    wait(1s)
    expect titles(tab) == ["Atlas"]
    tab.type("Category", "Other")
    expect tab.is_visible("Nothing matches")
    tab.click("Show everything")
    expect titles(tab) == ["Atlas", "Kite"]
    tab.click("Only free items")
    expect titles(tab) == ["Atlas"]
    tab.type("Search", "maps ".repeat(30))
    wait(1s)
    expect titles(tab) == ["Atlas"]
  })
}

test "a long board shows 48 items, and then the rest" with test_tabs {
  play(() => {
    ann = joined("ann")
    for number in 1..=49 { _ = post_item(ann, "Mug {number}") }
    tab = joined("bo").open_tab("/")
    expect titles(tab).size == 48 and tab.is_visible("Our neighborhood · 49 items, soonest first")
    tab.click("Show more")
    expect titles(tab)[48] == "Mug 1" and not tab.is_visible("Show more")
  })
}

test "a new board tells each person what to do first" with test_tabs {
  play(() => {
    (admin, tab) = (signed_in("admin"), joined("ann").open_tab("/"))
    expect admin.open_tab("/").is_visible("List spots")
    expect tab.is_visible("Nothing on offer yet") and not tab.is_visible("List spots")
    _ = add_spot(admin, "Gate")
    wait(5s)
    expect tab.is_visible("Fill in my week")
  })
}
