// How the screens are laid out on a phone. These tests run in Chromium.
import calls { Seen }
import test_tabs { BrowserTab, css }
import server/scenarios { wait }
import ./account { signed_in }
import ./agenda
import ./arranging
import ./helpers {
  Village, add_habit, add_spot, agree_on, in_march, post_item, propose_for, standings, suggest_time,
  with_bo_confirmed_and_cy_on_hold, with_a_question,
}
import ./main { play }
import ./naming { rename }

with scenarios, test_tabs

fn expect_toast_clear_of_navigation(tab: BrowserTab) {
  expect not tab.bounding_box(css(".toast")).overlaps(tab.bounding_box(css("[aria-label=Main]")))
}

fn expect_hours_apart(tab: BrowserTab) {
  labels = tab.bounding_boxes(css(".ticks span"))
  expect labels.size >= 3
  for i in 1..labels.size {
    expect labels[i].x - (labels[i - 1].x + labels[i - 1].width) >= 10.0
  }
}

fn tab_with_a_toast() -> BrowserTab {
  tab = signed_in("admin").open_tab("/account")
  tab.resize(390, 800)
  tab.click("Save name")
  wait(1s)
  tab
}

test "a toast doesn't cover the bottom navigation" {
  play(() => expect_toast_clear_of_navigation(tab_with_a_toast()))
}

test "the hours on My week have room between them" {
  play(() => {
    tab = signed_in("admin").open_tab("/week")
    tab.resize(390, 800)
    expect_hours_apart(tab)
  })
}

// These include both sides of where the navigation moves, and of where a second column begins.
const widths = [320, 360, 430, 600, 660, 768, 769, 991, 992, 1280]

test "a toast is clear of the navigation at every width" {
  play(() => {
    tab = tab_with_a_toast()
    for width in widths {
      tab.resize(width, 800)
      expect_toast_clear_of_navigation(tab)
    }
  })
}

test "the hours are apart and within the chart at every width, however long the day" {
  set_time_limit(2m)
  play(() => {
    admin = signed_in("admin")
    (gate, tab) = (add_spot(admin, "Gate"), admin.open_tab("/week"))
    for (from, to) in [
      ("06:00", "21:00"), ("03:00", "21:00"), ("03:00", "23:59"), ("00:00", "23:59"),
    ] {
      add_habit(admin, gate, [1], from, to)
      tab.reload()
      for width in widths {
        tab.resize(width, 800)
        expect_hours_apart(tab)
        expect not tab.overflows_horizontally(css(".ticks"))
      }
    }
  })
}

test "the present time and the suggested one are apart and on the screen, however long the names" {
  set_time_limit(2m)
  play(() => {
    Village { admin, ann, bo, .. } = with_bo_confirmed_and_cy_on_hold()
    spot_id = add_spot(admin, "W".repeat(40))
    for member in [copy ann, copy bo] { add_habit(member, spot_id, [3], "11:55", "13:00") }
    rename(ann, "W".repeat(100))
    suggest_time(ann, in_march(spot_id, 10, "11:55"))
    tab = (if each(true, false) { ann } else { bo }).open_tab("/handovers")
    for width in widths {
      tab.resize(width, 800)
      [present, suggested] = tab.bounding_boxes(css(".suggestion dl > div")) else never
      expect not present.overlaps(suggested) and suggested.x + suggested.width <= F64(width)
      expect not tab.overflows_horizontally(css(".suggestion"))
    }
  })
}

fn expect_undo_in_sight(tab: BrowserTab) {
  (undo, header) = (tab.bounding_box("Undo"), tab.bounding_box(css(".brand")))
  expect undo.y >= max(0.0, header.y + header.height)
  expect undo.y + undo.height <= tab.bounding_box(css("[aria-label=Main]")).y
}

test "Undo is in sight straight after a decline, though six later handovers have ended" {
  set_time_limit(2m)
  play(() => {
    Village { ann, bo, gate, .. } = with_a_question()
    for number in 1..=6 {
      propose_for(bo, post_item(ann, "Mug"), in_march(gate, 4, "08:3{number}"))
    }

    for entry in ann.send(Server.agenda.mine()).entries[1..] {
      ann.send(Server.arranging.decline(Seen.of(entry.plan)))
    }

    wait(10m)
    tab = ann.open_tab("/handovers")
    tab.resize(390, 800)
    tab.click("Decline")
    expect_undo_in_sight(tab)
    expect tab.is_visible("Show older ones")
    tab.click("Undo")
    expect standings(ann)[0] is :to_answer
  })
}

test "Undo is in sight straight after calling off from far down the page" {
  set_time_limit(2m)
  play(() => {
    Village { ann, bo, gate, .. } = with_a_question()
    for number in 1..=4 {
      propose_for(bo, post_item(ann, "Mug"), in_march(gate, 4, "08:3{number}"))
    }

    agree_on(ann, bo, post_item(ann, "Boots"), in_march(gate, 9, "08:30"))
    tab = ann.open_tab("/handovers")
    (width, height) = each((320, 568), (390, 800))
    tab.resize(width, height)
    tab.click("Call off")
    tab.click("Call it off")
    wait(1s)
    expect_undo_in_sight(tab)
    expect not tab.overflows_horizontally(css(".undo"))
  })
}

test "a second tap on Undo doesn't land on Confirm or Decline" {
  set_time_limit(2m)
  play(() => {
    Village { ann, kite, .. } = with_a_question()
    tab = ann.open_tab(each("/handovers", "/items/{kite}"))
    for width in [320, 390, 768] {
      tab.resize(width, 1400)
      buttons = [tab.bounding_box("Confirm"), tab.bounding_box("Decline")]
      tab.click("Decline")
      expect not buttons.any(button => button.overlaps(tab.bounding_box("Undo")))
      tab.click("Undo")
    }
  })
}
