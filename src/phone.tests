// How the screens are laid out on a phone. These tests run in Chromium.
import test_tabs { BrowserTab, css }
import server/scenarios { wait }
import ./account { signed_in }
import ./helpers { Village, add_habit, add_spot, in_march, suggest_time, with_a_confirmed_handover }
import ./main { play }
import ./naming { rename }

with scenarios, test_tabs

fn expect_toast_clear_of_navigation(tab: BrowserTab) {
  expect not tab.bounding_box(css(".toast")).overlaps(tab.bounding_box(css("[aria-label=Main]")))
}

fn expect_hours_apart(tab: BrowserTab) {
  labels = tab.bounding_boxes(css(".ticks span"))
  expect labels.size >= 3
  for i in 1..labels.size {
    expect labels[i].x - (labels[i - 1].x + labels[i - 1].width) >= 10.0
  }
}

fn tab_with_a_toast() -> BrowserTab {
  tab = signed_in("admin").open_tab("/account")
  tab.resize(390, 800)
  tab.click("Save name")
  wait(1s)
  tab
}

test "a toast doesn't cover the bottom navigation" {
  play(() => expect_toast_clear_of_navigation(tab_with_a_toast()))
}

test "the hours on My week have room between them" {
  play(() => {
    tab = signed_in("admin").open_tab("/week")
    tab.resize(390, 800)
    expect_hours_apart(tab)
  })
}

// These include both sides of where the navigation moves, and of where a second column begins.
const widths = [320, 360, 430, 600, 660, 768, 769, 991, 992, 1280]

test "a toast is clear of the navigation at every width" {
  play(() => {
    tab = tab_with_a_toast()
    for width in widths {
      tab.resize(width, 800)
      expect_toast_clear_of_navigation(tab)
    }
  })
}

test "the hours are apart and within the chart at every width, however long the day" {
  set_time_limit(2m)
  play(() => {
    admin = signed_in("admin")
    (gate, tab) = (add_spot(admin, "Gate"), admin.open_tab("/week"))
    for (from, to) in [
      ("06:00", "21:00"), ("03:00", "21:00"), ("03:00", "23:59"), ("00:00", "23:59"),
    ] {
      add_habit(admin, gate, [1], from, to)
      tab.reload()
      for width in widths {
        tab.resize(width, 800)
        expect_hours_apart(tab)
        expect not tab.overflows_horizontally(css(".ticks"))
      }
    }
  })
}

test "the present time and the suggested one are apart and on the screen, however long the names" {
  set_time_limit(2m)
  play(() => {
    Village { admin, ann, bo, .. } = with_a_confirmed_handover()
    spot_id = add_spot(admin, "W".repeat(40))
    for member in [copy ann, copy bo] { add_habit(member, spot_id, [3], "11:55", "13:00") }
    rename(ann, "W".repeat(100))
    suggest_time(ann, in_march(spot_id, 10, "11:55"))
    tab = (if each(true, false) { ann } else { bo }).open_tab("/handovers")
    for width in widths {
      tab.resize(width, 800)
      [present, suggested] = tab.bounding_boxes(css(".suggestion dl > div")) else never
      expect not present.overlaps(suggested) and suggested.x + suggested.width <= F64(width)
      expect not tab.overflows_horizontally(css(".suggestion"))
    }
  })
}
