// How the screens are laid out on a phone. These tests run in Chromium.
import test_tabs { BrowserTab, css }
import server/scenarios { wait }
import ./account { signed_in }
import ./main { play }

with scenarios, test_tabs

fn expect_toast_clear_of_navigation(tab: BrowserTab) {
  expect not tab.bounding_box(css(".toast")).overlaps(tab.bounding_box(css("[aria-label=Main]")))
}

fn expect_hours_apart(tab: BrowserTab) {
  labels = tab.bounding_boxes(css(".ticks span"))
  expect labels.size >= 3
  for i in 1..labels.size {
    expect labels[i].x - (labels[i - 1].x + labels[i - 1].width) >= 10.0
  }
}

fn tab_with_a_toast() -> BrowserTab {
  tab = signed_in("admin").open_tab("/account")
  tab.resize(390, 800)
  tab.click("Save name")
  wait(1s)
  tab
}

test "a toast doesn't cover the bottom navigation" {
  play(() => expect_toast_clear_of_navigation(tab_with_a_toast()))
}

test "the hours on My week have room between them" {
  play(() => {
    tab = signed_in("admin").open_tab("/week")
    tab.resize(390, 800)
    expect_hours_apart(tab)
  })
}
