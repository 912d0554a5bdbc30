// What becomes of a time that someone has picked, when things change before they send it.
import test_tabs { BrowserTab, css }
import server/scenarios { wait }
import ./helpers {
  Village, add_habit, first_move, first_plan, in_march, march, set_up_village, standings,
  with_a_confirmed_handover,
}
import ./main { play }
import ./week

with scenarios, test_tabs

const lost = "The time that you picked is no longer available. Pick another."
const thursday = "Thursday, Mar 4 8:30–8:50 AM at Gate"

fn pick_thursday_at_8_40(tab: BrowserTab) {
  tab.click(thursday)
  tab.type("Meet at", "8:40 AM")
}

fn highlighted(tab: BrowserTab) -> List<Text> { tab.texts(css(".overlap[aria-pressed=true]")) }

fn send_buttons(tab: BrowserTab) -> List<Text> { tab.texts(css(".proposal button")) }

fn is_told_and_cannot_send(tab: BrowserTab) -> Bool {
  tab.is_visible(lost) and send_buttons(tab).is_empty()
}

test "Bo's Thursday at 8:40 is still what he proposes after Ann stays longer" {
  play(() => {
    Village { ann, bo, gate, kite, .. } = set_up_village()
    tab = bo.open_tab("/items/{kite}")
    pick_thursday_at_8_40(tab)
    add_habit(ann, gate, [4], "08:50", "09:00")
    wait(10s)
    expect highlighted(tab) == ["Thursday, Mar 4 8:30–9:00 AM at Gate"]
    tab.click("Propose Mar 4, 8:40–8:50 AM")
    expect first_plan(ann).value.meeting == in_march(gate, 4, "08:40")
  })
}

test "and it's still what he suggests" {
  play(() => {
    Village { ann, bo, gate, .. } = with_a_confirmed_handover()
    tab = bo.open_tab("/handovers")
    tab.click("Suggest another time")
    pick_thursday_at_8_40(tab)
    add_habit(ann, gate, [4], "08:50", "09:00")
    wait(10s)
    tab.click("Suggest Mar 4, 8:40–8:50 AM")
    expect first_move(ann).value.meeting == in_march(gate, 4, "08:40")
  })
}

test "when Ann is away on the day that Bo picked, he's told, and sends nothing until he picks again" {
  play(() => {
    Village { ann, bo, gate, kite, .. } = set_up_village()
    tab = bo.open_tab("/items/{kite}")
    pick_thursday_at_8_40(tab)
    ann.send(Server.week.add_absence(march(4), march(4)))
    wait(10s)
    expect is_told_and_cannot_send(tab) and highlighted(tab).is_empty()
    expect standings(ann).is_empty()

    tab.click("Next Tuesday, Mar 9 8:30–8:50 AM at Gate")
    expect not tab.is_visible(lost)
    tab.click("Propose Mar 9, 8:30–8:40 AM")
    expect first_plan(ann).value.meeting == in_march(gate, 9, "08:30")
  })
}

test "when the time that Bo picked goes by, he's told, and can pick a later one" {
  play(() => {
    Village { ann, bo, gate, kite, .. } = set_up_village()
    wait(23h + 25m)
    tab = bo.open_tab("/items/{kite}")
    tab.type("Meet at", "8:30 AM")
    wait(7m)
    expect is_told_and_cannot_send(tab)
    tab.press_in("Meet at", "enter")
    expect standings(ann).is_empty()

    tab.type("Meet at", "8:40 AM")
    tab.click("Propose Mar 2, 8:40–8:50 AM")
    expect first_plan(ann).value.meeting == in_march(gate, 2, "08:40")
  })
}
