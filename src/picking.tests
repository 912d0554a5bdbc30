// What becomes of a time that someone has picked, when things change before they send it.
import calls { Seen }
import random { Rng }
import test_tabs { BrowserTab, css }
import server/scenarios { TestClient, wait }
import ../share/schedule { Absence, Visit }
import ./helpers {
  Village, accept_first, add_habit, agree_on, call_off_first, confirm_first, first_entry,
  first_move, first_plan, habit, in_march, march, set_up_village, standings, suggest_time,
  undo_first, with_bo_confirmed_and_cy_on_hold, with_a_proposal,
}
import ./spots
import ./main { play }
import ./week
import ./town { change_settings }

with scenarios, test_tabs

const thursday = "Thursday, Mar 4 8:30–8:50 AM at Gate"

fn pick_thursday_at_8_40(tab: BrowserTab) {
  tab.click(thursday)
  tab.type("Meet at", "8:40 AM")
}

fn highlighted(tab: BrowserTab) -> List<Text> { tab.texts(css(".overlap[aria-pressed=true]")) }

fn send_buttons(tab: BrowserTab) -> List<Text> { tab.texts(css(".proposal button")) }

fn is_told(tab: BrowserTab) -> Bool {
  tab.has_text(css("body"), "The time that you picked is no longer available.")
}

fn is_told_and_cannot_send(tab: BrowserTab) -> Bool {
  is_told(tab) and send_buttons(tab).is_empty()
}

test "Bo's Thursday at 8:40 is still what he proposes after Ann stays longer" {
  play(() => {
    Village { ann, bo, gate, kite, .. } = set_up_village()
    tab = bo.open_tab("/items/{kite}")
    pick_thursday_at_8_40(tab)
    add_habit(ann, gate, [4], "08:50", "09:00")
    wait(10s)
    expect highlighted(tab) == ["Thursday, Mar 4 8:30–9:00 AM at Gate"]
    tab.click("Propose Mar 4, 8:40–8:50 AM")
    expect first_plan(ann).value.meeting == in_march(gate, 4, "08:40")
  })
}

test "Bo's Thursday at 8:40 is still what he suggests after Ann stays longer" {
  play(() => {
    Village { ann, bo, gate, .. } = with_bo_confirmed_and_cy_on_hold()
    tab = bo.open_tab("/handovers")
    tab.click("Suggest another time")
    pick_thursday_at_8_40(tab)
    add_habit(ann, gate, [4], "08:50", "09:00")
    wait(10s)
    tab.click("Suggest Mar 4, 8:40–8:50 AM")
    expect first_move(ann).value.meeting == in_march(gate, 4, "08:40")
  })
}

test "when Ann is away on the day that Bo picked, he's told, and sends nothing until he picks again" {
  play(() => {
    Village { ann, bo, gate, kite, .. } = set_up_village()
    tab = bo.open_tab("/items/{kite}")
    pick_thursday_at_8_40(tab)
    ann.send(Server.week.add_absence(march(4), march(4)))
    wait(10s)
    expect is_told_and_cannot_send(tab) and highlighted(tab).is_empty()
    expect standings(ann).is_empty()

    tab.click("Next Tuesday, Mar 9 8:30–8:50 AM at Gate")
    expect not is_told(tab)
    tab.click("Propose Mar 9, 8:30–8:40 AM")
    expect first_plan(ann).value.meeting == in_march(gate, 9, "08:30")
  })
}

test "when the time that Bo picked goes by, he's told, and can pick a later one" {
  play(() => {
    Village { ann, bo, gate, kite, .. } = set_up_village()

    // At 7:55 the menu already shows 8:30, and at 8:25 it shows 8:40.
    early = each(22h + 55m, 23h + 25m)
    wait(early)
    tab = bo.open_tab("/items/{kite}")
    tab.type("Meet at", "8:30 AM")
    wait(23h + 32m - early)
    expect is_told_and_cannot_send(tab)
    tab.fire_event(css(".proposal"), "submit")
    expect standings(ann).is_empty()

    tab.type("Meet at", "8:40 AM")
    tab.click("Propose Mar 2, 8:40–8:50 AM")
    expect first_plan(ann).value.meeting == in_march(gate, 2, "08:40")
  })
}

test "an overlap that Bo picked isn't swapped for another on that day, or for an earlier part" {
  play(() => {
    Village { ann, bo, gate, kite, .. } = set_up_village()
    for member in [copy ann, copy bo] { add_habit(member, gate, [4], "15:00", "15:30") }
    tab = bo.open_tab("/items/{kite}")
    tab.click("Thursday, Mar 4 3:00–3:30 PM at Gate")
    for member in [copy ann, copy bo] { add_habit(member, gate, [1, 3, 4], "14:00", "15:00") }
    wait(10s)

    // It's now the fifth, and is still shown.
    expect highlighted(tab) == ["Thursday, Mar 4 2:00–3:30 PM at Gate"]
    expect send_buttons(tab) == ["Propose Mar 4, 3:00–3:10 PM"]

    bo.send(Server.week.remove(Seen.of(Visit { spot_id: gate, weekday: 4, from: 840, to: 930 })))
    wait(10s)
    expect is_told_and_cannot_send(tab) and tab.is_visible(thursday)
  })
}

test "a press picks the time on the button, so the next press doesn't send another" {
  play(() => {
    Village { ann, bo, kite, .. } = set_up_village()
    tab = bo.open_tab("/items/{kite}")
    tab.set_network(:late_request(2s))
    tab.click("Propose Mar 2, 8:30–8:40 AM")
    ann.send(Server.week.add_absence(march(2), march(2)))
    wait(1m)
    expect is_told_and_cannot_send(tab) and standings(ann).is_empty()
  })
}

test "a pick outlasts a handover that's confirmed and then called off" {
  play(() => {
    Village { ann, bo, kite, .. } = with_a_proposal()
    tab = bo.open_tab("/items/{kite}")
    pick_thursday_at_8_40(tab)
    confirm_first(ann)
    wait(10s)
    expect not is_told(tab) and send_buttons(tab).is_empty()
    call_off_first(ann)
    wait(10s)
    expect send_buttons(tab) == ["Propose Mar 4, 8:40–8:50 AM"]
  })
}

test "a picked time can't be suggested once the handover has moved to it, or has ended" {
  play(() => {
    Village { ann, bo, gate, .. } = with_bo_confirmed_and_cy_on_hold()
    suggest_time(bo, in_march(gate, 4, "08:40"))
    tab = bo.open_tab("/handovers")
    tab.click("Suggest another time")
    pick_thursday_at_8_40(tab)
    if each(true, false) { accept_first(ann) } else { call_off_first(ann) }
    wait(10s)
    expect is_told_and_cannot_send(tab)
  })
}

test "Suggest another time closes for good if nothing was picked and nothing can be suggested" {
  play(() => {
    Village { ann, bo, .. } = with_bo_confirmed_and_cy_on_hold()
    tab = bo.open_tab("/handovers")
    tab.click("Suggest another time")
    for is_undone in [false, true] {
      if is_undone { undo_first(ann) } else { call_off_first(ann) }
      wait(10s)
      expect tab.count(css("dialog")) == 0
    }
  })
}

// New York's clocks go from 2:00 to 3:00 on March 14.
test "a change of zone loses a picked time only if it no longer has ten real minutes" {
  play(() => {
    Village { admin, ann, gate, kite, .. } = set_up_village()
    for member in [copy ann, copy admin] { add_habit(member, gate, [7], "01:00", "04:00") }
    tab = admin.open_tab("/items/{kite}")
    tab.click("Next Sunday, Mar 14 1:00–4:00 AM at Gate")
    (start, is_kept) = each(("1:50", true), ("1:55", false), ("2:30", false), ("3:00", true))
    tab.type("Meet at", "{start} AM")
    before = send_buttons(tab)
    change_settings(admin, town => town.zone = "America/New_York")
    wait(10s)
    expect if is_kept { send_buttons(tab) == before } else { is_told_and_cannot_send(tab) }
  })
}

test "a reload doesn't put a picked time on another day" {
  play(() => {
    Village { bo, kite, .. } = set_up_village()
    tab = bo.open_tab("/items/{kite}")
    pick_thursday_at_8_40(tab)
    wait(10s)
    tab.reload()
    expect send_buttons(tab) == ["Propose Mar 2, 8:30–8:40 AM"]
  })
}

// ## Any pick, and any changes after it

// What bears on Thursday, March 4. Times are in minutes past eight, and Bo is there from 30 to 60.
data Morning {
  arrives: Int = 15,  // These two are Ann's.
  leaves: Int = 50,
  is_away: Bool = false,
  is_closed: Bool = false,
  is_promised: Bool = false,  // to Cy
  has_lapsed: Bool = false,   // Bo is away on Tuesday, which moves his proposal to another list.
}

// How many of these minutes the two could meet in.
fn Morning.shared(self, from: Int, to: Int) -> Int {
  if @is_away or @is_closed or @is_promised { return 0 }
  List
    .filled_by(to - from, i => from + i)
    .count(minute => 30 <= minute < 60 and @arrives <= minute < @leaves)
}

fn clock_face(minute: Int) -> Text {
  "{(8 + minute / 60).zero_pad(2)}:{(minute % 60).zero_pad(2)}"
}

fn Morning.set_visit(edit self, village: Village, arrives: Int, leaves: Int) {
  (@arrives, @leaves) = (arrives, leaves)
  visits = village.ann.send(Server.week.mine()).visits
  was = Seen.of(visits.first_where(visit => visit.weekday == 4) else never)
  village.ann.send(
    Server.week.replace(was, habit(village.gate, [4], clock_face(arrives), clock_face(leaves)))
  )
}

fn set_away(member: TestClient, day: Int, is_away: Bool) {
  if is_away {
    member.send(Server.week.add_absence(march(day), march(day)))
  } else {
    member.send(Server.week.remove_absence(Absence { first: march(day), last: march(day) }))
  }
}

fn Morning.change(edit self, village: Village, edit rng: Rng) {
  Village { admin, ann, bo, cy, gate, library, kite } = village
  match rng.below(12) {
    0 => {
      @is_away = not @is_away
      set_away(ann, 4, @is_away)
    }
    1 => {
      @is_closed = not @is_closed
      admin.send(Server.spots.set_open(gate, not @is_closed))
    }
    2 => {
      @is_promised = not @is_promised
      saturday = in_march(library, 6, "11:00")
      if @is_promised { agree_on(ann, cy, kite, saturday) } else { call_off_first(cy) }
    }
    3 | 4 => {
      @has_lapsed = not @has_lapsed
      set_away(bo, 2, @has_lapsed)
    }
    _ if @is_closed => {}  // A visit to a closed spot can't be changed.
    else => @set_visit(village, 24 + rng.below(18), 51 + rng.below(12))
  }
}

test "a pick stays for just as long as it's possible, and nothing is sent in its place" (
  seed: u64,
) {
  set_time_limit(5m)
  play(() => {
    var rng = random.new(seed), morning = Morning {}
    village = with_a_proposal()
    morning.set_visit(village, 28 + rng.below(12), 50 + rng.below(12))
    (is_suggesting, picks_a_time) = (rng.below(2) == 0, rng.below(3) != 0)
    tab = (if is_suggesting { village.ann } else { village.bo }).open_tab(
      if is_suggesting { "/handovers" } else { "/items/{village.kite}" }
    )
    if is_suggesting { tab.click("Suggest another time") }
    tab.click(tab.texts(css(".overlap"))[1])
    var from = max(morning.arrives, 30), to = min(morning.leaves, 60)
    if picks_a_time {
      from = [from, to - 10, min(from.ceil_div(5) * 5, to - 10)][rng.below(3)]
      to = from + 10
      tab.type("Meet at", "8:{from} AM")
    }

    var is_lost = false
    for _ in 0..4 {
      morning.change(village, edit rng)
      wait(10s)
      is_lost = is_lost or morning.shared(from, to) < 10
      expect is_told(tab) == is_lost and send_buttons(tab).is_empty() == is_lost
    }

    if is_lost { return }
    tab.click(css(".proposal button"))
    entry = first_entry(village.bo)
    sent = if is_suggesting {
      entry.suggestion?.move.meeting else never
    } else {
      entry.plan.meeting
    }

    expect (sent.date, sent.spot_id) == (march(4), village.gate)
    if picks_a_time { expect sent == in_march(village.gate, 4, clock_face(from)) }
  })
}
