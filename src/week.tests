import test_tabs { BrowserTab, css }
import server/scenarios { wait }
import ./account { joined, signed_in }
import ./helpers { add_habit, add_spot, march, standings, with_a_proposal }
import ./main { play }
import ./spots
import ./board

with scenarios

pub fn add_by_form(tab: BrowserTab, spot: Str, days: [Str], from: Str, until: Str) {
  tab.type("Spot", spot)
  for day in days { tab.click(day) }
  tab.type("From", from)
  tab.type("Until", until)
  tab.click("Add to my week")
}

test "a member's times are drawn on their days, in order and to scale" with test_tabs {
  play(() => {
    (admin, tab) = (signed_in("admin"), joined("ann").open_tab("/week"))
    expect tab.is_visible("No spots yet")
    for name in ["Library", "Gate"] { _ = add_spot(admin, name) }
    tab.reload()
    add_by_form(tab, "Library", ["Mondays"], "11:15", "12:45")
    add_by_form(tab, "Gate", ["Mondays", "Sundays"], "08:15", "09:00")

    expect tab.texts(css("[aria-label=Monday] .visit"))
      == ["Gate 8:15–9:00 AM", "Library 11:15 AM–12:45 PM"]
    expect tab.count(css(".visit")) == 3

    expect tab.texts(css(".ticks span")) == ["6 AM", "9 AM", "12 PM", "3 PM", "6 PM"]

    // The line spans 900 minutes from six o'clock, and this is 45 of them from the 135th.
    style = tab.attribute(css("[aria-label=Sunday] .stop"), "style") else ""
    expect style.contains("left: 15%") and style.contains("width: 5%")

    // An early time and a late one stretch the line to the whole day.
    add_by_form(tab, "Gate", ["Fridays"], "01:30", "03:00")
    add_by_form(tab, "Gate", ["Saturdays"], "23:00", "23:59")
    early = tab.attribute(css("[aria-label=Friday] .stop"), "style") else ""
    expect early.contains("left: 6.25%") and early.contains("width: 6.25%")
  })
}

test "each mistake in a week is explained" with test_tabs {
  play(() => {
    (admin, ann) = (signed_in("admin"), joined("ann"))
    add_habit(ann, add_spot(admin, "Gate"), [2], "08:00", "09:00")
    _ = add_spot(admin, "Library")
    tab = ann.open_tab("/week")

    add_by_form(tab, "Library", [], "08:30", "10:00")
    expect tab.is_visible("Choose at least one day.")
    add_by_form(tab, "Library", ["Mondays", "Tuesdays"], "08:30", each("08:39", "07:00"))
    expect tab.has_text(css("form"), "A handover takes ten minutes")
    add_by_form(tab, "Library", [], "08:30", "10:00")
    expect tab.is_visible("On Tuesdays you're already at Gate then.")
    expect tab.texts(css(".visit")) == ["Gate 8:00–9:00 AM"]
  })
}

test "a time is shortened and then removed, but not from a page that's behind" with test_tabs {
  play(() => {
    ann = joined("ann")
    add_habit(ann, add_spot(signed_in("admin"), "Gate"), [2], "08:00", "09:00")
    as_it_was = copy ann.send(Server.week.mine()).visits[0]
    tab = ann.open_tab("/week")
    tab.click(css(".visit"))
    tab.type(css("dialog [name=to]"), "08:30")
    tab.click("Save")
    expect tab.texts(css("[aria-label=Tuesday] .visit")) == ["Gate 8:00–8:30 AM"]
    expect ann.send(Server.week.remove(Seen.of(as_it_was))) fails e
      and e.message.contains("since you saw it")

    tab.click(css(".visit"))
    tab.click("Remove")
    expect tab.count(css(".visit")) == 0
  })
}

test "a week can't have an unknown or closed spot, or more than 70 times" {
  play(() => {
    (admin, ann) = (signed_in("admin"), joined("ann"))
    gate = add_spot(admin, "Gate")
    for hour in 10..20 {
      add_habit(ann, gate, [1, 2, 3, 4, 5, 6, 7], "{hour}:00", "{hour}:30")
    }

    expect add_habit(ann, gate, [1], "08:00", "09:00") fails e and e.message.contains("up to 70")
    expect add_habit(ann, "moon", [1], "08:00", "09:00") fails e and e.kind is :not_found
    admin.send(Server.spots.set_open(gate, false))
    expect add_habit(ann, gate, [1], "10:00", "10:40") fails e and e.message.contains("closed")
  })
}

test "a member can list 20 times away, not counting one that's repeated or has passed" {
  play(() => {
    cy = joined("Cy")
    for day in 2..=21 { cy.send(Server.week.add_absence(march(day), march(day))) }
    one_more = Server.week.add_absence(march(22), march(22))
    expect cy.send(one_more) fails e
      and e.message == "You can list up to 20 times away. Remove one first."
    cy.send(Server.week.add_absence(march(5), march(5)))
    expect cy.send(Server.week.mine()).absences.size == 20

    wait(48h)
    cy.send(one_more)
    expect cy.send(Server.week.mine()).absences.map(it => Int(it.first.day))
      == List.filled_by(20, i => i + 3)
  })
}

fn go_away(tab: BrowserTab, first: Str, last: Str) {
  tab.type("First day", first)
  tab.type("Last day", last)
  tab.click("I'll be away")
}

test "nothing is suggested or confirmed for a day when either person is away" with test_tabs {
  play(() => {
    village = with_a_proposal()
    tab = (if each(true, false) { village.ann } else { village.bo }).open_tab("/week")
    go_away(tab, "2027-03-04", "2027-03-02")
    expect tab.is_visible("The last day can't be before the first.")
    go_away(tab, "2027-02-01", "2027-02-28")
    expect tab.is_visible("Those days have already passed.")

    go_away(tab, "2027-03-02", "2027-03-04")
    expect village.bo.send(Server.board.overlaps(village.kite))
        .map(overlap => Int(overlap.whole.date.day))
      == [9, 11]
    expect standings(village.ann) == [:lapsed]
    tab.click("Remove Mar 2, 2027 to Mar 4, 2027")
    expect standings(village.ann) == [:to_answer]
  })
}

test "My week says that a seller can see which of a buyer's times match theirs" with test_tabs {
  play(() => {
    tab = with_a_proposal().bo.open_tab("/week")
    expect tab.has_text(css("hgroup"), "When you're buying, so can the seller")
  })
}
