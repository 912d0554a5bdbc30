// What the two people see of a suggestion, and how they answer it.
import test_tabs { BrowserTab, css }
import server/scenarios { TestClient, checkpoint, kill, start, wait }
import ../share/schedule { Absence }
import ./agenda { tickets }
import ./chat
import ./helpers {
  Village, first_entry, first_move, first_plan, in_march, march, standings, suggest_time,
  with_bo_confirmed_and_cy_on_hold, with_a_proposal, with_two_proposals,
}
import ./items
import ./main { play }
import ./moving
import ./town { change_settings }
import ./week

with scenarios, test_tabs

fn both_times(tab: BrowserTab) -> Text { tab.texts(css(".suggestion :is(dt, dd)")).join(": ") }

fn number(member: TestClient) -> Text { member.open_tab("/").texts(css("nav .count")).join("") }

const tuesday = "Tomorrow, Mar 2 8:30–8:40 AM at Gate"
const thursday = "Thursday, Mar 4 8:30–8:40 AM at Gate"

test "Ann suggests Thursday, it's upcoming on Tuesday until Bo accepts, and Cy stays on hold" {
  play(() => {
    village = with_bo_confirmed_and_cy_on_hold()
    village.bo.send(Server.chat.send(first_plan(village.bo).value.id, "Does it fly?"))
    (ann, bo) = (village.ann.open_tab("/handovers"), village.bo.open_tab("/handovers"))
    wait(1m)
    since = checkpoint()
    suggest_time(village.ann, in_march(village.gate, 4, "08:30"))
    wait(1m)

    expect both_times(ann) == "Present time: {tuesday}: Suggested by you: {thursday}"
    expect both_times(bo) == "Present time: {tuesday}: Suggested by Ann: {thursday}"
    expect tickets(ann, "Upcoming")
      == "Tomorrow, Mar 2, 8:30–8:40 AM, Kite, To Bo · $3, Confirmed, Gate"
    expect tickets(bo, "Upcoming")
      == "Tomorrow, Mar 2, 8:30–8:40 AM, Kite, From Ann · $3, Confirmed, Gate"
    expect tickets(bo, "Needs your answer") == "Kite, From Ann · $3, Another time?"
    expect number(village.bo) == "1" and number(village.ann) == ""
    expect ann.texts(css(".suggestion button")) == ["Take back suggestion"]
    expect both_times(village.bo.open_tab("/items/{village.kite}")) == both_times(bo)
    expect standings(village.cy) == [:on_hold]

    bo.set_network(each(:ok, :lost_reply(1)))
    bo.click("Accept new time")
    wait(1m)
    expect tickets(ann, "Upcoming")
      == "Thursday, Mar 4, 8:30–8:40 AM, Kite, To Bo · $3, Confirmed, Gate"
    expect tickets(bo, "Upcoming")
      == "Thursday, Mar 4, 8:30–8:40 AM, Kite, From Ann · $3, Confirmed, Gate"
    for tab in [ann, bo] {
      expect tab.texts(css("[aria-label=Messages] p")) == ["Does it fly?"] and both_times(tab) == ""
    }

    expect number(village.bo) == "" and standings(village.cy) == [:on_hold]
    expect since.outgoing_calls("MAIL").size == 2
    expect since.outgoing_calls("MAIL Bo@example.com")[0].header("subject")
      == "Can you make another time?"
    expect since.outgoing_calls("MAIL Ann@example.com")[0].header("subject")
      == "Your suggestion was accepted"
  })
}

test "an acceptance of a suggestion that has been replaced is refused, and Tuesday stands" {
  play(() => {
    village = with_bo_confirmed_and_cy_on_hold()
    suggest_time(village.bo, in_march(village.gate, 4, "08:30"))
    ann = village.ann.open_tab("/handovers")

    // Either her press is on its way, or the screen changes just before it.
    is_late = each(true, false)
    if is_late {
      ann.set_network(:late_request(2s))
      ann.click("Accept new time")
    }

    suggest_time(village.bo, in_march(village.gate, 9, "08:30"))
    wait(10s)
    ann.set_network(:ok)
    if not is_late { ann.click("Accept new time") }
    expect ann.has_text(css("body"), "changed")
    expect both_times(ann).ends_with("Suggested by Bo: Next Tuesday, Mar 9 8:30–8:40 AM at Gate")

    suggest_time(village.ann, in_march(village.gate, 11, "08:30"))
    village.bo.open_tab("/handovers").click("Turn down")
    wait(10s)
    expect tickets(ann, "Upcoming").starts_with("Tomorrow, Mar 2, 8:30") and both_times(ann) == ""
    expect first_entry(village.bo).suggestion is none
  })
}

test "a suggestion waits while Ann is away, and keeps its price through a change and a restart" {
  play(() => {
    Village { admin, ann, bo, gate, .. } = with_bo_confirmed_and_cy_on_hold()
    suggest_time(bo, in_march(gate, 4, "08:30"))
    ann.send(Server.week.add_absence(march(4), march(4)))
    for member in [copy ann, copy bo] {
      tab = member.open_tab("/handovers")
      expect tab.texts(css("[aria-label=Upcoming] .alert"))
        == ["The suggestion can't be accepted. That time isn't in both of your weeks."]
      expect not tab.is_visible("Accept new time") and number(member) == ""
      expect tickets(tab, "Upcoming").starts_with("Tomorrow, Mar 2, 8:30")
    }

    ann.send(Server.week.remove_absence(Absence { first: march(4), last: march(4) }))
    change_settings(admin, town => town.currency = "JPY")
    kill()
    start([])
    ann.open_tab("/handovers").click("Accept new time")
    expect tickets(ann.open_tab("/handovers"), "Upcoming")
      == "Thursday, Mar 4, 8:30–8:40 AM, Kite, To Bo · $3, Confirmed, Gate"
    expect tickets(bo.open_tab("/handovers"), "Upcoming")
      == "Thursday, Mar 4, 8:30–8:40 AM, Kite, From Ann · $3, Confirmed, Gate"
  })
}

test "a proposal doesn't count for its seller while her suggestion for it can be accepted" {
  play(() => {
    Village { admin, ann, bo, cy, gate, library, .. } = with_two_proposals()
    expect number(ann) == "2"
    suggest_time(ann, in_march(gate, 4, "08:30"))
    ann.send(Server.moving.suggest(first_plan(cy), in_march(library, 13, "11:00")))
    expect [number(ann), number(bo), number(cy)] == ["", "1", "1"]
    expect admin.open_tab("/").texts(css(".item-card h3")) == ["Kite"]
    tab = ann.open_tab("/handovers")
    expect tab.count(css("[aria-label=Waiting] button", text: "Confirm")) == 2

    cy.send(Server.week.add_absence(march(13), march(13)))
    expect number(ann) == "1" and number(cy) == ""
    tab.reload()
    tab.click(css("[aria-label=Waiting] button", text: "Take back suggestion"))
    expect number(ann) == "2" and number(bo) == ""
  })
}

test "an overdue handover counts once for each person, whoever has suggested a time" {
  play(() => {
    Village { ann, bo, gate, .. } = with_bo_confirmed_and_cy_on_hold()
    wait(24h)
    suggest_time(bo, in_march(gate, 4, "08:30"))
    expect number(ann) == "1" and number(bo) == "1"
    ann.open_tab("/handovers").click("Accept new time")
    expect number(ann) == "" and number(bo) == ""
  })
}

test "a lapsed proposal hasn't ended while its suggestion can be accepted" {
  play(() => {
    village = with_two_proposals()
    wait(48h)
    (ann, bo) = (village.ann.open_tab("/handovers"), village.bo.open_tab("/handovers"))
    expect tickets(ann, "Ended").contains("To Bo · $3, Lapsed")
    suggest_time(village.ann, in_march(village.gate, 4, "08:30"))
    wait(10s)
    expect tickets(ann, "Waiting").contains("To Bo") and tickets(ann, "Ended") == ""
    expect tickets(bo, "Needs your answer").contains("From Ann") and tickets(bo, "Ended") == ""
    expect not bo.is_visible("Nothing coming up")

    bo.click("Accept new time")
    wait(10s)
    for tab in [ann, bo] {
      expect tickets(tab, "Upcoming").starts_with("Tomorrow, Mar 4, 8:30–8:40 AM")
    }
  })
}

// ## Picking a time

test "either person picks another time from their overlaps, as a buyer does" {
  play(() => {
    Village { ann, bo, gate, kite, .. } = with_bo_confirmed_and_cy_on_hold()
    (member, other) = if each(true, false) { (ann, bo) } else { (bo, ann) }
    tab = member.open_tab(each("/handovers", "/items/{kite}"))
    tab.click("Suggest another time")
    expect tab.texts(css(".overlap")) == [
      "Tomorrow, Mar 2 8:30–8:50 AM at Gate",
      "Thursday, Mar 4 8:30–8:50 AM at Gate",
      "Next Tuesday, Mar 9 8:30–8:50 AM at Gate",
      "Next Thursday, Mar 11 8:30–8:50 AM at Gate",
    ]

    expect tab.texts(css(".proposal option")) == ["8:35 AM", "8:40 AM"]
    tab.click("Thursday, Mar 4 8:30–8:50 AM at Gate")
    tab.type("Meet at", "8:40 AM")
    tab.set_network(each(:ok, :lost_reply(1)))
    tab.click("Suggest Mar 4, 8:40–8:50 AM")
    wait(45s)
    move = copy first_move(other).value
    expect move.meeting == in_march(gate, 4, "08:40") and move.number == 1
    expect tab.count(css("dialog")) == 0
  })
}

test "for a proposal, the seller has Suggest another time, and the buyer Pick another time" {
  play(() => {
    Village { ann, bo, kite, .. } = with_a_proposal()
    if each(true, false) { wait(48h) }
    buying = bo.open_tab("/handovers")
    expect buying.is_visible("Pick another time") and not buying.is_visible("Suggest another time")

    tab = ann.open_tab("/handovers")
    tab.click("Suggest another time")
    tab.click(css(".overlap", text: "Next Thursday, Mar 11 8:30–8:50 AM at Gate"))
    tab.click("Suggest Mar 11, 8:30–8:40 AM")
    expect tab.has_text(css(".toast"), "Now it's up to Bo to answer.")
    expect tickets(tab, "Waiting").contains("To Bo") and tab.count(css("dialog")) == 0

    ann.send(Server.items.withdraw(kite))
    wait(10s)
    expect not tab.is_visible("Suggest another time")
  })
}

test "Suggest another time says when there's no other overlap, and can be left" {
  play(() => {
    Village { ann, bo, .. } = with_bo_confirmed_and_cy_on_hold()
    bo.send(Server.week.add_absence(march(1), march(14)))
    tab = ann.open_tab("/handovers")
    tab.click("Suggest another time")
    expect tab.is_visible("You have no other overlap in the next two weeks")
    tab.click("Cancel")
    expect tab.count(css("dialog")) == 0
  })
}
