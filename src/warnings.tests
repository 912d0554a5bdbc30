// What each person is told when a week, or anything else, changes under a confirmed handover.
import calls { Seen }
import test_tabs { css }
import server/scenarios { TestClient, checkpoint, wait }
import ../share/schedule { Absence, Visit }
import ./agenda { tickets }
import ./helpers {
  Village, accept_first, add_habit, call_off_first, confirm_first, first_entry, first_plan, habit,
  in_march, march, propose_for, set_up_village, standings, suggest_time,
  with_bo_confirmed_and_cy_on_hold, with_only_bo_confirmed,
}
import ./items
import ./main { play }
import ./people { id_of, invited }
import ./spots
import ./week

with scenarios, test_tabs

const my_week = "This is no longer in your week. If you won't be there, move it or call it off."
const their_week = "This is no longer in their week. Ask whether they'll still be there."

fn warnings(member: TestClient) -> List<Text> {
  expect standings(member) == [:upcoming]
  member.open_tab("/handovers").texts(css("[aria-label=Upcoming] .alert"))
}

fn is_warned_on_week(member: TestClient) -> Bool {
  notice =
    "An upcoming handover no longer fits your week. If you won't be there, move it or call it off"
  member.open_tab("/week").has_text(css("main"), notice)
}

fn tuesday(member: TestClient) -> Seen<Visit> {
  Seen.of(member.send(Server.week.mine()).visits.first_where(it => it.weekday == 2) else never)
}

fn go_away(member: TestClient) { member.send(Server.week.add_absence(march(2), march(2))) }

test "both are warned while one is away, and nobody is mailed" {
  play(() => {
    Village { ann, bo, .. } = with_only_bo_confirmed()
    (leaver, other) = if each(true, false) { (ann, bo) } else { (bo, ann) }
    wait(1m)
    since = checkpoint()
    go_away(leaver)
    expect warnings(leaver) == [my_week] and warnings(other) == [their_week]
    expect is_warned_on_week(leaver) and not is_warned_on_week(other)
    tab = leaver.open_tab("/week")
    tab.click(css(".alert a"))
    expect tab.address() == "/handovers"

    leaver.send(Server.week.remove_absence(Absence { first: march(2), last: march(2) }))
    expect warnings(leaver).is_empty() and warnings(other).is_empty()
    expect not is_warned_on_week(leaver)
    wait(1m)
    expect since.outgoing_calls("MAIL").is_empty()
  })
}

test "both are warned when a visit ends a minute before their handover does" {
  play(() => {
    Village { ann, bo, gate, .. } = with_only_bo_confirmed()
    ann.send(Server.week.replace(tuesday(ann), habit(gate, [2], "08:15", "08:39")))
    expect warnings(bo) == [their_week] and is_warned_on_week(ann)
    ann.send(Server.week.replace(tuesday(ann), habit(gate, [2], "08:15", "08:40")))
    expect warnings(bo).is_empty() and not is_warned_on_week(ann)
  })
}

test "the warning about their week comes last, and no other hides the one on My week" {
  play(() => {
    Village { admin, ann, bo, gate, .. } = with_only_bo_confirmed()
    bo.send(Server.week.remove(tuesday(bo)))
    expect warnings(ann) == [their_week]

    admin.send(Server.spots.set_open(gate, false))
    expect warnings(ann) == ["An organizer has closed this spot."] and is_warned_on_week(bo)
    admin.send(Server.spots.set_open(gate, true))

    go_away(ann)
    expect warnings(ann) == [my_week] and warnings(bo) == [my_week]
  })
}

test "My week says nothing of a handover that's no longer upcoming" {
  play(() => {
    Village { ann, .. } = with_only_bo_confirmed()
    go_away(ann)
    if each(true, false) { wait(24h) } else { call_off_first(ann) }
    expect not is_warned_on_week(ann)
  })
}

test "a confirmed handover stands when things change around it, with a warning" {
  play(() => {
    (village, (di, di_id)) = (set_up_village(), invited("di"))
    (ann, admin) = (village.ann, village.admin)
    add_habit(di, village.gate, [2], "08:00", "09:00")
    propose_for(di, village.kite, in_march(village.gate, 2, "08:30"))
    confirm_first(ann)
    changes = [
      (
        copy ann,
        Server.week.remove(Seen.of(ann.send(Server.week.mine()).visits[0])),
        "no longer in your week",
      ),
      (copy admin, Server.spots.set_open(village.gate, false), "closed this spot"),
      (
        copy admin,
        Server.items.take_down(village.kite, Seen.of(first_plan(ann).value.details)),
        "taken this item down",
      ),
      (copy admin, Server.people.set_disabled(di_id, true), "no longer a member"),
    ]

    for (person, change, words) in changes {
      person.send(change)
      entry = copy ann.send(Server.agenda.mine()).entries[0]
      expect entry.standing is :upcoming and (entry.notice else "").contains(words)
    }
  })
}

test "a warning goes by the present time until a move is accepted" {
  play(() => {
    Village { ann, bo, gate, .. } = with_bo_confirmed_and_cy_on_hold()
    ann.send(Server.week.add_absence(march(2), march(2)))
    suggest_time(ann, in_march(gate, 4, "08:30"))
    expect bo.open_tab("/handovers").texts(css(".alert"))
      == ["This is no longer in their week. Ask whether they'll still be there."]
    accept_first(bo)
    expect first_entry(ann).notice is none and first_entry(bo).notice is none
  })
}

test "once its buyer is disabled, a handover can be ended but not moved or brought back" {
  play(() => {
    Village { admin, ann, .. } = with_bo_confirmed_and_cy_on_hold()
    wait(1m)
    since = checkpoint()
    admin.send(Server.people.set_disabled(id_of(admin, "Bo"), true))
    tab = ann.open_tab("/handovers")
    expect tab.texts(css("[aria-label=Upcoming] .alert"))
      == ["They're no longer a member of this board."]
    expect tab.texts(css("[aria-label=Upcoming] .steps > *"))
      == ["Add to calendar", "Mark as handed over", "Call off"]

    tab.click("Call off")
    tab.click("Call it off")
    expect tab.texts(css("[aria-label='Just ended'] .alert"))
      == ["This can't be undone now. The buyer is no longer a member."]
    wait(1m)
    expect since.outgoing_calls("MAIL").is_empty()
  })
}

test "a handover whose spot is closed has a warning and no mail, and can move to another spot" {
  play(() => {
    Village { admin, ann, bo, gate, library, .. } = with_bo_confirmed_and_cy_on_hold()
    wait(1m)
    since = checkpoint()
    admin.send(Server.spots.set_open(gate, false))
    wait(1m)
    expect since.outgoing_calls("MAIL").is_empty()
    expect warnings(bo) == ["An organizer has closed this spot."]

    add_habit(bo, library, [6], "10:00", "11:00")
    tab = bo.open_tab("/handovers")
    tab.click("Suggest another time")
    expect tab.texts(css(".overlap")) == [
      "Saturday, Mar 6 10:00–11:00 AM at Library",
      "Next Saturday, Mar 13 10:00–11:00 AM at Library",
    ]

    tab.click("Suggest Mar 6, 10:00–10:10 AM")
    ann.open_tab("/handovers").click("Accept new time")
    wait(10s)
    expect tickets(tab, "Upcoming")
      == "Saturday, Mar 6, 10:00–10:10 AM, Kite, From Ann · $3, Confirmed, Library"
    expect warnings(bo).is_empty()
  })
}
