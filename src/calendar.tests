// The calendar files that someone gets for one handover, as it changes.
import calls { Edit }
import test_tabs { BrowserTab }
import server/scenarios { kill, start }
import ../share/spot_details { SpotDetails }
import ./moving
import ./spots
import ./account { signed_in }
import ./helpers {
  Village, accept_first, agree_on, call_off_first, confirm_first, first_move, first_plan, in_march,
  suggest_time, undo_first, with_a_proposal, with_bo_confirmed_and_cy_on_hold,
}
import ./main { play }
import ./town { change_settings }
import ./upgrade { misnamed_board, play_upgraded }

with scenarios, test_tabs

// `text` is all of the file but its DTSTAMP, which says when it was made.
data Event { id: Text, version: Int, start: Text, text: Text }

fn add_to_calendar(tab: BrowserTab) -> Event {
  tab.reload()
  tab.click("Add to calendar")
  text = (tab.downloads().last() else never).text()
  Event {
    id: field(text, "UID"),
    version: field(text, "SEQUENCE").to_int() else never,
    start: field(text, "DTSTART"),
    text: text.replace("DTSTAMP:{field(text, "DTSTAMP")}\r\n", ""),
  }
}

fn field(text: Str, name: Str) -> Text {
  values = text.lines().filter_map(line => line.trim().strip_prefix("{name}:").map(it => Text(it)))
  expect values.size == 1
  values[0]
}

test "a confirmed handover goes in a calendar at its real time" {
  play(() => {
    Village { admin, ann, bo, .. } = with_a_proposal()
    change_settings(admin, town => town.zone = "America/New_York")
    confirm_first(ann)
    file = add_to_calendar(bo.open_tab("/handovers"))
    expect file.text.contains(
      "DTSTART:20270302T133000Z\r\nDTEND:20270302T134000Z\r\nSUMMARY:Collect Kite from Ann\r\nLOCATION:Gate\r\n"
    )
  })
}

test "after each move, the calendar file is a later version of the same event" {
  play(() => {
    Village { ann, bo, gate, .. } = with_bo_confirmed_and_cy_on_hold()
    (tab, id) = (bo.open_tab("/handovers"), copy first_plan(bo).value.id)
    suggest_time(ann, in_march(gate, 4, "08:30"))
    var files: List<Event> = [add_to_calendar(tab)]
    accept_first(bo)
    files.push(add_to_calendar(tab))
    suggest_time(bo, in_march(gate, 2, "08:30"))
    accept_first(ann)
    files.push(add_to_calendar(tab))

    expect files.all(file => file.id == id) and files.map(file => file.version) == [1, 2, 3]
    expect files.map(file => copy file.start)
      == ["20270302T083000Z", "20270304T083000Z", "20270302T083000Z"]
  })
}

test "a handover that's agreed afresh, or whose zone changes, is a later version of its event" {
  play(() => {
    Village { admin, ann, bo, gate, kite, .. } = with_bo_confirmed_and_cy_on_hold()
    tab = bo.open_tab("/handovers")
    var files: List<Event> = [add_to_calendar(tab)]
    call_off_first(bo)
    agree_on(ann, bo, kite, in_march(gate, 4, "08:30"))
    files.push(add_to_calendar(tab))
    change_settings(admin, town => town.zone = "America/New_York")
    files.push(add_to_calendar(tab))
    kill()
    start([])
    change_settings(admin, town => town.zone = "UTC")
    files.push(add_to_calendar(tab))

    expect files.map(file => copy file.start)
      == ["20270302T083000Z", "20270304T083000Z", "20270304T133000Z", "20270304T083000Z"]
    for i in 1..files.size {
      expect files[i].id == files[0].id and files[i].version > files[i - 1].version
    }
  })
}

test "renaming a spot makes a later version of its event, and changing the currency doesn't" {
  play(() => {
    Village { admin, bo, gate, .. } = with_bo_confirmed_and_cy_on_hold()
    tab = bo.open_tab("/handovers")
    first = add_to_calendar(tab)
    change_settings(admin, town => town.currency = "GBP")
    expect add_to_calendar(tab) == first

    renaming = Edit.of(SpotDetails { name: "Gate" }, SpotDetails { name: "Station" })
    _ = admin.send(Server.spots.update(gate, renaming))
    expect add_to_calendar(tab).text
      == first.text
        .replace("SEQUENCE:{first.version}", "SEQUENCE:{first.version + 1}")
        .replace("LOCATION:Gate", "LOCATION:Station")
  })
}

test "a suggestion that's turned down, and calling off and undoing that, leave the file as it was" {
  play(() => {
    Village { ann, bo, gate, .. } = with_bo_confirmed_and_cy_on_hold()
    tab = ann.open_tab("/handovers")
    first = add_to_calendar(tab)
    expect (first.version, first.start) == (1, "20270302T083000Z")
    expect field(first.text, "SUMMARY") == "Bring Kite for Bo"

    suggest_time(bo, in_march(gate, 4, "08:30"))
    ann.send(Server.moving.turn_down(first_move(ann)))
    call_off_first(ann)
    undo_first(ann)
    expect add_to_calendar(tab) == first
  })
}

test "a calendar file is a later version than an earlier release's, whose zone then changed" {
  play_upgraded(misnamed_board, () => {
    // The file that Bo got from that release had this id, version 1 and 20270302T083000Z.
    earlier_id = "0668a13e1031c00fbbda0f47790af502"
    file = add_to_calendar(signed_in("bo").open_tab("/handovers"))
    expect file.start == "20270302T133000Z"
    expect file.id == earlier_id and file.version > 1
  })
}
