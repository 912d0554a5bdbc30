// The calendar files that someone gets for one handover, as it changes.
import calls { Edit }
import test_tabs { BrowserTab }
import server/scenarios { kill, start }
import ../share/spot_details { SpotDetails }
import ./moving
import ./spots
import ./account { signed_in }
import ./helpers {
  Village, agree_on, call_off_first, first_move, in_march, suggest_time, undo_first,
  with_bo_confirmed_and_cy_on_hold,
}
import ./main { play }
import ./town { change_settings }
import ./upgrade { misnamed_board, play_upgraded }

with scenarios, test_tabs

data Event { id: Text, version: Int, start: Text, end: Text, place: Text }

fn add_to_calendar(tab: BrowserTab) -> Event {
  tab.reload()
  tab.click("Add to calendar")
  file = tab.downloads().last() else never
  fields = Map.of(file.text().lines(), line => {
    (name, value) = line.trim().cut(':')
    (Text(name), Text(value else ""))
  })

  Event {
    id: fields.get("UID") else never,
    version: (fields.get("SEQUENCE") else never).to_int() else never,
    start: fields.get("DTSTART") else never,
    end: fields.get("DTEND") else never,
    place: fields.get("LOCATION") else never,
  }
}

test "a handover that's agreed afresh, or whose zone changes, is a later version of its event" {
  play(() => {
    Village { admin, ann, bo, gate, kite, .. } = with_bo_confirmed_and_cy_on_hold()
    tab = bo.open_tab("/handovers")
    var files: List<Event> = [add_to_calendar(tab)]
    call_off_first(bo)
    agree_on(ann, bo, kite, in_march(gate, 4, "08:30"))
    files.push(add_to_calendar(tab))
    change_settings(admin, town => town.zone = "America/New_York")
    files.push(add_to_calendar(tab))
    kill()
    start([])
    change_settings(admin, town => town.zone = "UTC")
    files.push(add_to_calendar(tab))

    expect files.map(file => copy file.start)
      == ["20270302T083000Z", "20270304T083000Z", "20270304T133000Z", "20270304T083000Z"]
    for i in 1..files.size {
      expect files[i].id == files[0].id and files[i].version > files[i - 1].version
    }
  })
}

test "a spot's new name is a later version too, and a change that alters no event isn't" {
  play(() => {
    Village { admin, bo, gate, .. } = with_bo_confirmed_and_cy_on_hold()
    tab = bo.open_tab("/handovers")
    first = add_to_calendar(tab)
    change_settings(admin, town => town.currency = "GBP")
    expect add_to_calendar(tab) == first

    renaming = Edit.of(SpotDetails { name: "Gate" }, SpotDetails { name: "Station" })
    _ = admin.send(Server.spots.update(gate, renaming))
    expect add_to_calendar(tab) == (Event { ..first, version: first.version + 1, place: "Station" })
  })
}

test "a suggestion that's turned down, and calling off and undoing that, leave the file as it was" {
  play(() => {
    Village { ann, bo, gate, .. } = with_bo_confirmed_and_cy_on_hold()
    tab = ann.open_tab("/handovers")
    tab.click("Add to calendar")
    suggest_time(bo, in_march(gate, 4, "08:30"))
    ann.send(Server.moving.turn_down(first_move(ann)))
    call_off_first(ann)
    undo_first(ann)
    tab.reload()
    tab.click("Add to calendar")

    files = tab.downloads().map(file => {
      file.text()
        .lines()
        .filter(line => not line.starts_with("DTSTAMP:"))
        .map(line => Text(line.trim()))
    })

    expect files.size == 2 and files[1] == files[0]
    for line in ["SUMMARY:Bring Kite for Bo", "SEQUENCE:1", "DTSTART:20270302T083000Z"] {
      expect files[0].has(line)
    }
  })
}

test "a file is a later version than one from an earlier release, which has since changed zone" {
  play_upgraded(misnamed_board, () => {
    earlier = Event {
      id: "0668a13e1031c00fbbda0f47790af502",
      version: 1,
      start: "20270302T083000Z",
      end: "20270302T084000Z",
      place: "Gate",
    }

    file = add_to_calendar(signed_in("bo").open_tab("/handovers"))
    expect file.start == "20270302T133000Z"
    expect file.id == earlier.id and file.version > earlier.version
  })
}
