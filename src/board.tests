import server/scenarios { TestClient, wait }
import ./helpers { add_habit, post_item, set_up_village }
import ./main { play }
import ./people { invited }
import ./spots
import ./town { change_settings }

with scenarios

// Each item's title, with the day of March and the minutes of its next overlap.
fn board_of(viewer: TestClient, filter: Filter = Filter {}, limit: Size = 50) -> List<Text> {
  viewer.send(Server.board.list(filter, limit)).entries.map(entry => {
    next = entry.next else return "{entry.item.details.title} never"
    "{entry.item.details.title} {next.date.day} {hours(next.from)}-{hours(next.to)}"
  })
}

fn hours(minute: Int) -> Text { "{minute / 60}:{(minute % 60).zero_pad(2)}" }

test "each member's board starts with what they could pick up soonest" {
  play(() => {
    village = set_up_village()
    _ = post_item(village.cy, "Atlas")
    _ = post_item(village.admin, "Lamp")
    _ = post_item(village.ann, "Boots")
    expect board_of(village.bo)
      == ["Atlas 1 16:30-17:00", "Boots 2 8:30-8:50", "Kite 2 8:30-8:50", "Lamp never"]
    expect board_of(village.cy) == ["Boots 6 11:00-12:00", "Kite 6 11:00-12:00", "Lamp never"]
    expect board_of(village.bo, limit: 1) == ["Atlas 1 16:30-17:00"]
  })
}

test "an overlap shrinks once it has begun, and gives way to the next when it's too short" {
  play(() => {
    bo = set_up_village().bo
    wait(23h + 39m)
    expect board_of(bo) == ["Kite 2 8:40-8:50"]
    wait(1m)
    expect board_of(bo) == ["Kite 4 8:30-8:50"]
    wait(72h)
    expect board_of(bo) == ["Kite 9 8:30-8:50"]
  })
}

test "times are on the town's clock" {
  play(() => {
    village = set_up_village()
    _ = post_item(village.cy, "Atlas")

    // It's six in the evening there, so today's visit to the library is over.
    change_settings(village.admin, town => town.zone = "Asia/Tokyo")
    expect board_of(village.bo) == ["Kite 2 8:30-8:50", "Atlas 8 16:30-17:00"]
  })
}

test "choosing one spot, or closing another, moves an item to its next overlap there" {
  play(() => {
    village = set_up_village()
    _ = post_item(village.admin, "Lamp")
    add_habit(village.bo, village.library, [6], "09:00", "10:10")
    expect board_of(village.bo, Filter { spot_id: village.library }) == ["Kite 6 10:00-10:10"]
    village.admin.send(Server.spots.set_open(village.gate, false))
    expect board_of(village.bo) == ["Kite 6 10:00-10:10", "Lamp never"]
  })
}

test "an item leaves the board while it's withdrawn or its seller is disabled" {
  play(() => {
    (village, (di, di_id)) = (set_up_village(), invited("di"))
    _ = post_item(di, "Lamp")
    village.ann.send(Server.items.withdraw(village.kite))
    village.admin.send(Server.people.set_disabled(di_id, true))
    expect board_of(village.bo).is_empty()
    village.admin.send(Server.people.set_disabled(di_id, false))
    expect board_of(village.bo) == ["Lamp never"]
  })
}
