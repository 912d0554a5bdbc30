// What the scenes share. Each scene starts on Monday 2027-03-01, just after 09:00 UTC.
import time { TimeOfDay }
import server/scenarios { TestClient }
import ../share/item_details { ItemDetails }
import ../share/schedule { Weekday }
import ../share/spot_details { SpotDetails }
import ./items
import ./spots
import ./week { Habit }

pub fn add_spot(organizer: TestClient, name: Str) -> Text {
  organizer.send(Server.spots.add(SpotDetails { name }))
}

pub fn habit(spot_id: Str, weekdays: [Weekday], from: Str, to: Str) -> Habit {
  Habit { spot_id, weekdays, from: time_of(from), to: time_of(to) }
}

fn time_of(text: Str) -> TimeOfDay { TimeOfDay.parse(text) else panic("write a time as 08:30") }

pub fn add_habit(member: TestClient, spot_id: Str, weekdays: [Weekday], from: Str, to: Str) {
  member.send(Server.week.add(habit(spot_id, weekdays, from, to)))
}

pub fn post_item(seller: TestClient, title: Str) -> Text {
  seller.send(Server.items.post(ItemDetails { title, price: 3 }))
}
