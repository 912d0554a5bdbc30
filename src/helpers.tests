// What the scenes share. Each scene starts on Monday 2027-03-01, just after 09:00 UTC.
import calls { Edit, Seen }
import time { Date, TimeOfDay }
import server/scenarios { TestClient }
import ../share/item_details { ItemDetails }
import ../share/schedule { Meeting, Weekday, minute_of }
import ../share/spot_details { SpotDetails }
import ./account { joined, signed_in }
import ./agenda { Entry, Standing }
import ./arranging { Offer, Plan }
import ./chat
import ./items
import ./moving { Move }
import ./spots
import ./week { Habit }

pub fn add_spot(organizer: TestClient, name: Str) -> Text {
  organizer.send(Server.spots.add(SpotDetails { name }))
}

pub fn habit(spot_id: Str, weekdays: [Weekday], from: Str, to: Str) -> Habit {
  Habit { spot_id, weekdays, from: time_of(from), to: time_of(to) }
}

fn time_of(text: Str) -> TimeOfDay { TimeOfDay.parse(text) else panic("write a time as 08:30") }

pub fn add_habit(member: TestClient, spot_id: Str, weekdays: [Weekday], from: Str, to: Str) {
  member.send(Server.week.add(habit(spot_id, weekdays, from, to)))
}

pub fn post_item(seller: TestClient, title: Str) -> Text {
  seller.send(Server.items.post(ItemDetails { title, price: 3 }))
}

pub fn edit_item(seller: TestClient, item_id: Str, details: ItemDetails) {
  was = seller.send(Server.items.one(item_id)).details
  _ = seller.send(Server.items.update(item_id, Edit.of(was, details)))
}

pub data Village {
  admin: TestClient,
  ann: TestClient,
  bo: TestClient,
  cy: TestClient,
  gate: Text,
  library: Text,
  kite: Text,
}

// Ann is selling a kite, and these are everyone's overlaps:
// - Ann and Bo: the gate, on Tuesdays and Thursdays from 8:30 to 8:50.
// - Ann and Cy: the library, on Saturdays from 11:00 to 12:00.
// - Bo and Cy: the library, on Mondays from 16:30 to 17:00.
pub fn set_up_village() -> Village {
  (admin, ann, bo, cy) = (signed_in("admin"), joined("Ann"), joined("Bo"), joined("Cy"))
  (gate, library) = (add_spot(admin, "Gate"), add_spot(admin, "Library"))
  add_habit(ann, gate, [2, 4], "08:15", "08:50")
  add_habit(ann, library, [6], "10:00", "12:00")
  add_habit(bo, gate, [2, 3, 4], "08:30", "09:00")
  add_habit(bo, library, [1], "16:00", "17:00")
  add_habit(cy, library, [1], "16:30", "18:00")
  add_habit(cy, library, [6], "11:00", "13:00")
  kite = post_item(ann, "Kite")
  Village { admin, ann, bo, cy, gate, library, kite }
}

// The village, once Bo has proposed to collect the kite at the gate tomorrow at 8:30.
pub fn with_a_proposal() -> Village {
  village = set_up_village()
  propose_for(village.bo, village.kite, in_march(village.gate, 2, "08:30"))
  village
}

// The same, once Ann has confirmed it.
pub fn with_only_bo_confirmed() -> Village {
  village = with_a_proposal()
  confirm_first(village.ann)
  village
}

// Bo has proposed as above, and Cy has proposed the library on Saturday at 11:00.
pub fn with_two_proposals() -> Village {
  village = with_a_proposal()
  propose_for(village.cy, village.kite, in_march(village.library, 6, "11:00"))
  village
}

// The same, once Ann has confirmed Bo's.
pub fn with_bo_confirmed_and_cy_on_hold() -> Village {
  village = with_two_proposals()
  confirm_first(village.ann)
  village
}

pub fn march(day: Int) -> Date { Date { year: 2027, month: 3, day } }

// Ten minutes on a day in March.
pub fn in_march(spot_id: Str, day: Int, start: Str) -> Meeting {
  from = minute_of(time_of(start))
  Meeting { spot_id, date: march(day), from, to: from + 10 }
}

pub fn seen_offer(buyer: TestClient, item_id: Str) -> Seen<Offer> {
  item = buyer.send(Server.items.one(item_id))
  Seen.of(Offer { details: item.details, currency: item.currency })
}

pub fn propose_for(buyer: TestClient, item_id: Str, meeting: Meeting) {
  buyer.send(Server.arranging.propose(item_id, seen_offer(buyer, item_id), meeting))
}

pub fn first_plan(member: TestClient) -> Seen<Plan> {
  Seen.of(member.send(Server.agenda.mine()).entries[0].plan)
}

pub fn confirm_first(seller: TestClient) {
  seller.send(Server.arranging.confirm(first_plan(seller)))
}

// The buyer proposes this meeting, and the seller confirms it.
pub fn agree_on(seller: TestClient, buyer: TestClient, item_id: Str, meeting: Meeting) {
  propose_for(buyer, item_id, meeting)
  entries = buyer.send(Server.agenda.mine()).entries
  proposal = entries.first_where(entry => entry.item_id == item_id) else panic("it wasn't saved")
  seller.send(Server.arranging.confirm(Seen.of(proposal.plan)))
}

pub fn standings(member: TestClient) -> List<Standing> {
  member.send(Server.agenda.mine()).entries.map(entry => entry.standing)
}

pub fn first_entry(member: TestClient) -> Entry { member.send(Server.agenda.mine()).entries[0] }

// These two go by the member's soonest handover.
pub fn suggest_time(member: TestClient, meeting: Meeting) {
  member.send(Server.moving.suggest(first_plan(member), meeting))
}

pub fn first_move(member: TestClient) -> Seen<Move> {
  Seen.of(first_entry(member).suggestion?.move else panic("no suggestion is waiting"))
}

pub fn accept_first(member: TestClient) { member.send(Server.moving.accept(first_move(member))) }

// The village, once Bo has proposed and has asked a question.
pub fn with_a_question() -> Village {
  village = with_a_proposal()
  village.bo.send(Server.chat.send(first_plan(village.bo).value.id, "Does it fly?"))
  village
}

pub fn decline_first(seller: TestClient) {
  seller.send(Server.arranging.decline(first_plan(seller)))
}

pub fn call_off_first(member: TestClient) {
  member.send(Server.arranging.call_off(first_plan(member)))
}

pub fn undo_first(member: TestClient) { member.send(Server.arranging.undo(first_plan(member))) }
