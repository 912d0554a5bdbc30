// Compares the whole board, and what can be proposed or suggested, with a plain model, in which
// each member has a diary that says where they are in every minute of the week. The model calls
// none of the app's code for times or overlaps, and knows New York's clocks by heart.
import calls { CallError, Seen }
import random { Rng }
import time { Date, TimeOfDay }
import server/backend { User, fake_user }
import server/private_rows { Private }
import server/saved_state
import ../share/item_details { ItemDetails }
import ../share/schedule { Meeting, Visit, WallTime }
import ../share/spot_details { SpotDetails }
import ./agenda
import ./arranging
import ./board { Filter }
import ./handover { Handover, Stage, Terms }
import ./moving
import ./state { Listing, ListingStatus, Spot, State }
import ./week { Habit }

// ## The model
// A day is counted from 1970, and so is a time, in minutes.

const day_minutes = 24 * 60

// The clocks skip from 2:00 to 3:00 on the first of these, and go back from 2:00 to 1:00 on the
// second.
const spring_day: Int = (Date { year: 2027, month: 3, day: 14 }).day_number()
const fall_day: Int = (Date { year: 2027, month: 11, day: 7 }).day_number()

fn time_shown(utc: Int) -> Int {
  is_summer = spring_day * day_minutes + 7 * 60 <= utc < fall_day * day_minutes + 6 * 60
  utc - if is_summer { 4 * 60 } else { 5 * 60 }
}

fn is_skipped(day: Int, minute: Int) -> Bool { day == spring_day and 120 <= minute < 180 }

fn minutes_in(meeting: Meeting) -> Int {
  List
    .filled_by(meeting.to - meeting.from, i => meeting.from + i)
    .count(minute => not is_skipped(meeting.date.day_number(), minute))
}

type Place = gate | park | pool

data Member {
  id: Text,
  diary: List<Place?> = List.filled(7 * day_minutes, none),  // from Monday at midnight
  days_away: List<Int> = [],
}

fn Member.place_at(self, day: Int, minute: Int) -> Place? {
  days_since_monday = (day + 3) % 7
  if @days_away.has(day) { none } else { @diary[days_since_monday * day_minutes + minute] }
}

data Offer { id: Text, seller: Int, details: ItemDetails, is_for_sale: Bool }

// The first member is the one who looks at the board. The oldest offer is first.
data Model { members: List<Member> = [], offers: List<Offer> = [], closed: List<Place> = [] }

fn Model.overlaps(self, seller: Member, utc: Int) -> List<Meeting> {
  today = time_shown(utc) / day_minutes
  var latest_shown = 0
  for earlier in utc - 60..=utc { latest_shown = max(latest_shown, time_shown(earlier)) }

  var found = List<Meeting>()
  for day in today..today + 14 {
    var together_at: Place? = none
    var since = 0, real_minutes = 0
    for minute in 0..day_minutes {
      var here = @members[0].place_at(day, minute)
      is_past = day * day_minutes + minute <= latest_shown
      if is_past or seller.place_at(day, minute) != here { here = none }
      if here != together_at {
        if together_at is some(place) and real_minutes >= 10 and not @closed.has(place) {
          date = Date.from_day_number(day)
          found.push(Meeting { spot_id: place.name, date, from: since, to: minute })
        }

        (together_at, since, real_minutes) = (here, minute, 0)
      }

      if not is_skipped(day, minute) { real_minutes += 1 }
    }
  }

  found
}

// Each entry's item and its next overlap. `overlaps` has the viewer's with each member.
fn Model.board(self, overlaps: [List<Meeting>], filter: Filter) -> List<(Text, Meeting?)> {
  var entries = List<(Text, Meeting?)>()
  for offer in @offers {
    if not offer.is_for_sale or offer.seller == 0 { continue }
    if filter.only_free and offer.details.price > 0 { continue }
    if filter.category is some(wanted) and wanted != offer.details.category { continue }

    var next: Meeting? = overlaps[offer.seller].first()
    if filter.spot_id is some(wanted) {
      next = overlaps[offer.seller].first_where(overlap => overlap.spot_id == wanted)
      if next is none { continue }
    }

    // This is the newest so far, so it goes ahead of any that it ties with.
    entries.insert(entries.count(((_, other)) => is_sooner(other, next)), (offer.id, next))
  }

  entries
}

fn is_sooner(a: Meeting?, b: Meeting?) -> Bool {
  first = a else return false
  second = b else return true
  (first.date, first.from) < (second.date, second.from)
}

// ## Making up a town
// Each of these does the same thing to the app's data and to the model.

data Town { db: State = State {}, model: Model = Model {} }

fn made_up_town(edit rng: Rng, day: Int) -> Town {
  var town = Town {}
  town.db.town.zone = "America/New_York"
  for place in Place.all {
    town.db.spots.insert(place.name, Spot { details: SpotDetails { name: place.name } })
  }

  for member in 0..4 {
    town.model.members.push(Member { id: "member {member}" })
    for _ in 0..rng.below(20) { town.add_habit(edit rng, member) }
    town.remove_visit(edit rng, member)
    for _ in 0..rng.below(3) { town.go_away(member, day - 2 + rng.below(18), rng.below(4)) }
  }

  for _ in 0..10 { town.post(edit rng) }
  if rng.below(3) == 0 { town.close(one_of(edit rng, Place.all)) }
  if rng.below(3) == 0 { town.disable(1 + rng.below(3)) }
  town
}

fn one_of<T: Copy>(edit rng: Rng, choices: [T]) -> T { choices[rng.below(choices.size)] }

// These cluster, so that people often meet, and do so at midnight and while the clocks change.
fn some_minute(edit rng: Rng) -> Int {
  one_of(edit rng, [0, 60, 100, 140, 720, 1390]) + rng.below(40)
}

fn Town.add_habit(edit self, edit rng: Rng, member: Int) {
  place = one_of(edit rng, [Place.gate, :gate, :gate, :park, :pool])
  from = some_minute(edit rng)
  to = min(from + 10 + rng.below(70), day_minutes - 1)
  edit diarist = @model.members[member]
  for weekday in 1..=7 {
    if rng.below(3) == 0 { continue }
    habit = Habit {
      spot_id: place.name,
      weekdays: [weekday],
      from: on_clock(from),
      to: on_clock(to),
    }

    midnight = (weekday - 1) * day_minutes
    edit minutes = diarist.diary[midnight + from..midnight + to]
    if minutes.any(other => other is not none and other != place) {
      expect week.add(fake_user(diarist.id), edit @db, habit) fails CallError(e)
        and e.message.contains("you're already at")
    } else {
      week.add(fake_user(diarist.id), edit @db, habit)
      minutes.fill(place)
    }
  }
}

fn on_clock(minute: Int) -> TimeOfDay { TimeOfDay.from_ms_since_midnight(minute * 60_000) }

// This removes a whole stay at one place, however many habits it was made from.
fn Town.remove_visit(edit self, edit rng: Rng, member: Int) {
  edit diarist = @model.members[member]
  weekday = 1 + rng.below(7)
  edit minutes = diarist.diary[(weekday - 1) * day_minutes..weekday * day_minutes]
  from = minutes.find_where(it => it is not none) else return
  place = minutes[from] else never
  var to = from
  while minutes[to] == place { to += 1 }

  visit = Visit { spot_id: place.name, weekday, from, to }
  week.remove(fake_user(diarist.id), edit @db, Seen.of(visit))
  minutes[from..to].fill(none)
}

fn Town.go_away(edit self, member: Int, first_day: Int, nights: Int) {
  edit traveler = @model.members[member]
  (first, last) = (Date.from_day_number(first_day), Date.from_day_number(first_day + nights))
  week.add_absence(fake_user(traveler.id), edit @db, Moment.epoch(), first, last)
  for day in first_day..=first_day + nights { traveler.days_away.push(day) }
}

table Fate    | status: ListingStatus | stage: Stage?       | is_for_sale: Bool {
  unasked_for | :listed               | none                | true
  proposed    | :listed               | :proposed           | true
  declined    | :listed               | :declined           | true
  called_off  | :listed               | :called_off(:buyer) | true
  promised    | :listed               | :confirmed          | false
  sold        | :listed               | :completed          | false
  withdrawn   | :withdrawn            | none                | false
  taken_down  | :taken_down           | none                | false
}

fn Town.post(edit self, edit rng: Rng) {
  (seller, fate) = (rng.below(4), one_of(edit rng, Fate.all))
  id: Text = "item {@model.offers.size}"
  seller_id = @model.members[seller].id
  details = ItemDetails {
    title: id,
    price: if rng.below(2) == 0 { 0 } else { 3 },
    category: if rng.below(2) == 0 { :books } else { :other },
  }

  @model.offers.push(Offer { id, seller, details, is_for_sale: fate.is_for_sale })
  @db.listings.insert(id, Listing {
    seller_id,
    details,
    posted_at: Moment.epoch(),
    status: fate.status,
  })

  if fate.stage is some(stage) {
    meeting = Meeting { spot_id: "gate", date: Date.from_day_number(0), from: 0, to: 10 }
    saved = Handover {
      item_id: id,
      buyer_id: "buyer",
      seller_id,
      terms: Terms { details, meeting },
      stage,
    }

    @db.handovers.insert(id, Private("buyer", saved))
  }
}

fn Town.close(edit self, place: Place) {
  _ = @db.spots.update(place.name, spot => { spot.is_open = false })
  @model.closed.push(place)
}

fn Town.disable(edit self, member: Int) {
  @db.departures.put(@model.members[member].id, Moment.epoch())
  for edit offer in @model.offers {
    if offer.seller == member { offer.is_for_sale = false }
  }
}

// ## Comparing them

fn Town.expect_agreement(self, now: Moment, filter: Filter, limit: Size) {
  (viewer, utc) = (fake_user(@model.members[0].id), now.ms() / 60_000)
  overlaps = @model.members.map(seller => @model.overlaps(seller, utc))
  for offer in @model.offers {
    expected: List<Meeting> = if offer.is_for_sale and offer.seller != 0 {
      overlaps[offer.seller]
    } else {
      []
    }

    shown = board.overlaps(viewer, @db, now, offer.id)
    expect shown.map(overlap => copy overlap.whole) == expected
    for overlap in shown {
      expect not overlap.slots.is_empty()
      for slot in overlap.slots {
        expect minutes_in(slot) == 10 and not is_skipped(slot.date.day_number(), slot.from)
      }
    }
  }

  for (tried_filter, tried_limit) in [(Filter {}, Size(50)), (filter, limit)] {
    entries = @model.board(overlaps, tried_filter)
    shown = board.list(viewer, @db, now, tried_filter, tried_limit)
    expect shown.entries.map(entry => (copy entry.item.id, copy entry.next))
      == entries[..min(tried_limit, entries.size)]
    expect shown.total == entries.size
    expect shown.now.date.day_number() * day_minutes + shown.now.minute == time_shown(utc)
  }
}

// Proposes a time at the edge of an overlap, or just past it. If the diaries allow that time, both
// the proposal and its confirmation have to go through, and otherwise the proposal mustn't.
fn Town.try_proposing(self, edit rng: Rng, now: Moment) {
  offer = one_of(edit rng, @model.offers)
  (buyer, seller) = (@model.members[0], @model.members[offer.seller])
  overlaps = @model.overlaps(seller, now.ms() / 60_000)
  meeting = near_an_edge(edit rng, overlaps) else return
  is_allowed = offer.is_for_sale and offer.seller != 0 and fits(meeting, overlaps)

  var db = copy @db, tx = saved_state.fake_tx(buyer.id, now, 0)
  (user, seen) =
    (fake_user(buyer.id), Seen.of(arranging.Offer { details: offer.details, currency: "USD" }))
  if not is_allowed {
    expect arranging.propose(user, edit db, edit tx, offer.id, seen, meeting) fails CallError(_)
    return
  }

  arranging.propose(user, edit db, edit tx, offer.id, seen, meeting)
  plan = copy purchase(db, user, now).plan
  tx = saved_state.fake_tx(seller.id, now, 0)
  try_moving(edit rng, db, now, overlaps, author: seller.id, other: buyer.id)
  arranging.confirm(fake_user(seller.id), edit db, edit tx, Seen.of(plan))
  expect plan.meeting == meeting and purchase(db, user, now).standing is :upcoming
  (author, other) = if rng.below(2) == 0 { (buyer, seller) } else { (seller, buyer) }
  try_moving(edit rng, db, now, overlaps, author: author.id, other: other.id)
}

// The same for a suggestion and its acceptance, for the first member's one purchase.
fn try_moving(
  edit rng: Rng,
  before: State,
  now: Moment,
  overlaps: [Meeting],
  author: Str,
  other: Str,
) {
  (buyer, user) = (fake_user("member 0"), fake_user(author))
  plan = copy purchase(before, buyer, now).plan
  shown = moving.overlaps(user, before, now, plan.id).map(overlap => copy overlap.whole)
  expect shown.all(it => overlaps.has(it))
  expect overlaps.all(it => shown.has(it) or (fits(plan.meeting, [it]) and minutes_in(it) == 10))

  meeting = near_an_edge(edit rng, overlaps) else never
  var db = copy before, tx = saved_state.fake_tx(author, now, 0)
  if meeting == plan.meeting or not fits(meeting, overlaps) {
    expect moving.suggest(user, edit db, edit tx, Seen.of(plan), meeting) fails CallError(_)
    return
  }

  moving.suggest(user, edit db, edit tx, Seen.of(plan), meeting)
  move = purchase(db, buyer, now).suggestion?.move else panic("the suggestion wasn't saved")
  tx = saved_state.fake_tx(other, now, 0)
  moving.accept(fake_user(other), edit db, edit tx, Seen.of(move))
  moved = purchase(db, buyer, now)
  expect moved.plan.meeting == meeting and moved.standing is :upcoming
}

fn near_an_edge(edit rng: Rng, overlaps: [Meeting]) -> Meeting? {
  near = try rng.choice(overlaps)
  day = near.date.day_number() + one_of(edit rng, [0, 0, 0, -7, 7])
  from = one_of(edit rng, [near.from - 1, near.from, near.to - 10, near.to - 9])
    .clamp(0, day_minutes - 11)
  to = one_of(edit rng, [from + 10, max(from + 10, near.to)])
  Meeting { ..near, date: Date.from_day_number(day), from, to }
}

fn fits(meeting: Meeting, overlaps: [Meeting]) -> Bool {
  minutes_in(meeting) >= 10
    and overlaps.any(
      it => (it.spot_id, it.date) == (meeting.spot_id, meeting.date)
        and it.from <= meeting.from
        and meeting.to <= it.to
    )
}

fn purchase(db: State, buyer: User, now: Moment) -> agenda.Entry {
  entries = agenda.mine(buyer, db, now).entries
  entries.first_where(entry => not entry.is_selling) else panic("the proposal wasn't saved")
}

// Looks at a made-up town's board several times on one day.
fn compare_on(day: Int, seed: u64) {
  var rng = random.new(seed)
  town = made_up_town(edit rng, day)
  utc_midnight = day * day_minutes
  midnight = utc_midnight + (utc_midnight - time_shown(utc_midnight))
  for _ in 0..3 {
    now = Moment.epoch() + 1m * (midnight + some_minute(edit rng)) + one_of(edit rng, [0s, 59s])
    filter = Filter {
      category: if rng.below(4) == 0 { :books } else { none },
      spot_id: if rng.below(2) == 0 { Text(one_of(edit rng, Place.all).name) } else { none },
      only_free: rng.below(4) == 0,
    }

    town.expect_agreement(now, filter, rng.below(6))
    for _ in 0..5 { town.try_proposing(edit rng, now) }
  }
}

test "the board matches the members' diaries, on any day of the year" (seed: u64) {
  compare_on((Date { year: 2027, month: 1, day: 1 }).day_number() + Int(seed % 365), seed)
}

test "the board matches the diaries on the night that the clocks go forward" (seed: u64) {
  compare_on(spring_day, seed)
}

test "the board matches the diaries on the night that the clocks go back" (seed: u64) {
  compare_on(fall_day, seed)
}
