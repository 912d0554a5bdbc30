// Who may see and do what. Queries and mutations get their rows from these functions, and don't
// test the user themselves.
import calls
import server/backend { User }
import server/private_rows { Private }
import ../share/schedule { Meeting }
import ./handover { Ending, Handover, Side, Stage, Suggestion }
import ./meeting_specs { contains, is_soonest_first }
import ./obstacles
import ./progress { Progress }
import ./routine { Routine }
import ./state { Listing, Spot, State }
import ./town_clock { TownClock }

// ## Spots

// Every member may see every spot. These are in the order in which they were added.
pub fn spots(db: State, _user: User) -> List<(Text, Spot)> { db.spots.all().to_list() }

pub fn spot(db: State, id: Str) -> Spot {
  db.spots.get(id) else fail calls.not_found("That isn't one of the meeting spots.")
}

// ## Listings

pub fn is_seller(user: User, saved: Listing) -> Bool { saved.seller_id == user.id }

// Only its seller can see an item that has been withdrawn or taken down.
pub fn listing(db: State, user: User, id: Str) -> Listing {
  if db.listings.get(id) is some(saved) {
    is_hidden = db.availability(id, saved) is :withdrawn | :taken_down
    if is_seller(user, saved) or not is_hidden { return saved }
  }

  fail calls.not_found("That item is no longer on the board.")
}

// What the user could buy, with the oldest first.
pub fn listings_on_offer(db: State, user: User) -> List<(Text, Listing)> {
  claim every offer in result {
    db.listings.row(offer.0) == offer.1 and is_offered(db, user, offer.0)
  }

  claim every id: Text {
    if is_offered(db, user, id) {
      any offer in result { offer.0 == id }
    }
  }

  db.listings.all().to_list().filter(((id, saved)) => may_buy(db, user, id, saved))
}

pub fn may_buy(db: State, user: User, id: Str, saved: Listing) -> Bool {
  not is_seller(user, saved) and db.availability(id, saved) is :on_offer
}

// This is `may_buy` in the words of the saved rules.
pub spec fn is_offered(db: State, user: User, item_id: Str) -> Bool {
  db.is_listed(item_id)
    and not db.is_promised(item_id)
    and db.listings.row(item_id)?.seller_id != user.id
}

pub fn own_listings(db: State, user: User) -> List<(Text, Listing)> {
  db.listings.all_with_key(it => it.seller, user.id).to_list()
}

pub fn listing_to_buy(db: State, user: User, id: Str) -> Listing {
  saved = listing(db, user, id)
  if is_seller(user, saved) { fail calls.forbidden("You can't buy your own item.") }
  saved
}

pub fn listing_to_change(db: State, user: User, id: Str) -> Listing {
  saved = listing(db, user, id)
  if not is_seller(user, saved) { fail calls.forbidden("That isn't your item.") }
  match db.availability(id, saved) {
    :on_offer | :withdrawn => saved
    :promised => fail calls.forbidden("This item is promised to someone. Call that off first.")
    :sold => fail calls.forbidden("This item has been handed over.")
    :taken_down => fail calls.forbidden("An organizer has taken this item down.")
  }
}

// ## Routines

pub fn own_routine(db: State, user: User) -> Routine { routine_of(db, user.id) }

fn routine_of(db: State, user_id: Str) -> Routine {
  stored = db.routines.get(user_id) else return Routine {}
  stored.read(private_rows.read_as(user_id)) else Routine {}
}

// When the user will be at a spot with an item's seller in the coming days, with the soonest first.
// There are none for an item that the user couldn't buy.
pub fn overlaps(db: State, user: User, item_id: Str, clock: TownClock) -> List<Meeting> {
  claim every overlap in result {
    db.listings.get(item_id) is some(offered)
      and own_routine(db, user).covers(overlap)
      and routine_of(db, offered.seller_id).covers(overlap)
  }

  claim every overlap in result { db.is_open(overlap.spot_id) and clock.is_ahead(overlap) }
  claim every overlap in result { clock.coming_days().has(overlap.date) }
  claim is_soonest_first(result)

  // No chance to collect the item is missed.
  claim if db.listings.row(item_id) is some(offered) and is_offered(db, user, item_id) {
    every chance: Meeting {
      if could_meet(db, user.id, offered.seller_id, chance, clock)
          and clock.is_plainly_ahead(chance) {
        any overlap in result { contains(overlap, chance) }
      }
    }
  }

  saved = db.listings.get(item_id) else return []
  if not may_buy(db, user, item_id, saved) { return [] }
  overlaps_with(db, user, saved.seller_id, clock)
}

// The same for the other person in a handover. There are none unless the user could suggest a time.
pub fn handover_overlaps(
  db: State,
  user: User,
  saved: Handover,
  clock: TownClock,
) -> List<Meeting> {
  claim every overlap in result {
    could_meet(db, saved.buyer_id, saved.seller_id, overlap, clock)
  }

  claim if not result.is_empty() { is_movable_by(db, user, saved) }

  if not saved.involves(user.id) or not may_suggest(db, user, saved, clock) { return [] }
  overlaps_with(db, user, saved.other_than(user.id), clock)
}

// A proposal is only its seller's to move, and only while its item is on offer.
pub spec fn is_movable_by(db: State, user: User, deal: Handover) -> Bool {
  db.is_listed(deal.item_id) and not db.departures.has(deal.buyer_id) and match deal.stage {
    :confirmed => user.id == deal.buyer_id or user.id == deal.seller_id
    :proposed => user.id == deal.seller_id and not db.is_promised(deal.item_id)
    else => false
  }
}

fn overlaps_with(db: State, user: User, other_id: Str, clock: TownClock) -> List<Meeting> {
  (mine, theirs) = (own_routine(db, user), routine_of(db, other_id))
  shared = routine.overlaps(mine, theirs, clock.coming_days(), clock.latest_time_shown())
  prove is_soonest_first(shared)
  shared.filter(overlap => db.is_open(overlap.spot_id) and clock.is_ahead(overlap))
}

// Whether both will be there, on one of the coming days, and the spot is open.
pub spec fn could_meet(
  db: State,
  buyer_id: Str,
  seller_id: Str,
  meeting: Meeting,
  clock: TownClock,
) -> Bool {
  routine_of(db, buyer_id).covers(meeting)
    and routine_of(db, seller_id).covers(meeting)
    and clock.coming_days().has(meeting.date)
    and db.is_open(meeting.spot_id)
}

// This tells the user nothing about a time when they aren't at the spot themselves.
pub fn is_in_both_weeks(db: State, user: User, deal: Handover) -> Bool {
  claim if result { own_routine(db, user).covers(deal.terms.meeting) }

  deal.involves(user.id)
    and routine_of(db, deal.buyer_id).covers(deal.terms.meeting)
    and routine_of(db, deal.seller_id).covers(deal.terms.meeting)
}

// ## Handovers

pub fn open_handover(user: User, stored: Private<Handover>) -> Handover? {
  claim if result is some(shown) { shown.buyer_id == user.id or shown.seller_id == user.id }

  saved = try stored.read(private_rows.read_as(stored.owner))
  if saved.involves(user.id) { saved } else { none }
}

pub fn own_handover(db: State, user: User, id: Str) -> Handover {
  if db.handovers.get(id) is some(stored) and open_handover(user, stored) is some(saved) {
    return saved
  }

  fail calls.not_found("There's no such handover.")
}

pub fn own_handovers(db: State, user: User) -> List<(Text, Handover)> {
  claim every row in result {
    db.saved_handover(row.0) == row.1 and row.1.involves(user.id)
  }

  claim every id: Text {
    if db.saved_handover(id) is some(saved) and saved.involves(user.id) {
      any row in result { row.0 == id }
    }
  }

  rows = db.handovers.all_with_key(it => it.person, user.id).to_list()

  // The index finds each of the user's handovers, and they may open all that it finds.
  prove every id: Text {
    if db.saved_handover(id) is some(saved) and saved.involves(user.id) {
      any row in rows { row.0 == id and db.handovers.row(id) == row.1 }
    }
  }

  prove every row in rows { open_handover(user, row.1) is not none }
  rows.filter_map(((id, stored)) => open_handover(user, stored).map(saved => (copy id, copy saved)))
}

pub fn own_proposal(db: State, user: User, item_id: Str) -> (Text, Handover)? {
  (id, _) = try db.handovers.find(it => it.item_and_buyer, (item_id, user.id))
  saved = own_handover(db, user, id)
  if (saved.item_id, saved.buyer_id) != (item_id, user.id) { panic("that's the index's key") }
  (id, saved)
}

// How far a handover has got, for a mail to this member, who isn't signed in.
pub fn progress(db: State, member_id: Str, item_id: Str, buyer_id: Str) -> Progress? {
  claim if result is not none {
    db.handovers.find(it => it.item_and_buyer, (item_id, buyer_id)) is some((id, _))
      and db.saved_handover(id) is some(shown)
      and (shown.buyer_id == member_id or shown.seller_id == member_id)
  }

  (_, stored) = try db.handovers.find(it => it.item_and_buyer, (item_id, buyer_id))
  saved = try stored.read(private_rows.read_as(stored.owner))
  if saved.involves(member_id) { Progress.of(saved) } else { none }
}

pub fn side(user: User, saved: Handover) -> Side {
  if saved.seller_id == user.id { :seller } else { :buyer }
}

pub type Step = answer | call_off | complete | write | suggest

// Returns why the user may not take this step with a handover of theirs, or none if they may.
pub fn step_refusal(user: User, saved: Handover, step: Step, clock: TownClock) -> Str? {
  step_rules(step, saved.stage, side(user, saved), clock.has_begun(saved.terms.meeting))
}

// The first row that matches wins. A seller may complete early, in case the two run into each
// other.
table step_rules(step: Step, stage: Stage, by: Side, has_begun: Bool) -> Str? {
  :answer             | :proposed               | :seller | _     => none
  :answer             | _                       | :buyer  | _     => "Only the seller can answer."
  :answer             | _                       | _       | _     => "This no longer needs an answer."
  :call_off or :write | :proposed or :confirmed | _       | _     => none
  :call_off or :write | _                       | _       | _     => "This handover is already over."
  :complete           | :confirmed              | :buyer  | false => "It isn't time for this handover yet."
  :complete           | :confirmed              | _       | _     => none
  :complete           | _                       | _       | _     => "This handover isn't coming up."
  :suggest            | :proposed               | :buyer  | _     => "To change your proposal, pick another time on the item's page."
  :suggest            | :proposed or :confirmed | _       | _     => none
  :suggest            | _                       | _       | _     => "This handover is already over."
}

// This is for each person, so that neither can use up the other's share.
const max_suggestions = 10

// Returns why the user can't suggest any other time for a handover of theirs, or none if they can.
pub fn suggestion_refusal(db: State, user: User, saved: Handover, clock: TownClock) -> Text? {
  if step_refusal(user, saved, :suggest, clock) is some(reason) { return Text(reason) }
  if obstacles.at_any_time(db, saved, obstacles.need_to_move(saved)) is some(obstacle) {
    return Text(obstacle.message)
  }

  if saved.suggestions_by(side(user, saved)) < max_suggestions { return none }
  "You've made {max_suggestions} suggestions for this handover, which is the limit."
}

pub fn may_suggest(db: State, user: User, saved: Handover, clock: TownClock) -> Bool {
  suggestion_refusal(db, user, saved, clock) is none
}

pub type Reply = answer | take_back

// Returns why the user may not do this with the suggestion that's waiting, or none if they may.
pub fn reply_refusal(user: User, saved: Handover, waiting: Suggestion, reply: Reply) -> Str? {
  reply_rules(reply, waiting.by == side(user, saved))
}

table reply_rules(reply: Reply, is_own: Bool) -> Str? {
  :answer    | true  => "Only the other person can answer your suggestion."
  :take_back | false => "You can only take back a suggestion of your own."
  _          | _     => none
}

const time_to_undo = 10m

// This is for each person, so that neither can use up the other's share.
const max_undos = 3

// Returns why the user may not undo the ending of a handover of theirs, or none if they may.
pub fn undo_refusal(user: User, saved: Handover, ending: Ending, now: Moment) -> Text? {
  if ending.by != side(user, saved) { return "Only the person who ended a handover can undo that." }
  if now - ending.at >= time_to_undo { return "The ten minutes for undoing this are over." }
  if saved.undos_by(ending.by) < max_undos { return none }
  "You've used Undo {max_undos} times for this handover, which is the limit."
}
