// Who may see and do what. Queries and mutations get their rows from these functions, and don't
// test the user themselves.
import calls
import server/backend { User }
import server/private_rows
import ../share/schedule { Meeting }
import ./routine { Routine }
import ./state { Listing, Spot, State }
import ./town_clock { TownClock }

// ## Spots

// Every member may see every spot. These are in the order in which they were added.
pub fn spots(db: State, _user: User) -> List<(Text, Spot)> { db.spots.all().to_list() }

pub fn spot(db: State, id: Str) -> Spot {
  db.spots.get(id) else fail calls.not_found("That isn't one of the meeting spots.")
}

// ## Listings

pub fn is_seller(user: User, saved: Listing) -> Bool { saved.seller_id == user.id }

// Only its seller can see an item that has been withdrawn or taken down.
pub fn listing(db: State, user: User, id: Str) -> Listing {
  if db.listings.get(id) is some(saved) {
    is_hidden = db.availability(id, saved) is :withdrawn | :taken_down
    if is_seller(user, saved) or not is_hidden { return saved }
  }

  fail calls.not_found("That item is no longer on the board.")
}

// What the user could buy, with the oldest first.
pub fn listings_on_offer(db: State, user: User) -> List<(Text, Listing)> {
  db.listings.all().to_list().filter(((id, saved)) => may_buy(db, user, id, saved))
}

fn may_buy(db: State, user: User, id: Str, saved: Listing) -> Bool {
  not is_seller(user, saved) and db.availability(id, saved) is :on_offer
}

pub fn own_listings(db: State, user: User) -> List<(Text, Listing)> {
  db.listings.all_with_key(it => it.seller, user.id).to_list()
}

pub fn listing_to_change(db: State, user: User, id: Str) -> Listing {
  saved = listing(db, user, id)
  if not is_seller(user, saved) { fail calls.forbidden("That isn't your item.") }
  match db.availability(id, saved) {
    :on_offer | :withdrawn => saved
    :promised => fail calls.forbidden("This item is promised to someone. Call that off first.")
    :sold => fail calls.forbidden("This item has been handed over.")
    :taken_down => fail calls.forbidden("An organizer has taken this item down.")
  }
}

// ## Routines

pub fn own_routine(db: State, user: User) -> Routine { routine_of(db, user.id) }

fn routine_of(db: State, user_id: Str) -> Routine {
  stored = db.routines.get(user_id) else return Routine {}
  stored.read(private_rows.read_as(user_id)) else Routine {}
}

// When the user will be at a spot with an item's seller in the coming days, with the soonest first.
// A member who has nothing on offer shows nobody any of their week.
pub fn overlaps(db: State, user: User, item_id: Str, clock: TownClock) -> List<Meeting> {
  claim every overlap in result {
    db.listings.get(item_id) is some(offered)
      and own_routine(db, user).covers(overlap)
      and routine_of(db, offered.seller_id).covers(overlap)
  }

  claim every overlap in result { db.is_open(overlap.spot_id) and clock.is_ahead(overlap) }

  saved = db.listings.get(item_id) else return []
  if not may_buy(db, user, item_id, saved) { return [] }
  (mine, theirs) = (own_routine(db, user), routine_of(db, saved.seller_id))
  shared = routine.overlaps(mine, theirs, clock.coming_days(), clock.wall_time())
  shared.filter(overlap => db.is_open(overlap.spot_id) and clock.is_ahead(overlap))
}
