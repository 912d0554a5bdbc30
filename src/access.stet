// Who may see and do what. Queries and mutations get their rows from these functions, and don't
// test the user themselves.
import calls
import server/backend { User }
import server/private_rows
import ./routine { Routine }
import ./state { Listing, Spot, State }

// ## Spots

// Every member may see every spot. These are in the order in which they were added.
pub fn spots(db: State, _user: User) -> List<(Text, Spot)> { db.spots.all().to_list() }

pub fn spot(db: State, id: Str) -> Spot {
  db.spots.get(id) else fail calls.not_found("That isn't one of the meeting spots.")
}

// ## Listings

pub fn is_seller(user: User, saved: Listing) -> Bool { saved.seller_id == user.id }

// Only its seller can see an item that has been withdrawn or taken down.
pub fn listing(db: State, user: User, id: Str) -> Listing {
  if db.listings.get(id) is some(saved) and (saved.status is :listed or is_seller(user, saved)) {
    return saved
  }

  fail calls.not_found("That item is no longer on the board.")
}

pub fn own_listings(db: State, user: User) -> List<(Text, Listing)> {
  db.listings.all_with_key(it => it.seller, user.id).to_list()
}

pub fn listing_to_change(db: State, user: User, id: Str) -> Listing {
  saved = listing(db, user, id)
  if not is_seller(user, saved) { fail calls.forbidden("That isn't your item.") }
  match db.availability(id, saved) {
    :on_offer | :withdrawn => saved
    :taken_down => fail calls.forbidden("An organizer has taken this item down.")
  }
}

// ## Routines

pub fn own_routine(db: State, user: User) -> Routine {
  stored = db.routines.get(user.id) else return Routine {}
  stored.read(private_rows.read_as(user.id)) else Routine {}
}
