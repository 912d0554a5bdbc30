// Posting an item, looking at one, and taking one off the board.
import calls { Edit, Seen }
import server/backend { Staff, Tx, User }
import ../share/item_details { ItemDetails }
import ./access
import ./account
import ./state { Listing, State }

pub type Availability = state.Availability

pub data Item {
  key id: Text,
  details: ItemDetails,
  photo_id: Text?,
  currency: Text,
  seller: Text,
  posted_at: Moment,
  availability: Availability,
  is_mine: Bool,
}

// This keeps one member from burying everyone else's items.
const max_on_offer = 50

// An item is never removed, so this keeps one member from filling the server's memory.
const max_daily_posts = 100

pub fn shown(db: State, user: User, id: Str, listing: Listing) -> Item {
  Item {
    id,
    details: listing.details,
    photo_id: listing.photo?.id,
    currency: db.town.currency,
    seller: account.name_of(db, listing.seller_id),
    posted_at: listing.posted_at,
    availability: db.availability(id, listing),
    is_mine: access.is_seller(user, listing),
  }
}

export query one(user: User, db: State, id: Text) -> Item {
  shown(db, user, id, access.listing(db, user, id))
}

// The newest is first.
export query mine(user: User, db: State) -> List<Item> {
  access.own_listings(db, user).reversed().map(((id, listing)) => shown(db, user, id, listing))
}

export mutation post(user: User, edit db: State, edit tx: Tx, details: ItemDetails) -> Text {
  check_has_room(db, user)
  recent = access.own_listings(db, user).count(((_, listing)) => tx.now - listing.posted_at < 24h)
  if recent >= max_daily_posts {
    fail calls.invalid("You can post up to {max_daily_posts} items a day. Try again tomorrow.")
  }

  id = tx.new_id()
  db.listings.insert(id, Listing { seller_id: user.id, details, posted_at: tx.now })
  id
}

fn check_has_room(db: State, user: User) {
  on_offer = access.own_listings(db, user)
    .count(((id, listing)) => db.availability(id, listing) is :on_offer)
  if on_offer >= max_on_offer {
    fail calls.invalid("You can offer up to {max_on_offer} items at once. Withdraw one first.")
  }
}

export mutation update(
  user: User,
  edit db: State,
  id: Text,
  change: Edit<ItemDetails>,
) -> ItemDetails {
  listing = access.listing_to_change(db, user, id)
  details = change.over(listing.details)
  db.listings.put(id, Listing { ..listing, details })
  details
}

export mutation withdraw(user: User, edit db: State, id: Text) {
  listing = access.listing_to_change(db, user, id)
  db.listings.put(id, Listing { ..listing, status: :withdrawn })
}

export mutation put_back(user: User, edit db: State, id: Text) {
  listing = access.listing_to_change(db, user, id)
  check_has_room(db, user)
  db.listings.put(id, Listing { ..listing, status: :listed })
}

export mutation take_down(staff: Staff, edit db: State, id: Text, seen: Seen<ItemDetails>) {
  listing = access.listing(db, User.of_staff(staff), id)
  seen.check_unchanged(listing.details)
  db.listings.put(id, Listing { ..listing, status: :taken_down })
}
