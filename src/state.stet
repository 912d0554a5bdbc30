// What the server saves, and the rules that it follows. Rows are held in memory, and each change is
// synced to a log on disk before the reply is sent.
import unicode
import server/members
import server/private_rows { Private }
import server/saved_state
import server/store
import ../share/item_details { ItemDetails }
import ../share/spot_details { SpotDetails }
import ../share/town_settings { Currency, TownName }
import ./roles { Role }
import ./routine { Routine }
import ./town_clock { TownClock }

// A form shows the message that follows each `where`.
pub type UserName = Text
  where not it.is_blank() and it.char_count() <= 100, "Enter a name of up to 100 characters."

// Everyone meets in person, so all times are on the clocks of one `zone`, such as Europe/London.
pub data Town {
  name: TownName = "Our neighborhood",
  zone: Text = "UTC",
  currency: Currency = "USD",
  is_invitation_only: Bool = false,
}

// A spot is closed and never removed, since weeks and handovers refer to it.
pub data Spot { details: SpotDetails, is_open: Bool = true }

pub data SpotIndexes { name: store.Index<Text> }

pub SpotIndexes is store.Indexes<Text, Spot> {
  fn add_keys(edit self, _id: Text, spot: Spot) {
    @name.add_unique(unicode.name_key(spot.details.name))
  }
}

// A seller can put back what they've withdrawn, but not what an organizer has taken down.
pub type ListingStatus = listed | withdrawn | taken_down

pub data Listing {
  seller_id: Text,
  details: ItemDetails,
  posted_at: Moment,
  status: ListingStatus = :listed,
}

pub data ListingIndexes { seller: store.Index<Text> }

pub ListingIndexes is store.Indexes<Text, Listing> {
  fn add_keys(edit self, _id: Text, listing: Listing) { @seller.add(listing.seller_id) }
}

// Only access.stet and the rules can look inside the rows that are Private.
pub type State {
  pub town: Town = Town {},

  // By user id. Show these to others, and not email addresses.
  pub names: store.Table<Text, UserName> = store.Table(),

  // When each disabled member was disabled. It's kept here because a query can't read accounts.
  pub departures: store.Table<Text, Moment> = store.Table(),
  pub spots: store.Table<Text, Spot, store.InMemory, SpotIndexes> = store.Table(),
  pub routines: store.Table<Text, Private<Routine>> = store.Table(),  // by user id
  pub listings: store.Table<Text, Listing, store.InMemory, ListingIndexes> = store.Table(),
}

pub State is store.Tables

pub fn State.clock(self, now: Moment) -> TownClock { TownClock(@town.zone, now) }

pub fn State.is_open(self, spot_id: Str) -> Bool { @spots.get(spot_id)?.is_open == true }

pub type Availability = on_offer | withdrawn | taken_down

pub fn State.availability(self, _id: Str, listing: Listing) -> Availability {
  match listing.status {
    :listed if @departures.has(listing.seller_id) => :withdrawn
    :listed => :on_offer
    :withdrawn => :withdrawn
    :taken_down => :taken_down
  }
}

pub const database = saved_state.Database<State>.new()

// Users sign in with an email address that they've shown is theirs. Their session is in a cookie.
pub const store_options: saved_state.Options = saved_state.Options {
  members: members.Options {
    token_transport: :cookie,
    names: :confirmed_emails,
    // So that an admin who leaves can be removed by another. Any admin can then demote or disable
    // the rest, so say that in your README.
    top_role: Role.admin.rank(),
  },
}

pub State is saved_state.Stored {
  keeps_members = true
  keeps_jobs = true
  staff_role = Role.organizer.rank()  // The lowest rank for an export that takes `Staff`.

  // This runs after every change, whichever mutation, job or sign-up made it. If a rule is broken,
  // nothing is saved. Each `proved require` has `stet prove` show that no mutation breaks its rule.
  fn rules(before: State, after: State, edit tx: saved_state.Tx) {
    State { town, names, departures, spots, routines, listings } = after
    is_organizer = tx.role >= Role.organizer.rank()

    only_own_name = names.all_changes(before.names, (id, _, _) => id == tx.user_id)
    tx.guard_rule("only an organizer can set someone else's name", only_own_name or is_organizer)

    is_same_board = town == before.town
      and departures.all_changes(before.departures, (_, _, _) => false)
      and spots.all_changes(before.spots, (_, _, _) => false)
    kept_board =
      tx.keeps_rule("only an organizer can set up the board", is_organizer or is_same_board)
    proved require kept_board

    only_own_week = routines.all_changes(before.routines, (id, _, stored) => {
      id == tx.user_id and stored?.owner == id
    })

    kept_weeks = tx.keeps_rule("only its owner can change a week", only_own_week)
    proved require kept_weeks

    only_own_items = listings.all_changes(before.listings, (_, was, now) => {
      may_change_listing(tx.user_id, is_organizer, was, now)
    })

    kept_items = tx.keeps_rule("only its seller can post or edit an item", only_own_items)
    proved require kept_items
  }
}

// A listing is never removed, since handovers refer to it.
fn may_change_listing(user_id: Str, is_organizer: Bool, was: Listing?, now: Listing?) -> Bool {
  current = now else return false
  earlier = was else return current.seller_id == user_id
  if is_organizer and current == (Listing { ..earlier, status: :taken_down }) { return true }
  earlier.seller_id == user_id and current.seller_id == user_id and earlier.status != :taken_down
}
