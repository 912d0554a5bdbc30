// What the server saves. Rows are held in memory, and each change is synced to a log on disk before
// the reply is sent.
part rules
part handover_rules

import unicode
import server/attachments
import server/backend_uploads { SavedFile }
import server/members
import server/private_rows { Private }
import server/saved_state
import server/store
import ../share/item_details { ItemDetails }
import ../share/spot_details { SpotDetails }
import ../share/town_settings { Currency, TownName }
import ./handover { Ending, Handover, HandoverIndexes, Message, Side, Stage, Suggestion, Terms }
import ./naming
import ./roles { Role }
import ./routine { Routine }
import ./town_clock { TownClock }

// A form shows the message that follows each `where`.
pub type UserName = Text
  where not it.is_blank() and it.char_count() <= 100, "Enter a name of up to 100 characters."

// This isn't a unique index, since an earlier release let members share a name.
pub data NameIndexes { name: store.Index<Text> }

pub NameIndexes is store.Indexes<Text, UserName> {
  fn add_keys(edit self, _id: Text, name: UserName) { @name.add(naming.key_of(name)) }
}

// Everyone meets in person, so all times are on the clocks of one `zone`, such as Europe/London.
pub data Town {
  name: TownName = "Our neighborhood",
  zone: Text = "UTC",
  currency: Currency = "USD",
  is_invitation_only: Bool = false,
}

// A spot is closed and never removed, since weeks and handovers refer to it.
pub data Spot { details: SpotDetails, is_open: Bool = true }

pub data SpotIndexes { name: store.Index<Text> }

pub SpotIndexes is store.Indexes<Text, Spot> {
  fn add_keys(edit self, _id: Text, spot: Spot) {
    @name.add_unique(unicode.name_key(spot.details.name))
  }
}

// A seller can put back what they've withdrawn, but not what an organizer has taken down.
pub type ListingStatus = listed | withdrawn | taken_down

// A new photo gets a new `id`, so that browsers don't go on showing the old one.
pub data Photo { id: Text, file: SavedFile }

pub data Listing {
  seller_id: Text,
  details: ItemDetails,
  posted_at: Moment,
  status: ListingStatus = :listed,
  photo: Photo? = none,
}

pub data ListingIndexes { seller: store.Index<Text> }

pub ListingIndexes is store.Indexes<Text, Listing> {
  fn add_keys(edit self, _id: Text, listing: Listing) { @seller.add(listing.seller_id) }
}

// Only access.stet and the rules can look inside the rows that are Private.
pub type State {
  pub town: Town = Town {},

  // By user id. Show these to others, and not email addresses.
  pub names: store.Table<Text, UserName, store.InMemory, NameIndexes> = store.Table(),

  // When each disabled member was disabled. It's kept here because a query can't read accounts.
  pub departures: store.Table<Text, Moment> = store.Table(),
  pub spots: store.Table<Text, Spot, store.InMemory, SpotIndexes> = store.Table(),
  pub routines: store.Table<Text, Private<Routine>> = store.Table(),  // by user id
  pub listings: store.Table<Text, Listing, store.InMemory, ListingIndexes> = store.Table(),
  pub handovers: store.Table<Text, Private<Handover>, store.InMemory, HandoverIndexes> =
    store.Table(),

  // For terms that have no currency of their own. It's none until the settings are next saved.
  pub currency_of_old_terms: Currency? = none,

  // How often the zone or a spot's name has changed. Each alters events, but no handover's row.
  pub calendar_revision: Int = 0,
}

pub State is store.Tables

pub fn State.clock(self, now: Moment) -> TownClock { TownClock(@town.zone, now) }

// Nobody can join a board that has no accounts, and adding its first admin turns the setting on.
pub fn State.is_invitation_only(self) -> Bool { @town.is_invitation_only or @names.size() == 0 }

pub fn State.count_named(self, name: Str) -> Int {
  @names.count_by(it => it.name, naming.key_of(name))
}

pub fn State.is_open(self, spot_id: Str) -> Bool { @spots.get(spot_id)?.is_open == true }

pub fn State.currency_of(self, terms: Terms) -> Currency {
  terms.currency else @currency_of_old_terms else @town.currency
}

// A calendar replaces a handover's event only with one that has a higher version. Earlier releases
// gave `move_count` alone, so this is higher than any of theirs.
pub fn State.calendar_version(self, saved: Handover) -> i128 {
  i128(saved.proposal_count) + saved.move_count + @calendar_revision
}

pub type Availability = on_offer | promised | sold | withdrawn | taken_down

// This is worked out from the handovers, so the two can't disagree.
pub fn State.availability(self, id: Str, listing: Listing) -> Availability {
  if listing.status is :taken_down { return :taken_down }
  if @is_promised(id) {
    return if @handovers.count_by(it => it.sold_item, id) > 0 { :sold } else { :promised }
  }

  is_withdrawn = listing.status is :withdrawn or @departures.has(listing.seller_id)
  if is_withdrawn { :withdrawn } else { :on_offer }
}

pub fn State.is_promised(self, item_id: Str) -> Bool { @promise_count(item_id) > 0 }

pub fn State.promise_count(self, item_id: Str) -> Int {
  @handovers.count_by(it => it.promised_item, item_id)
}

pub const database = saved_state.Database<State>.new()

// Users sign in with an email address that they've shown is theirs. Their session is in a cookie.
pub const store_options: saved_state.Options = saved_state.Options {
  files: attachments.Options { max_bytes_per_owner: 200_000_000, max_files_per_owner: 2_000 },
  members: members.Options {
    token_transport: :cookie,
    names: :confirmed_emails,
    // This lets admins demote or disable each other, so that one who leaves can be removed.
    top_role: Role.admin.rank(),
  },
}
