// The board, which ranks items by how soon the viewer and the seller will be at the same spot.
import text_search
import server/backend { Now, User }
import ../share/item_details { Category, ItemDetails }
import ../share/schedule { Meeting, Minute, WallTime }
import ../share/searching { Search }
import ./access
import ./items { Item }
import ./meeting_specs { begins_by }
import ./slots
import ./state { Listing, State }
import ./town_clock { TownClock }

pub data Filter {
  search: Search = "",
  category: Category? = none,
  spot_id: Text? = none,
  only_free: Bool = false,
}

// `next` is none if the two won't cross paths in the coming days.
pub data Entry { item: Item, next: Meeting? }

// `total` also counts the entries that are past the limit.
pub data Board { entries: List<Entry>, total: Int, now: WallTime }

export query list(user: User, db: State, now: Now, filter: Filter, limit: Size) -> Board {
  claim succeeds and result.entries.size == min(limit, result.total)
  claim succeeds and is_ranked(result.entries)
  claim succeeds
    and every entry in result.entries { is_right(entry, db, user, filter, db.clock(now)) }

  // If the user could collect a matching item, it's on the board, unless that's full of items that
  // they could collect at least as soon.
  claim every id: Text {
    every chance: Meeting {
      if succeeds and could_collect(db, user, id, chance, filter, db.clock(now)) {
        (any entry in result.entries { entry.item.id == id })
          or (result.entries.size == limit
            and every entry in result.entries { is_by(entry.next, chance) })
      }
    }
  }

  clock = db.clock(now)
  var entries = newest_first(db, user, filter, clock)
  total = entries.size
  sort_soonest_first(edit entries)
  entries.truncate(limit)
  Board { entries, total, now: clock.wall_time() }
}

fn newest_first(db: State, user: User, filter: Filter, clock: TownClock) -> List<Entry> {
  claim every entry in result { is_right(entry, db, user, filter, clock) }
  claim every id: Text {
    every chance: Meeting {
      if could_collect(db, user, id, chance, filter, clock) {
        any entry in result { entry.item.id == id }
      }
    }
  }

  offers = access.listings_on_offer(db, user).reversed()
  var entries = List<Entry>(), next_by_seller = Map<Text, Meeting?>()
  for done, (id, listing) in offers {
    invariant every seller_id, next in next_by_seller {
      is_soonest(next, db, user, seller_id, filter, clock)
    }

    invariant every entry in entries { is_right(entry, db, user, filter, clock) }
    invariant every i in 0..done {
      every chance: Meeting {
        if could_collect(db, user, offers[i].0, chance, filter, clock) {
          any entry in entries { entry.item.id == offers[i].0 }
        }
      }
    }

    if not filter.matches(listing.details) { continue }
    if not next_by_seller.has(listing.seller_id) {
      next_by_seller[listing.seller_id] = next_overlap(db, user, id, filter, clock)
    }

    next = next_by_seller.get(listing.seller_id) else none
    if next is none and filter.spot_id is not none { continue }
    entries.push(Entry { item: items.shown(db, user, id, listing), next })
  }

  entries
}

fn next_overlap(db: State, user: User, item_id: Str, filter: Filter, clock: TownClock) -> Meeting? {
  claim if db.listings.row(item_id) is some(offered) and access.is_offered(db, user, item_id) {
    is_soonest(result, db, user, offered.seller_id, filter, clock)
  }

  access.overlaps(db, user, item_id, clock).first_where(overlap => filter.allows(overlap))
}

// The page can't work out the slots, or which minutes are `skipped`, since it doesn't know when the
// town's clocks change.
pub data Overlap { whole: Meeting, slots: List<Meeting>, skipped: List<Minute> }

export query overlaps(user: User, db: State, now: Now, item_id: Text) -> List<Overlap> {
  claim succeeds
    and result.map(it => copy it.whole) == access.overlaps(db, user, item_id, db.clock(now))

  // Every handover that's suggested is in both people's times, and will have ten real minutes.
  claim succeeds and every overlap in result {
    every slot in overlap.slots {
      db.listings.row(item_id) is some(offered)
        and access.could_meet(db, user.id, offered.seller_id, slot, db.clock(now))
        and db.clock(now).is_ahead(slot)
    }
  }

  clock = db.clock(now)
  access.overlaps(db, user, item_id, clock).map(whole => Overlap {
    whole,
    slots: slots.within(whole, clock),
    skipped: slots.skipped(whole, clock),
  })
}

fn Filter.matches(self, details: ItemDetails) -> Bool {
  (@category is none or @category == details.category)
    and (not @only_free or details.price == 0)
    and (@search.is_empty() or has_words("{details.title} {details.description}", @search))
}

// `text_search.contains` would fold the text again for each word.
fn has_words(text: Str, search: Str) -> Bool {
  folded = text_search.fold(text)
  text_search.fold(search).split(' ').list().all(word => folded.contains(word))
}

expect has_words("Café table, PINE", " pine  cafe ") and not has_words("Café table", "cafe chair")

fn Filter.allows(self, overlap: Meeting) -> Bool { @spot_id is none or @spot_id == overlap.spot_id }

// Entries that tie keep their order.
fn sort_soonest_first(edit entries: List<Entry>) {
  claim is_permutation(entries, old entries)
  claim is_ranked(entries)

  entries.sort_by(entry => minutes_since_1970(entry.next))
}

fn minutes_since_1970(next: Meeting?) -> Int {
  meeting = next else return Int.max_value()
  meeting.date.day_number() * 24 * 60 + meeting.from
}

// ## What the claims mean

// It's a matching item that the user may buy, with their soonest chance to meet its seller.
spec fn is_right(entry: Entry, db: State, user: User, filter: Filter, clock: TownClock) -> Bool {
  db.listings.row(entry.item.id) is some(offered)
    and access.is_offered(db, user, entry.item.id)
    and entry.item.details == offered.details
    and filter.matches(offered.details)
    and is_soonest(entry.next, db, user, offered.seller_id, filter, clock)
}

// `next` suits both, and no time that does is sooner. If it's none, there's no such time.
spec fn is_soonest(
  next: Meeting?,
  db: State,
  user: User,
  seller_id: Str,
  filter: Filter,
  clock: TownClock,
) -> Bool {
  is_none_sooner = every chance: Meeting {
    if is_chance(db, user, seller_id, chance, filter, clock) { is_by(next, chance) }
  }

  shown = next else return is_none_sooner
  is_none_sooner
    and access.could_meet(db, user.id, seller_id, shown, clock)
    and filter.allows(shown)
    and clock.is_ahead(shown)
}

spec fn is_chance(
  db: State,
  user: User,
  seller_id: Str,
  chance: Meeting,
  filter: Filter,
  clock: TownClock,
) -> Bool {
  access.could_meet(db, user.id, seller_id, chance, clock)
    and filter.allows(chance)
    and clock.is_plainly_ahead(chance)
}

spec fn could_collect(
  db: State,
  user: User,
  item_id: Str,
  chance: Meeting,
  filter: Filter,
  clock: TownClock,
) -> Bool {
  db.listings.row(item_id) is some(offered)
    and access.is_offered(db, user, item_id)
    and filter.matches(offered.details)
    and is_chance(db, user, offered.seller_id, chance, filter, clock)
}

spec fn is_ranked(entries: [Entry]) -> Bool {
  every i, above in entries {
    every j, below in entries {
      if i < j and below.next is some(later) { is_by(above.next, later) }
    }
  }
}

spec fn is_by(next: Meeting?, other: Meeting) -> Bool {
  next is some(meeting) and begins_by(meeting, other)
}
