// The board, which ranks items by how soon the viewer and the seller will be at the same spot.
import text_search
import server/backend { Now, User }
import ../share/item_details { Category, ItemDetails }
import ../share/schedule { Meeting, WallTime }
import ./access
import ./items { Item }
import ./meeting_specs { begins_by }
import ./state { Listing, State }

pub data Filter {
  search: Text = "",
  category: Category? = none,
  spot_id: Text? = none,
  only_free: Bool = false,
}

// `next` is none if the two won't cross paths in the coming days.
pub data Entry { item: Item, next: Meeting? }

// `total` also counts the entries that are past the limit.
pub data Board { entries: List<Entry>, total: Int, now: WallTime }

export query list(user: User, db: State, now: Now, filter: Filter, limit: Size) -> Board {
  clock = db.clock(now)
  var entries = List<Entry>(), next_by_seller = Map<Text, Meeting?>()
  for (id, listing) in access.listings_on_offer(db, user).reversed() {
    if not filter.matches(listing.details) { continue }
    if not next_by_seller.has(listing.seller_id) {
      overlaps = access.overlaps(db, user, id, clock)
      next_by_seller[listing.seller_id] = overlaps.first_where(overlap => filter.allows(overlap))
    }

    next = next_by_seller.get(listing.seller_id) else none
    if next is none and filter.spot_id is not none { continue }
    entries.push(Entry { item: items.shown(db, user, id, listing), next })
  }

  total = entries.size
  sort_soonest_first(edit entries)
  entries.truncate(limit)
  Board { entries, total, now: clock.wall_time() }
}

export query overlaps(user: User, db: State, now: Now, item_id: Text) -> List<Meeting> {
  access.overlaps(db, user, item_id, db.clock(now))
}

fn Filter.matches(self, details: ItemDetails) -> Bool {
  text = "{details.title} {details.description}"
  (@category is none or @category == details.category)
    and (not @only_free or details.price == 0)
    and @search.split(' ').list().all(word => text_search.contains(text, word))
}

fn Filter.allows(self, overlap: Meeting) -> Bool { @spot_id is none or @spot_id == overlap.spot_id }

// Entries that tie keep their order.
fn sort_soonest_first(edit entries: List<Entry>) {
  claim is_permutation(entries, old entries)
  claim every i in 1..entries.size {
    if entries[i].next is some(later) {
      entries[i - 1].next is some(sooner) and begins_by(sooner, later)
    }
  }

  entries.sort_by(entry => minutes_since_1970(entry.next))
}

fn minutes_since_1970(next: Meeting?) -> Int {
  meeting = next else return Int.max_value()
  meeting.date.day_number() * 24 * 60 + meeting.from
}
