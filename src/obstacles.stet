// Why a handover can't be proposed, confirmed, moved or brought back. This is worked out each time
// and never saved, so an obstacle can go again, as when another buyer's handover is called off.
import server/backend { User }
import ./access
import ./handover { Handover }
import ./state { State }
import ./town_clock { TownClock }

pub table Obstacle | message: Str {
  item_gone        | "This item is no longer on offer."
  buyer_left       | "The buyer is no longer a member."
  seller_left      | "The seller is no longer a member."
  time_passed      | "That time has passed."
  too_far_off      | "A handover has to be within the next two weeks."
  clocks_change    | "The clocks go forward then, which leaves less than ten minutes."
  spot_closed      | "That spot has been closed."
  no_overlap       | "That time isn't in both of your weeks."
  item_promised    | "This item already has a confirmed handover."
}

// Most steps need an item that's promised to nobody. Only a confirmed handover that's being moved
// goes on under the promise that it has.
pub type Need = free_item | own_promise

pub fn need_to_move(saved: Handover) -> Need {
  if saved.stage is :confirmed { :own_promise } else { :free_item }
}

// This goes by the item, the people and the time in `deal`, and never by its stage.
// `:item_promised` is looked for last, so it means that nothing else is in the way.
pub fn find(db: State, user: User, deal: Handover, need: Need, clock: TownClock) -> Obstacle? {
  claim if result is none {
    access.is_in_both_weeks(db, user, deal)
      and clock.is_ahead(deal.terms.meeting)
      and db.is_open(deal.terms.meeting.spot_id)
      and db.is_listed(deal.item_id)
      and (need is :own_promise or not db.is_promised(deal.item_id))
      and not db.departures.has(deal.buyer_id)
      and clock.coming_days().has(deal.terms.meeting.date)
  }

  // Nothing else stands in the way.
  claim if db.is_listed(deal.item_id)
      and not db.is_promised(deal.item_id)
      and not db.departures.has(deal.buyer_id)
      and clock.coming_days().has(deal.terms.meeting.date)
      and clock.is_ahead(deal.terms.meeting)
      and db.is_open(deal.terms.meeting.spot_id)
      and access.is_in_both_weeks(db, user, deal) {
    result is none
  }

  lasting = at_any_time(db, deal, need)
  if lasting is some(obstacle) and obstacle is not :item_promised { return obstacle }

  meeting = deal.terms.meeting
  if clock.has_begun(meeting) { return :time_passed }
  if not clock.coming_days().has(meeting.date) { return :too_far_off }
  if not clock.is_ahead(meeting) { return :clocks_change }
  if not db.is_open(meeting.spot_id) { return :spot_closed }
  if not access.is_in_both_weeks(db, user, deal) { return :no_overlap }
  lasting
}

// What no other time or spot would get around.
pub fn at_any_time(db: State, deal: Handover, need: Need) -> Obstacle? {
  listing = db.listings.get(deal.item_id) else return :item_gone
  availability = db.availability(deal.item_id, listing)
  if availability is not :on_offer | :promised { return :item_gone }
  if db.departures.has(deal.buyer_id) { return :buyer_left }
  if need is :free_item {
    return if availability is :promised { :item_promised } else { none }
  }

  // The promise is this handover's own, and `availability` looks no further than that.
  if db.departures.has(listing.seller_id) { return :seller_left }
  if listing.status is :listed { none } else { :item_gone }
}
