// Why a proposal or a move can't go ahead. This is worked out each time and never saved, so either
// comes back to life when its obstacle goes, as when another buyer's handover is called off.
import server/backend { User }
import ./access
import ./handover { Handover }
import ./state { State }
import ./town_clock { TownClock }

pub table Obstacle | message: Str {
  item_gone        | "This item is no longer on offer."
  buyer_left       | "The buyer is no longer a member."
  seller_left      | "The seller is no longer a member."
  time_passed      | "That time has passed."
  too_far_off      | "A handover has to be within the next two weeks."
  clocks_change    | "The clocks go forward then, which leaves less than ten minutes."
  spot_closed      | "That spot has been closed."
  no_overlap       | "That time isn't in both of your weeks."
  item_promised    | "This item already has a confirmed handover."
}

// `:item_promised` is looked for last, so it means that nothing else is in the way.
pub fn find(db: State, user: User, proposal: Handover, clock: TownClock) -> Obstacle? {
  claim if result is none {
    access.is_in_both_weeks(db, user, proposal)
      and clock.is_ahead(proposal.terms.meeting)
      and db.is_open(proposal.terms.meeting.spot_id)
      and db.is_listed(proposal.item_id)
      and (proposal.stage is :confirmed or not db.is_promised(proposal.item_id))
      and not db.departures.has(proposal.buyer_id)
      and clock.coming_days().has(proposal.terms.meeting.date)
  }

  // Nothing else stands in a proposal's way.
  claim if db.is_listed(proposal.item_id)
      and not db.is_promised(proposal.item_id)
      and not db.departures.has(proposal.buyer_id)
      and clock.coming_days().has(proposal.terms.meeting.date)
      and clock.is_ahead(proposal.terms.meeting)
      and db.is_open(proposal.terms.meeting.spot_id)
      and access.is_in_both_weeks(db, user, proposal) {
    result is none
  }

  lasting = at_any_time(db, proposal)
  if lasting is some(obstacle) and obstacle is not :item_promised { return obstacle }

  meeting = proposal.terms.meeting
  if clock.has_begun(meeting) { return :time_passed }
  if not clock.coming_days().has(meeting.date) { return :too_far_off }
  if not clock.is_ahead(meeting) { return :clocks_change }
  if not db.is_open(meeting.spot_id) { return :spot_closed }
  if not access.is_in_both_weeks(db, user, proposal) { return :no_overlap }
  lasting
}

// What no other time or spot would get around.
pub fn at_any_time(db: State, saved: Handover) -> Obstacle? {
  listing = db.listings.get(saved.item_id) else return :item_gone
  availability = db.availability(saved.item_id, listing)
  if availability is not :on_offer | :promised { return :item_gone }
  if db.departures.has(saved.buyer_id) { return :buyer_left }
  if saved.stage is not :confirmed {
    return if availability is :promised { :item_promised } else { none }
  }

  // The promise is this handover's own, and `availability` looks no further than that.
  if db.departures.has(listing.seller_id) { return :seller_left }
  if listing.status is :listed { none } else { :item_gone }
}
