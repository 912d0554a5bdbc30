// The rules that every change to a handover has to follow, which rules.stet runs and explains. They
// say things in their own words, and not by calling what the mutations call, or one slip there
// would fool both.
part of state

// Whether `rule` is true of each handover that this change adds or edits. It's given the handover
// as it was, or none for a new one, and then as it is now.
inline fn all_handover_changes(
  before: State,
  after: State,
  rule: fn(Handover?, Handover) -> Bool,
) -> Bool {
  after.handovers.all_changes(before.handovers, (_, was, now) => {
    current = opened(now) else return true
    rule(opened(was), current)
  })
}

fn side_of(user_id: Str, deal: Handover) -> Side {
  if user_id == deal.buyer_id { :buyer } else { :seller }
}

// ## Steps

fn step_rules(before: State, after: State, edit tx: saved_state.Tx) {
  in_turn = after.handovers.all_changes(before.handovers, (_, was, now) => {
    current = opened(now) else return false  // A handover is never removed.
    earlier = opened(was) else return after.may_begin(tx.user_id, current)
    is_same_deal(earlier, current)
      and (is_undo(earlier, current) or may_step(tx.user_id, earlier, current))
  })

  kept_turns = tx.keeps_rule(
    "a handover keeps its item and its people, who each take only their own steps",
    in_turn,
  )
  proved require kept_turns

  not_early = all_handover_changes(before, after, (was, now) => {
    if now.stage is not :completed or was?.stage == :completed { return true }
    tx.user_id == now.seller_id or after.clock(tx.now).has_begun(now.terms.meeting)
  })

  kept_waiting = tx.keeps_rule("only the seller can complete a handover early", not_early)
  proved require kept_waiting
}

fn State.may_begin(self, user_id: Str, first: Handover) -> Bool {
  first.stage is :proposed
    and first.buyer_id == user_id
    and @listings.get(first.item_id)?.seller_id == first.seller_id
}

fn is_same_deal(was: Handover, now: Handover) -> Bool {
  was.item_id == now.item_id and was.buyer_id == now.buyer_id and was.seller_id == now.seller_id
}

// The terms change only when the buyer proposes afresh, or a suggestion is accepted.
fn may_step(user_id: Str, was: Handover, now: Handover) -> Bool {
  if not was.involves(user_id) { return false }
  if was.stage == now.stage and was.terms == now.terms { return true }
  if now.stage is :proposed {
    return user_id == was.buyer_id and was.stage is not :confirmed | :completed
  }

  if is_accepted_by(side_of(user_id, was), was, now) { return true }
  was.terms == now.terms and match (was.stage, now.stage) {
    (:proposed, :confirmed | :declined) => user_id == was.seller_id
    (:proposed | :confirmed, :called_off(by)) => by == side_of(user_id, was)
    (:confirmed, :completed) => true
    else => false
  }
}

// Whether it's now confirmed for the time that the other person suggested, on the same terms.
fn is_accepted_by(side: Side, was: Handover, now: Handover) -> Bool {
  waiting = was.suggestion else return false
  waiting.by != side
    and now.stage is :confirmed
    and now.terms == (Terms { ..was.terms, meeting: waiting.meeting })
}

// ## Ending and undoing

fn undo_rules(before: State, after: State, edit tx: saved_state.Tx) {
  true_endings = all_handover_changes(before, after, (was, now) => {
    ending = now.ending else return true
    earlier = was else return false
    if earlier.stage == now.stage { return earlier.ending == ending }
    was_confirmed = earlier.stage is :confirmed
    ending == (Ending { by: side_of(tx.user_id, earlier), at: tx.now, was_confirmed })
  })

  kept_endings =
    tx.keeps_rule("an ending says who ended a handover, when, and what it was", true_endings)
  proved require kept_endings

  own_undos = all_handover_changes(before, after, (was, now) => {
    earlier = was else return true
    not is_undo(earlier, now) or may_undo(tx.user_id, earlier, now, tx.now)
  })

  kept_undos =
    tx.keeps_rule("only whoever ended a handover puts it back as it was, in time", own_undos)
  proved require kept_undos
}

fn is_undo(was: Handover, now: Handover) -> Bool {
  was.undos_by_buyer != now.undos_by_buyer or was.undos_by_seller != now.undos_by_seller
}

// Nothing changes but the stage, which is what it was before, and the count of undos.
fn may_undo(user_id: Str, was: Handover, now: Handover, at: Moment) -> Bool {
  ending = was.ending else return false
  stage: Stage = if ending.was_confirmed { :confirmed } else { :proposed }
  Handover { undos_by_buyer, undos_by_seller, .. } = now
  was.involves(user_id)
    and ending.by == side_of(user_id, was)
    and at - ending.at < 10m
    and now == (Handover { ..was, stage, ending: none, undos_by_buyer, undos_by_seller })
}

// ## The time, the item and the price

fn agreement_rules(before: State, after: State, edit tx: saved_state.Tx) {
  suits_both = all_handover_changes(before, after, (was, now) => {
    not is_newly_agreed(was, now) or after.suits_both(now, tx.now)
  })

  kept_times =
    tx.keeps_rule("a newly agreed time is ahead, at an open spot, and in both weeks", suits_both)
  proved require kept_times

  // It's `invariants` that refuses to confirm an item that's already promised.
  on_offer = all_handover_changes(before, after, (was, now) => {
    if not is_newly_agreed(was, now) { return true }
    after.is_listed(now.item_id)
      and (now.stage is :confirmed or not before.is_promised(now.item_id))
  })

  kept_offers = tx.keeps_rule(
    "nothing is agreed for an item that's gone, or proposed for one that's promised",
    on_offer,
  )
  proved require kept_offers

  as_listed = all_handover_changes(before, after, (was, now) => {
    if now.stage is not :proposed or not is_newly_agreed(was, now) { return true }
    if was is some(earlier) and is_undo(earlier, now) { return true }
    after.listings.get(now.item_id)?.details == now.terms.details
      and now.terms.currency == after.town.currency
  })

  kept_details =
    tx.keeps_rule("a proposal has its item's details and the board's currency", as_listed)
  proved require kept_details
}

// Whether this time has just been proposed, confirmed, accepted or brought back.
fn is_newly_agreed(was: Handover?, now: Handover) -> Bool {
  now.stage is :proposed | :confirmed and (was?.stage != now.stage or was?.terms != now.terms)
}

pub fn State.suits_both(self, agreed: Handover, now: Moment) -> Bool {
  meeting = agreed.terms.meeting
  buyers_week = opened(@routines.get(agreed.buyer_id)) else return false
  sellers_week = opened(@routines.get(agreed.seller_id)) else return false
  buyers_week.covers(meeting)
    and sellers_week.covers(meeting)
    and @is_open(meeting.spot_id)
    and @clock(now).is_ahead(meeting)
}

// This doesn't call `availability`, as the mutations do, or one slip there would fool both.
pub fn State.is_listed(self, item_id: Str) -> Bool {
  listing = @listings.get(item_id) else return false
  listing.status is :listed and not @departures.has(listing.seller_id)
}

// ## Suggestions

fn suggestion_rules(before: State, after: State, edit tx: saved_state.Tx) {
  own_suggestions = all_handover_changes(before, after, (was, now) => {
    made = now.suggestion else return true
    earlier = was else return false
    (earlier.stage, earlier.terms) == (now.stage, now.terms)
      and (earlier.suggestion == made or before.may_suggest(tx.user_id, now, made, tx.now))
  })

  kept_suggestions = tx.keeps_rule(
    "a suggestion is its author's, suits both, and waits on an unchanged handover",
    own_suggestions,
  )
  proved require kept_suggestions
}

fn State.may_suggest(self, user_id: Str, deal: Handover, made: Suggestion, now: Moment) -> Bool {
  is_confirmed = deal.stage is :confirmed
  made.by == side_of(user_id, deal)
    and (is_confirmed or (made.by is :seller and not @is_promised(deal.item_id)))
    and @is_listed(deal.item_id)
    and not @departures.has(deal.buyer_id)
    and made.meeting != deal.terms.meeting
    and @suits_both(Handover { ..deal, terms: Terms { ..deal.terms, meeting: made.meeting } }, now)
}

// ## Messages

fn message_rules(before: State, after: State, edit tx: saved_state.Tx) {
  only_own_words = all_handover_changes(before, after, (was, now) => {
    earlier = was else return are_all_by(:buyer, now.messages)
    only_adds_own(side_of(tx.user_id, earlier), earlier.messages, now.messages)
  })

  kept_words = tx.keeps_rule("each person can only add messages of their own", only_own_words)
  proved require kept_words
}

fn only_adds_own(writer: Side, was: [Message], now: [Message]) -> Bool {
  was.size <= now.size and now[..was.size] == was and are_all_by(writer, now[was.size..])
}

fn are_all_by(writer: Side, messages: [Message]) -> Bool {
  messages.all(message => message.by == writer)
}

// ## Calendar files

fn calendar_rules(before: State, after: State, edit tx: saved_state.Tx) {
  later_versions = all_handover_changes(before, after, (was, now) => {
    earlier = was else return true
    keeps_calendar_right(before, earlier, after, now)
  })

  kept_versions = tx.keeps_rule("a new time or spot is a later calendar version", later_versions)
  proved require kept_versions
}

// A handover's version never goes down, and goes up whenever its event would be different.
fn keeps_calendar_right(before: State, was: Handover, after: State, now: Handover) -> Bool {
  spot_id = was.terms.meeting.spot_id
  is_same_event = now.terms.meeting == was.terms.meeting
    and after.town.zone == before.town.zone
    and (not before.spots.has(spot_id)
      or after.spots.get(spot_id)?.details.name == before.spots.get(spot_id)?.details.name)
  (earlier, later) = (before.calendar_version(was), after.calendar_version(now))
  later > earlier or (later == earlier and is_same_event)
}
