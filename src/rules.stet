// The rules that every change to the saved data has to follow. NOTES.md has them in words.
part of state

pub State is saved_state.Stored {
  keeps_members = true
  keeps_jobs = true
  keeps_files = true
  staff_role = Role.organizer.rank()  // The lowest rank for an export that takes `Staff`.

  // This runs after every change, whichever mutation, job or sign-up made it. If a rule is broken,
  // nothing is saved. Each `proved require` has `stet prove` show that no mutation breaks its rule.
  fn rules(before: State, after: State, edit tx: saved_state.Tx) {
    State {
      town,
      names,
      departures,
      spots,
      routines,
      listings,
      handovers,
      currency_of_old_terms,
      calendar_revision,
    } = after

    is_organizer = tx.role >= Role.organizer.rank()

    only_own_name = names.all_changes(before.names, (id, _, _) => id == tx.user_id)
    tx.guard_rule("only an organizer can set someone else's name", only_own_name or is_organizer)

    only_free_names = names.all_changes(before.names, (_, was, now) => {
      name = now else return true
      is_respelled = was is some(earlier) and naming.key_of(earlier) == naming.key_of(name)
      is_respelled or after.count_named(name) <= 1
    })

    kept_names = tx.keeps_rule("nobody takes a name that another account has", only_free_names)
    proved require kept_names

    is_same_board = town == before.town
      and currency_of_old_terms == before.currency_of_old_terms
      and calendar_revision == before.calendar_revision
      and departures.all_changes(before.departures, (_, _, _) => false)
      and spots.all_changes(before.spots, (_, _, _) => false)
    kept_board =
      tx.keeps_rule("only an organizer can set up the board", is_organizer or is_same_board)
    proved require kept_board

    spots_stay = spots.all_changes(before.spots, (_, _, now) => now is not none)
    kept_spots = tx.keeps_rule("a spot is never removed", spots_stay)
    proved require kept_spots

    only_own_week = routines.all_changes(before.routines, (id, _, stored) => {
      id == tx.user_id and stored?.owner == id
    })

    kept_weeks = tx.keeps_rule("only its owner can change a week", only_own_week)
    proved require kept_weeks

    only_own_items = listings.all_changes(before.listings, (_, was, now) => {
      may_change_listing(tx.user_id, is_organizer, was, now)
    })

    kept_items = tx.keeps_rule("only its seller can post or edit an item", only_own_items)
    proved require kept_items

    promises_stand = listings.all_changes(before.listings, (id, was, now) => {
      was is none or not before.is_promised(id) or now?.status == :taken_down
    })

    kept_promises = tx.keeps_rule("a promised item can't be edited or withdrawn", promises_stand)
    proved require kept_promises

    in_turn = handovers.all_changes(before.handovers, (_, was, now) => {
      current = opened(now) else return false
      earlier = opened(was) else return after.may_begin(tx.user_id, current)
      is_same_deal(earlier, current)
        and (is_undo(earlier, current) or may_step(tx.user_id, earlier, current))
    })

    kept_turns = tx.keeps_rule("only the buyer proposes, and only the seller confirms", in_turn)
    proved require kept_turns

    true_endings = handovers.all_changes(before.handovers, (_, was, now) => {
      current = opened(now) else return true
      ending = current.ending else return true
      earlier = opened(was) else return false
      if earlier.stage == current.stage { return earlier.ending == ending }
      was_confirmed = earlier.stage is :confirmed
      ending == (Ending { by: side_of(tx.user_id, earlier), at: tx.now, was_confirmed })
    })

    kept_endings =
      tx.keeps_rule("an ending says who ended a handover, when, and what it was", true_endings)
    proved require kept_endings

    own_undos = handovers.all_changes(before.handovers, (_, was, now) => {
      current = opened(now) else return true
      earlier = opened(was) else return true
      not is_undo(earlier, current) or may_undo(tx.user_id, earlier, current, tx.now)
    })

    kept_undos =
      tx.keeps_rule("only whoever ended a handover puts it back as it was, in time", own_undos)
    proved require kept_undos

    suits_both = handovers.all_changes(before.handovers, (_, was, now) => {
      current = opened(now) else return true
      not is_newly_agreed(opened(was), current) or after.suits_both(current, tx.now)
    })

    kept_times =
      tx.keeps_rule("a handover is ahead, at an open spot, and in both weeks", suits_both)
    proved require kept_times

    own_suggestions = handovers.all_changes(before.handovers, (_, was, now) => {
      current = opened(now) else return true
      made = current.suggestion else return true
      earlier = opened(was) else return false
      (earlier.stage, earlier.terms) == (current.stage, current.terms)
        and (earlier.suggestion == made or before.may_suggest(tx.user_id, current, made, tx.now))
    })

    kept_suggestions = tx.keeps_rule(
      "a suggestion is its author's, suits both, and waits on an unchanged handover",
      own_suggestions,
    )
    proved require kept_suggestions

    as_listed = handovers.all_changes(before.handovers, (_, was, now) => {
      current = opened(now) else return true
      if current.stage is not :proposed or not is_newly_agreed(opened(was), current) { return true }
      if opened(was) is some(earlier) and is_undo(earlier, current) { return true }
      listings.get(current.item_id)?.details == current.terms.details
        and current.terms.currency == town.currency
    })

    kept_details = tx.keeps_rule("a proposal has its item's title and price", as_listed)
    proved require kept_details

    // No change, to the settings or to anything else, puts the same terms in another currency.
    if not tx.skips_proof {
      proved require every terms: Terms { after.currency_of(terms) == before.currency_of(terms) }
    }

    // It's `invariants` that refuses to confirm an item that's already promised.
    on_offer = handovers.all_changes(before.handovers, (_, was, now) => {
      current = opened(now) else return true
      if not is_newly_agreed(opened(was), current) { return true }
      after.is_listed(current.item_id)
        and (current.stage is :confirmed or not before.is_promised(current.item_id))
    })

    kept_offers = tx.keeps_rule("only an item that's on offer is proposed or confirmed", on_offer)
    proved require kept_offers

    not_early = handovers.all_changes(before.handovers, (_, was, now) => {
      current = opened(now) else return true
      if current.stage is not :completed or opened(was)?.stage == :completed { return true }
      tx.user_id == current.seller_id or after.clock(tx.now).has_begun(current.terms.meeting)
    })

    kept_waiting = tx.keeps_rule("only the seller can complete a handover early", not_early)
    proved require kept_waiting

    only_own_words = handovers.all_changes(before.handovers, (_, was, now) => {
      current = opened(now) else return true
      earlier = opened(was) else return are_all_by(:buyer, current.messages)
      only_adds_own(side_of(tx.user_id, earlier), earlier.messages, current.messages)
    })

    kept_words = tx.keeps_rule("each person can only add messages of their own", only_own_words)
    proved require kept_words

    later_versions = handovers.all_changes(before.handovers, (_, was, now) => {
      current = opened(now) else return true
      earlier = opened(was) else return true
      keeps_calendar_right(before, earlier, after, current)
    })

    kept_versions = tx.keeps_rule("a new time or spot is a later calendar version", later_versions)
    proved require kept_versions

    // So it is when the handover's own row stays as it was, as in a change of zone.
    if not tx.skips_proof {
      proved require every saved: Handover { keeps_calendar_right(before, saved, after, saved) }
    }
  }

  // This is also tested on all of the rows when a new release starts.
  fn invariants(before: State, after: State, edit checks: saved_state.Checks) {
    only_one = after.handovers.all_changes(before.handovers, (_, was, now) => {
      current = opened(now) else return true
      not is_newly_promised(opened(was), current) or after.promise_count(current.item_id) <= 1
    })

    kept_one = checks.keeps_rule("an item has only one confirmed handover", only_one)
    proved require kept_one
  }
}

// A listing is never removed, since handovers refer to it.
fn may_change_listing(user_id: Str, is_organizer: Bool, was: Listing?, now: Listing?) -> Bool {
  current = now else return false
  earlier = was else return current.seller_id == user_id
  if current.status is :taken_down {
    return is_organizer and current == (Listing { ..earlier, status: :taken_down })
  }

  earlier.seller_id == user_id and current.seller_id == user_id and earlier.status != :taken_down
}

fn opened<T: Copy + Owned>(stored: Private<T>?) -> T? {
  row = try stored
  row.read(private_rows.read_as(row.owner))
}

pub spec fn State.saved_handover(self, id: Str) -> Handover? { opened(@handovers.row(id)) }

// A handover's version never goes down, and goes up whenever its event would be different.
fn keeps_calendar_right(before: State, was: Handover, after: State, now: Handover) -> Bool {
  spot_id = was.terms.meeting.spot_id
  is_same_event = now.terms.meeting == was.terms.meeting
    and after.town.zone == before.town.zone
    and (not before.spots.has(spot_id)
      or after.spots.get(spot_id)?.details.name == before.spots.get(spot_id)?.details.name)
  (earlier, later) = (before.calendar_version(was), after.calendar_version(now))
  later > earlier or (later == earlier and is_same_event)
}

fn State.may_begin(self, user_id: Str, first: Handover) -> Bool {
  first.stage is :proposed
    and first.buyer_id == user_id
    and @listings.get(first.item_id)?.seller_id == first.seller_id
}

// This doesn't call `availability`, as the mutations do, or one slip there would fool both.
pub fn State.is_listed(self, item_id: Str) -> Bool {
  listing = @listings.get(item_id) else return false
  listing.status is :listed and not @departures.has(listing.seller_id)
}

fn is_same_deal(was: Handover, now: Handover) -> Bool {
  was.item_id == now.item_id and was.buyer_id == now.buyer_id and was.seller_id == now.seller_id
}

// The terms change only when the buyer proposes afresh, or a suggestion is accepted.
fn may_step(user_id: Str, was: Handover, now: Handover) -> Bool {
  if not was.involves(user_id) { return false }
  if was.stage == now.stage and was.terms == now.terms { return true }
  if now.stage is :proposed {
    return user_id == was.buyer_id and was.stage is not :confirmed | :completed
  }

  if is_accepted_by(side_of(user_id, was), was, now) { return true }
  was.terms == now.terms and match (was.stage, now.stage) {
    (:proposed, :confirmed | :declined) => user_id == was.seller_id
    (:proposed | :confirmed, :called_off(by)) => by == side_of(user_id, was)
    (:confirmed, :completed) => true
    else => false
  }
}

// Whether it's now confirmed for the time that the other person suggested, on the same terms.
fn is_accepted_by(side: Side, was: Handover, now: Handover) -> Bool {
  waiting = was.suggestion else return false
  waiting.by != side
    and now.stage is :confirmed
    and now.terms == (Terms { ..was.terms, meeting: waiting.meeting })
}

fn is_undo(was: Handover, now: Handover) -> Bool {
  was.undos_by_buyer != now.undos_by_buyer or was.undos_by_seller != now.undos_by_seller
}

// Nothing changes but the stage, which is what it was before, and the count of undos.
fn may_undo(user_id: Str, was: Handover, now: Handover, at: Moment) -> Bool {
  ending = was.ending else return false
  stage: Stage = if ending.was_confirmed { :confirmed } else { :proposed }
  Handover { undos_by_buyer, undos_by_seller, .. } = now
  was.involves(user_id)
    and ending.by == side_of(user_id, was)
    and at - ending.at < 10m
    and now == (Handover { ..was, stage, ending: none, undos_by_buyer, undos_by_seller })
}

fn State.may_suggest(self, user_id: Str, deal: Handover, made: Suggestion, now: Moment) -> Bool {
  is_confirmed = deal.stage is :confirmed
  made.by == side_of(user_id, deal)
    and (is_confirmed or (made.by is :seller and not @is_promised(deal.item_id)))
    and @is_listed(deal.item_id)
    and not @departures.has(deal.buyer_id)
    and made.meeting != deal.terms.meeting
    and @suits_both(Handover { ..deal, terms: Terms { ..deal.terms, meeting: made.meeting } }, now)
}

fn side_of(user_id: Str, deal: Handover) -> Side {
  if user_id == deal.buyer_id { :buyer } else { :seller }
}

fn only_adds_own(writer: Side, was: [Message], now: [Message]) -> Bool {
  was.size <= now.size and now[..was.size] == was and are_all_by(writer, now[was.size..])
}

fn are_all_by(writer: Side, messages: [Message]) -> Bool {
  messages.all(message => message.by == writer)
}

// Whether this time has just been proposed, confirmed, accepted or brought back.
fn is_newly_agreed(was: Handover?, now: Handover) -> Bool {
  now.stage is :proposed | :confirmed and (was?.stage != now.stage or was?.terms != now.terms)
}

fn is_newly_promised(was: Handover?, now: Handover) -> Bool {
  if now.stage is not :confirmed | :completed { return false }
  earlier = was else return true
  earlier.item_id != now.item_id or earlier.stage is not :confirmed | :completed
}

pub fn State.suits_both(self, agreed: Handover, now: Moment) -> Bool {
  meeting = agreed.terms.meeting
  buyers_week = opened(@routines.get(agreed.buyer_id)) else return false
  sellers_week = opened(@routines.get(agreed.seller_id)) else return false
  buyers_week.covers(meeting)
    and sellers_week.covers(meeting)
    and @is_open(meeting.spot_id)
    and @clock(now).is_ahead(meeting)
}
