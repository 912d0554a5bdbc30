// Proposing a handover, confirming it, calling it off, undoing that and completing it.
part arranging_claims

import calls { Seen }
import server/backend { Tx, User }
import server/private_rows { Private }
import ../share/item_details { ItemDetails }
import ../share/schedule { Meeting }
import ./access
import ./handover { Handover, Terms }
import ./handover_mail { tell_other }
import ./obstacles { Need }
import ./state { State }

pub type Stage = handover.Stage

// A handover as someone saw it when they decided. A mutation refuses if any of it has changed
// since.
pub data Plan {
  id: Text,
  stage: Stage,
  details: ItemDetails,
  currency: Text,
  meeting: Meeting,
  proposal_count: Int,
  move_count: Int,
  undo_count: Int,
}

pub fn plan_of(db: State, id: Str, saved: Handover) -> Plan {
  Terms { details, meeting, .. } = saved.terms
  currency = db.currency_of(saved.terms)
  Handover { stage, proposal_count, move_count, .. } = saved
  Plan {
    id,
    stage,
    details,
    currency,
    meeting,
    proposal_count,
    move_count,
    undo_count: saved.undo_count(),
  }
}

// An item as a buyer saw it when they proposed.
pub data Offer { details: ItemDetails, currency: Text }

// This keeps a buyer who has been declined from asking without end.
const max_proposals = 10

// This replaces the buyer's earlier proposal for the item, if they have one.
export mutation propose(
  user: User,
  edit db: State,
  edit tx: Tx,
  item_id: Text,
  seen: Seen<Offer>,
  meeting: Meeting,
) {
  listing = access.listing_to_buy(db, user, item_id)
  seen.check_unchanged(Offer { details: listing.details, currency: db.town.currency })
  terms = Terms { details: listing.details, meeting, currency: db.town.currency }
  if access.own_proposal(db, user, item_id) is some((id, earlier)) {
    proposal = proposed_again(earlier, terms)
    check_can_go_ahead(db, user, proposal, :free_item, tx.now)
    tell_other(edit tx, proposal, :proposed)
    save(edit db, id, proposal)
  } else {
    proposal = Handover { item_id, buyer_id: user.id, seller_id: listing.seller_id, terms }
    check_can_go_ahead(db, user, proposal, :free_item, tx.now)
    tell_other(edit tx, proposal, :proposed)
    db.handovers.insert(tx.new_id(), Private(user.id, proposal))
  }
}

fn proposed_again(earlier: Handover, terms: Terms) -> Handover {
  if earlier.stage is :confirmed | :completed {
    fail calls.invalid("The seller has already confirmed your handover.")
  }

  if earlier.proposal_count >= max_proposals {
    fail calls.invalid("You've made {max_proposals} proposals for this item, which is the limit.")
  }

  Handover { ..earlier.at_stage(:proposed), terms, proposal_count: earlier.proposal_count + 1 }
}

export mutation confirm(user: User, edit db: State, edit tx: Tx, seen: Seen<Plan>) {
  saved = as_seen(db, user, seen, :answer, tx.now)
  check_can_go_ahead(db, user, saved, :free_item, tx.now)

  // The `prove` lines show the rules that this is the only confirmed handover of a listed item.
  spec item_id = saved.item_id
  prove db.promise_count(item_id) <= 0
  tell_other(edit tx, saved, :confirmed)
  save(edit db, seen.value.id, saved.at_stage(:confirmed))
  prove db.promise_count(item_id) <= 1
  prove db.is_listed(item_id)
}

export mutation decline(user: User, edit db: State, edit tx: Tx, seen: Seen<Plan>) {
  saved = as_seen(db, user, seen, :answer, tx.now)
  tell_other(edit tx, saved, :declined)
  save(edit db, seen.value.id, saved.ended(:declined, :seller, tx.now))
}

export mutation call_off(user: User, edit db: State, edit tx: Tx, seen: Seen<Plan>) {
  saved = as_seen(db, user, seen, :call_off, tx.now)
  by = access.side(user, saved)
  tell_other(edit tx, saved, :called_off)
  save(edit db, seen.value.id, saved.ended(:called_off(by), by, tx.now))
}

// Brings back a handover that the user has just declined or called off.
export mutation undo(user: User, edit db: State, edit tx: Tx, seen: Seen<Plan>) {
  saved = access.own_handover(db, user, seen.value.id)
  ending = saved.ending else fail calls.forbidden(why_no_undo(saved.stage))
  if access.undo_refusal(user, saved, ending, tx.now) is some(reason) {
    fail calls.forbidden(reason)
  }

  seen.check_unchanged(plan_of(db, seen.value.id, saved))

  var restored = saved.at_stage(if ending.was_confirmed { :confirmed } else { :proposed })
  restored.undos_by(ending.by) += 1

  // The item hasn't been held meanwhile, even for a handover that was confirmed.
  check_can_go_ahead(db, user, restored, :free_item, tx.now)
  tell_other(edit tx, restored, if ending.was_confirmed { :handover_back } else { :proposal_back })
  save(edit db, seen.value.id, restored)
}

table why_no_undo(stage: Stage) -> Str {
  :proposed                   => "There's a proposal for this handover now, so there's nothing to undo."
  :confirmed                  => "This handover is confirmed, so there's nothing to undo."
  :completed                  => "Marking an item as handed over can't be undone."
  :declined or :called_off(_) => "This handover ended before the board had Undo."
}

export mutation complete(user: User, edit db: State, edit tx: Tx, seen: Seen<Plan>) {
  saved = as_seen(db, user, seen, :complete, tx.now)
  tell_other(edit tx, saved, :completed)
  save(edit db, seen.value.id, saved.at_stage(:completed))
}

// Returns the saved handover, if it's still as the user saw it and they may take this step.
pub fn as_seen(
  db: State,
  user: User,
  seen: Seen<Plan>,
  step: access.Step,
  now: Moment,
) -> Handover {
  claim if succeeds {
    db.saved_handover(seen.value.id) == result and result.involves(user.id)
  }

  claim if succeeds and step is :answer {
    result.stage is :proposed and result.seller_id == user.id
  }

  saved = access.own_handover(db, user, seen.value.id)
  seen.check_unchanged(plan_of(db, seen.value.id, saved))
  if access.step_refusal(user, saved, step, db.clock(now)) is some(reason) {
    fail calls.forbidden(reason)
  }

  saved
}

pub fn check_can_go_ahead(db: State, user: User, deal: Handover, need: Need, now: Moment) {
  claim if succeeds {
    db.suits_both(deal, now)
      and db.is_listed(deal.item_id)
      and (need is :own_promise or not db.is_promised(deal.item_id))
  }

  if obstacles.find(db, user, deal, need, db.clock(now)) is some(obstacle) {
    fail calls.invalid(obstacle.message)
  }
}

pub fn save(edit db: State, id: Str, changed: Handover) {
  claim db.saved_handover(id) == changed
  claim db.handovers.differs_only_at(old db.handovers, id)

  db.handovers.put(id, Private(changed.buyer_id, changed))
}
