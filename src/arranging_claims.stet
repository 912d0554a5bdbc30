// What's proved about a request to propose, confirm or undo. The saved rules can't say this, since
// they see neither the request nor a refusal.
//
// Nothing calls these functions. If their claims were on the mutations themselves, the rules'
// proofs would go by those claims, and no longer look inside.
part of arranging

pub fn proposing(
  user: User,
  edit db: State,
  edit tx: Tx,
  item_id: Text,
  seen: Seen<Offer>,
  meeting: Meeting,
) {
  // What's saved is the time that the buyer chose, and the item and currency on their screen.
  claim every id: Text {
    if db.saved_handover(id) != (old db).saved_handover(id) {
      db.saved_handover(id) is some(made)
        and made.stage is :proposed
        and made.item_id == item_id
        and made.buyer_id == user.id
        and (made.terms.details, made.terms.meeting) == (seen.value.details, meeting)
        and made.terms.currency == seen.value.currency
    }
  }

  // A buyer who is told that it's sent has a proposal waiting.
  claim if succeeds {
    any id: Text {
      db.saved_handover(id) is some(made)
        and (made.item_id, made.buyer_id, made.stage) == (item_id, user.id, :proposed)
        and made.terms.meeting == meeting
    }
  }

  propose(user, edit db, edit tx, item_id, seen, meeting)
}

pub fn confirming(user: User, edit db: State, edit tx: Tx, seen: Seen<Plan>) {
  // A seller is held only to what was on their screen, even if the buyer has proposed again since.
  claim if succeeds {
    db.saved_handover(seen.value.id) is some(agreed)
      and agreed.stage is :confirmed
      and (agreed.terms.details, agreed.terms.meeting) == (seen.value.details, seen.value.meeting)
      and db.currency_of(agreed.terms) == seen.value.currency
  }

  claim if succeeds { nobody_else_has_item(db, seen.value.id) }

  proof promises_are_counted(db)
  confirm(user, edit db, edit tx, seen)
}

pub fn undoing(user: User, edit db: State, edit tx: Tx, seen: Seen<Plan>) {
  spec plan = seen.value

  // The user ended it under ten minutes ago, and this is at most their third undo.
  claim if succeeds {
    (old db).saved_handover(plan.id) is some(earlier)
      and earlier.ending is some(ending)
      and user.id == (if ending.by is :buyer { earlier.buyer_id } else { earlier.seller_id })
      and old tx.now - ending.at < 10m
      and db.saved_handover(plan.id) is some(back)
      and if ending.by is :buyer {
        back.undos_by_buyer == earlier.undos_by_buyer + 1 and back.undos_by_buyer <= 3
      } else {
        back.undos_by_seller == earlier.undos_by_seller + 1 and back.undos_by_seller <= 3
      }
  }

  // Nobody else's handover changes.
  claim every other_id: Text {
    if other_id != plan.id {
      db.saved_handover(other_id) == (old db).saved_handover(other_id)
    }
  }

  claim if succeeds { nobody_else_has_item(db, plan.id) }

  proof promises_are_counted(db)
  undo(user, edit db, edit tx, seen)
}

// One person ends a handover, and then anyone tries to undo that. This doesn't go by the `Ending`
// that's saved in between.
pub fn slipping_and_undoing(
  slipper: User,
  undoer: User,
  edit db: State,
  edit slip: Tx,
  edit later: Tx,
  standing: Seen<Plan>,
  ended: Seen<Plan>,
  is_declined: Bool,
) {
  claim if succeeds and ended.value.id == standing.value.id {
    undoer.id == slipper.id
      and old later.now - old slip.now < 10m
      and (old db).saved_handover(standing.value.id) is some(was)
      and db.saved_handover(standing.value.id) is some(back)
      and (back.stage, back.terms, back.messages) == (was.stage, was.terms, was.messages)
      and (back.proposal_count, back.suggestions_by_buyer, back.suggestions_by_seller)
        == (was.proposal_count, was.suggestions_by_buyer, was.suggestions_by_seller)
      and back.suggestion is none
  }

  if is_declined {
    decline(slipper, edit db, edit slip, standing)
  } else {
    call_off(slipper, edit db, edit slip, standing)
  }

  undo(undoer, edit db, edit later, ended)
}

// No other handover of this one's item is confirmed or completed, so nobody turns up in vain. This
// reads the handovers themselves, and not the index by which the code and the saved rule count
// them.
pub spec fn nobody_else_has_item(db: State, id: Text) -> Bool {
  every other_id: Text {
    if other_id != id and db.saved_handover(other_id) is some(other) {
      other.stage is not :confirmed | :completed or db.saved_handover(id)?.item_id != other.item_id
    }
  }
}

// That index misses no promise.
pub proof fn promises_are_counted(db: State) {
  claim every id: Text {
    if db.saved_handover(id) is some(saved) and saved.stage is :confirmed | :completed {
      db.is_promised(saved.item_id)
    }
  }
}
