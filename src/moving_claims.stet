// What's proved about a request to suggest a time, or to reply to a suggestion. Nothing calls these
// functions, and arranging_claims.stet says why the claims aren't on the mutations.
part of moving

pub fn suggesting(user: User, edit db: State, edit tx: Tx, seen: Seen<Plan>, meeting: Meeting) {
  // What waits is the time that the user chose, at the price on their screen.
  claim if succeeds {
    db.saved_handover(seen.value.id) is some(saved)
      and saved.suggestion is some(waiting)
      and waiting.meeting == meeting
      and user.id == (if waiting.by is :buyer { saved.buyer_id } else { saved.seller_id })
      and saved.terms.details == seen.value.details
      and db.currency_of(saved.terms) == seen.value.currency
  }

  claim every id: Text {
    stands_as_it_was((old db).saved_handover(id), db.saved_handover(id))
  }

  suggest(user, edit db, edit tx, seen, meeting)
}

pub fn turning_down_or_taking_back(
  user: User,
  edit db: State,
  edit tx: Tx,
  seen: Seen<Move>,
  is_taken_back: Bool,
) {
  claim if succeeds { db.saved_handover(seen.value.plan.id)?.suggestion is none }
  claim every id: Text {
    stands_as_it_was((old db).saved_handover(id), db.saved_handover(id))
  }

  if is_taken_back {
    take_back(user, edit db, edit tx, seen)
  } else {
    turn_down(user, edit db, edit tx, seen)
  }
}

spec fn stands_as_it_was(was: Handover?, now: Handover?) -> Bool {
  was?.item_id == now?.item_id
    and was?.stage == now?.stage
    and was?.terms == now?.terms
    and was?.messages == now?.messages
}

pub fn accepting(user: User, edit db: State, edit tx: Tx, seen: Seen<Move>) {
  spec plan = seen.value.plan

  // The other person chose the time that was on the user's screen.
  claim if succeeds {
    (old db).saved_handover(plan.id) is some(earlier)
      and earlier.suggestion is some(waiting)
      and waiting.meeting == seen.value.meeting
      and user.id == (if waiting.by is :buyer { earlier.seller_id } else { earlier.buyer_id })
  }

  // It's confirmed for that time, at the price on their screen, and both are still members.
  claim if succeeds {
    db.saved_handover(plan.id) is some(agreed)
      and agreed.stage is :confirmed
      and (agreed.terms.details, agreed.terms.meeting) == (plan.details, seen.value.meeting)
      and db.currency_of(agreed.terms) == plan.currency
      and db.is_listed(agreed.item_id)
      and not db.departures.has(agreed.buyer_id)
  }

  // Nobody loses an item that was promised to them.
  claim every id: Text {
    if (old db).saved_handover(id) is some(earlier) and earlier.stage is :confirmed | :completed {
      db.saved_handover(id) is some(kept)
        and (kept.item_id, kept.buyer_id, kept.stage)
          == (earlier.item_id, earlier.buyer_id, earlier.stage)
    }
  }

  // And nobody gains one that's promised or sold to someone else.
  claim if succeeds and plan.stage is not :confirmed { arranging.nobody_else_has_item(db, plan.id) }

  proof arranging.promises_are_counted(db)
  accept(user, edit db, edit tx, seen)
}
