// The rules that every change to the saved data has to follow. NOTES.md has them in words, and
// handover_rules.stet has those about handovers.
//
// `keeps_rule` tests a rule on every save, and the `proved require` after it has `stet prove` show
// that no mutation breaks it.
part of state

pub State is saved_state.Stored {
  keeps_members = true
  keeps_jobs = true
  keeps_files = true
  staff_role = Role.organizer.rank()  // The lowest rank for an export that takes `Staff`.

  // This runs after every change, whichever mutation, job or sign-up made it. If a rule is broken,
  // nothing is saved.
  fn rules(before: State, after: State, edit tx: saved_state.Tx) {
    // A new field won't compile until it's listed here, so that it isn't left without rules.
    State {
      town: _,
      names: _,
      departures: _,
      spots: _,
      routines: _,
      listings: _,
      handovers: _,
      currency_of_old_terms: _,
      calendar_revision: _,
    } = after

    name_rules(before, after, edit tx)
    board_rules(before, after, edit tx)
    week_rules(before, after, edit tx)
    listing_rules(before, after, edit tx)
    step_rules(before, after, edit tx)
    undo_rules(before, after, edit tx)
    agreement_rules(before, after, edit tx)
    suggestion_rules(before, after, edit tx)
    message_rules(before, after, edit tx)
    calendar_rules(before, after, edit tx)

    // These two are about every possible value, so they're proved but can't be tested on a save.
    // They stay in this function, which needs a `proved require` of its own to pass those above on
    // to each mutation. `skips_proof` is only set when state.tests breaks a rule on purpose, which
    // `keeps_rule` allows for by itself.
    if not tx.skips_proof {
      // No change, to the settings or to anything else, puts the same terms in another currency.
      proved require every terms: Terms { after.currency_of(terms) == before.currency_of(terms) }

      // A changed event is a later version even if its row is as it was, as in a change of zone.
      proved require every saved: Handover { keeps_calendar_right(before, saved, after, saved) }
    }
  }

  // This is also tested on all of the rows when a new release starts.
  fn invariants(before: State, after: State, edit checks: saved_state.Checks) {
    only_one = all_handover_changes(before, after, (was, now) => {
      not is_newly_promised(was, now) or after.promise_count(now.item_id) <= 1
    })

    kept_one = checks.keeps_rule("an item has only one confirmed handover", only_one)
    proved require kept_one
  }
}

fn is_newly_promised(was: Handover?, now: Handover) -> Bool {
  if now.stage is not :confirmed | :completed { return false }
  earlier = was else return true
  earlier.item_id != now.item_id or earlier.stage is not :confirmed | :completed
}

fn is_organizer(tx: saved_state.Tx) -> Bool { tx.role >= Role.organizer.rank() }

fn opened<T: Copy + Owned>(stored: Private<T>?) -> read T? {
  row = try stored
  row.read(private_rows.read_as(row.owner))
}

pub spec fn State.saved_handover(self, id: Str) -> Handover? { opened(@handovers.row(id)) }

// ## Names, the board and weeks

fn name_rules(before: State, after: State, edit tx: saved_state.Tx) {
  only_own_name = after.names.all_changes(before.names, (id, _, _) => id == tx.user_id)
  tx.guard_rule("only an organizer can set someone else's name", only_own_name or is_organizer(tx))

  only_free_names = after.names.all_changes(before.names, (_, was, now) => {
    name = now else return true
    is_respelled = was is some(earlier) and naming.key_of(earlier) == naming.key_of(name)
    is_respelled or after.count_named(name) <= 1
  })

  kept_names = tx.keeps_rule("nobody takes a name that another account has", only_free_names)
  proved require kept_names
}

fn board_rules(before: State, after: State, edit tx: saved_state.Tx) {
  is_same_board = after.town == before.town
    and after.currency_of_old_terms == before.currency_of_old_terms
    and after.calendar_revision == before.calendar_revision
    and after.departures.all_changes(before.departures, (_, _, _) => false)
    and after.spots.all_changes(before.spots, (_, _, _) => false)
  kept_board = tx.keeps_rule(
    "only an organizer changes the settings, the spots or who is disabled",
    is_organizer(tx) or is_same_board,
  )
  proved require kept_board

  spots_stay = after.spots.all_changes(before.spots, (_, _, now) => now is not none)
  kept_spots = tx.keeps_rule("a spot is never removed", spots_stay)
  proved require kept_spots
}

fn week_rules(before: State, after: State, edit tx: saved_state.Tx) {
  only_own_week = after.routines.all_changes(before.routines, (id, _, stored) => {
    id == tx.user_id and stored?.owner == id
  })

  kept_weeks = tx.keeps_rule("only its owner can change a week", only_own_week)
  proved require kept_weeks
}

// ## Listings

fn listing_rules(before: State, after: State, edit tx: saved_state.Tx) {
  only_own_items = after.listings.all_changes(before.listings, (_, was, now) => {
    may_change_listing(tx, was, now)
  })

  kept_items = tx.keeps_rule(
    "only its seller changes an item, and only an organizer takes it down",
    only_own_items,
  )
  proved require kept_items

  promises_stand = after.listings.all_changes(before.listings, (id, was, now) => {
    was is none or not before.is_promised(id) or now?.status == :taken_down
  })

  kept_promises = tx.keeps_rule("a promised item can't be edited or withdrawn", promises_stand)
  proved require kept_promises
}

// A listing is never removed, since handovers refer to it.
fn may_change_listing(tx: saved_state.Tx, was: Listing?, now: Listing?) -> Bool {
  current = now else return false
  earlier = was else return current.seller_id == tx.user_id
  if current.status is :taken_down {
    return is_organizer(tx) and current == (Listing { ..earlier, status: :taken_down })
  }

  earlier.seller_id == tx.user_id
    and current.seller_id == tx.user_id
    and earlier.status != :taken_down
}
