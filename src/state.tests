// These tests break each rule in `State.rules` on purpose. The mutations never do, so nothing else
// would notice if a rule were weakened or removed.

const kite = Listing {
  seller_id: "ann",
  details: ItemDetails { title: "Kite", price: 3 },
  posted_at: Moment.epoch(),
}

fn sample_state() -> State {
  var sample = State {}
  sample.spots.insert("library", Spot { details: SpotDetails { name: "Library" } })
  sample.listings.insert("kite", kite)
  sample
}

// Returns the rule that this edit of the sample would break. Olga is the organizer.
fn broken_rule(user_id: Str, before: State = sample_state(), make_edit: fn(edit State)) -> Text? {
  role: Role = if user_id == "olga" { :organizer } else { :member }
  var after = copy before, tx = saved_state.fake_tx(user_id, Moment.epoch(), role.rank())
  make_edit(edit after)
  saved_state.run_rules(before, after, edit tx)
  tx.broken_rule.map(rule => "{rule.text()}")
}

test "only an organizer can set someone else's name" {
  expect broken_rule(each("ann", "olga"), db => db.names.put("ann", "Ann")) is none
  expect broken_rule("bo", db => db.names.put("ann", "Ann")) is not none
}

test "only an organizer can change the spots" {
  expect broken_rule("olga", db => db.spots.remove("library")) is none
  expect broken_rule("ann", db => db.spots.remove("library")) is not none
}

test "only its owner can change a week" {
  week = Private("ann", Routine {})
  expect broken_rule("ann", db => db.routines.put("ann", week)) is none
  expect broken_rule(each("bo", "olga"), db => db.routines.put("ann", week)) is not none
  expect broken_rule("bo", db => db.routines.put("bo", week)) is not none
}

test "only its seller can post or edit an item, and an organizer can only take it down" {
  expect broken_rule("ann", db => db.listings.put("new", kite)) is none
  expect broken_rule("bo", db => db.listings.put("new", kite)) is not none
  stolen = Listing { ..kite, seller_id: "bo" }
  expect broken_rule(each("ann", "bo", "olga"), db => db.listings.put("kite", stolen)) is not none

  taken_down = Listing { ..kite, status: :taken_down }
  expect broken_rule("olga", db => db.listings.put("kite", taken_down)) is none
  expect broken_rule("bo", db => db.listings.put("kite", taken_down)) is not none
}
