// These tests break each rule in `State.rules` on purpose. The mutations never do, so nothing else
// would notice if a rule were weakened or removed.
import time { Date }
import ../share/schedule { Meeting, Visit }

const kite = Listing {
  seller_id: "ann",
  details: ItemDetails { title: "Kite", price: 3 },
  posted_at: Moment.epoch(),
}

// Ann, Bo and Cy are at the library on Fridays from ten to eleven.
fn sample_state() -> State {
  var sample = State {}
  sample.spots.insert("library", Spot { details: SpotDetails { name: "Library" } })
  sample.listings.insert("kite", kite)
  week = Routine { visits: [Visit { spot_id: "library", weekday: 5, from: 600, to: 660 }] }
  for id in ["ann", "bo", "cy"] { sample.routines.insert(id, Private(id, week)) }
  sample
}

// Returns the rule that this edit of the sample would break. Olga is the organizer.
fn broken_rule(user_id: Str, before: State = sample_state(), make_edit: fn(edit State)) -> Text? {
  role: Role = if user_id == "olga" { :organizer } else { :member }
  var after = copy before, tx = saved_state.fake_tx(user_id, Moment.epoch(), role.rank())
  make_edit(edit after)
  saved_state.run_rules(before, after, edit tx)
  tx.broken_rule.map(rule => "{rule.text()}")
}

test "only an organizer can set someone else's name" {
  expect broken_rule(each("ann", "olga"), db => db.names.put("ann", "Ann")) is none
  expect broken_rule("bo", db => db.names.put("ann", "Ann")) is not none
}

test "nobody takes a name that another account has, but those who share one keep it" {
  var before = sample_state()
  for (id, name) in [("ann", "Ann"), ("annie", "Ann"), ("bo", "Bo")] { before.names.put(id, name) }
  expect broken_rule("olga", before, db => db.names.put("annie", "ANN")) is none
  (id, name) = each(("bo", "Ánn"), ("cy", "B O"), ("annie", "Bo"))
  expect broken_rule("olga", before, db => db.names.put(id, name))
    == "nobody takes a name that another account has"
}

test "only an organizer can set up the board" {
  expect broken_rule("ann", db => db.town.is_invitation_only = true) is not none
  expect broken_rule("ann", db => db.departures.put("bo", Moment.epoch())) is not none
  expect broken_rule("ann", db => db.calendar_revision += 1) is not none
  closed = Spot { details: SpotDetails { name: "Library" }, is_open: false }
  expect broken_rule("olga", db => db.spots.put("library", closed)) is none
  expect broken_rule("ann", db => db.spots.put("library", closed)) is not none
}

test "a spot is never removed" {
  expect broken_rule(each("ann", "olga"), db => db.spots.remove("library")) is not none
}

test "only its owner can change a week" {
  week = Private("ann", Routine {})
  expect broken_rule("ann", db => db.routines.put("ann", week)) is none
  expect broken_rule(each("bo", "olga"), db => db.routines.put("ann", week)) is not none
  expect broken_rule("bo", db => db.routines.put("bo", week)) is not none
}

test "only its seller can post or edit an item, and an organizer can only take it down" {
  expect broken_rule("ann", db => db.listings.put("new", kite)) is none
  expect broken_rule("bo", db => db.listings.put("new", kite)) is not none
  stolen = Listing { ..kite, seller_id: "bo" }
  expect broken_rule(each("ann", "bo", "olga"), db => db.listings.put("kite", stolen)) is not none

  taken_down = Listing { ..kite, status: :taken_down }
  expect broken_rule("olga", db => db.listings.put("kite", taken_down)) is none
  expect broken_rule("bo", db => db.listings.put("kite", taken_down)) is not none
}

test "an item is never removed, edited as it's taken down, or put back after that" {
  expect broken_rule(each("ann", "olga"), db => db.listings.remove("kite")) is not none

  taken_down = Listing { ..kite, status: :taken_down }
  reworded = Listing { ..taken_down, details: not_the_kite[0] }
  expect broken_rule("olga", db => db.listings.put("kite", reworded)) is not none

  var before = sample_state()
  before.listings.put("kite", taken_down)
  expect broken_rule("ann", before, db => db.listings.put("kite", kite)) is not none
}

// ## Handovers

const bad_step = "a handover keeps its item and its people, who each take only their own steps"
const not_as_listed = "a proposal has its item's details and the board's currency"

const not_on_offer =
  "nothing is agreed for an item that's gone, or proposed for one that's promised"

// The rules are run on Thursday, January 1, 1970.
const friday = Meeting {
  spot_id: "library",
  date: Date { year: 1970, month: 1, day: 2 },
  from: 600,
  to: 610,
}

fn put_handover(edit db: State, buyer_id: Str, stage: Stage, meeting: Meeting = friday) {
  terms = Terms { details: kite.details, meeting, currency: "USD" }

  // Another time counts as a move, or the rule about calendar versions would refuse it.
  move_count = if meeting == friday { 0 } else { 1 }
  saved = Handover { item_id: "kite", buyer_id, seller_id: "ann", terms, stage, move_count }
  db.handovers.put(buyer_id, Private(buyer_id, saved))
}

fn with_bos_handover(stage: Stage) -> State {
  var sample = sample_state()
  put_handover(edit sample, "bo", stage)
  sample
}

fn may_move(user_id: Str, from: Stage, to: Stage, meeting: Meeting = friday) -> Bool {
  broken_rule(user_id, with_bos_handover(from), db => put_handover(edit db, "bo", to, meeting))
    is none
}

test "only the buyer proposes, and only the seller confirms" {
  expect broken_rule("bo", db => put_handover(edit db, "bo", :proposed)) is none
  expect broken_rule(each("ann", "cy"), db => put_handover(edit db, "bo", :proposed)) is not none
  expect broken_rule(each("ann", "bo"), db => put_handover(edit db, "bo", :confirmed)) is not none
  expect may_move("ann", :proposed, :confirmed)
  expect not may_move(each("bo", "cy", "olga"), :proposed, :confirmed)
  expect not may_move("ann", :called_off(:buyer), each(Stage.proposed, Stage.confirmed))
  expect not may_move("cy", :confirmed, :called_off(:buyer))
  expect not may_move(each("ann", "bo"), :completed, each(Stage.proposed, Stage.called_off(:buyer)))
}

const stages: List<Stage> = [
  :proposed, :confirmed, :completed, :declined, :called_off(:buyer), :called_off(:seller),
]

// Each change of stage that the rules let this person make to Bo's handover.
fn moves_of(user_id: Str) -> List<(Stage, Stage)> {
  var moves = List<(Stage, Stage)>()
  for from in stages {
    for to in stages {
      if from != to and may_move(user_id, from, to) { moves.push((from, to)) }
    }
  }

  moves
}

test "each person takes only their own steps, and can't call off in the other's name" {
  expect moves_of("bo") == [
    (:proposed, :called_off(:buyer)),
    (:confirmed, :called_off(:buyer)),
    (:declined, :proposed),
    (:called_off(:buyer), :proposed),
    (:called_off(:seller), :proposed),
  ]

  expect moves_of("ann") == [
    (:proposed, :confirmed),
    (:proposed, :declined),
    (:proposed, :called_off(:seller)),
    (:confirmed, :completed),
    (:confirmed, :called_off(:seller)),
  ]

  expect moves_of(each("cy", "olga")).is_empty()
}

test "a buyer can complete a handover only once it has begun" {
  minute = each(0, 1)
  meeting = Meeting { ..friday, date: friday.date.with_day(1), from: minute }
  var before = sample_state()
  put_handover(edit before, "bo", :confirmed, meeting)
  broken = broken_rule("bo", before, db => put_handover(edit db, "bo", :completed, meeting))
  expect (broken is none) == (minute == 0)
}

test "what the seller confirms is what the buyer proposed" {
  expect may_move("bo", :proposed, :proposed, later)
  expect not may_move("ann", :proposed, each(Stage.proposed, Stage.confirmed), later)
  expect not may_move("bo", :confirmed, :confirmed, later)
}

fn edit_bos_handover(edit db: State, make_edit: fn(edit Handover)) {
  var saved: Handover = opened(db.handovers.get("bo")) else panic("Bo has no handover")
  make_edit(edit saved)
  db.handovers.put("bo", Private("bo", saved))
}

test "a handover is never removed, and keeps its item, its buyer and its seller" {
  (user_id, before) = (each("ann", "bo"), with_bos_handover(each(Stage.proposed, Stage.completed)))
  saved = opened(before.handovers.get("bo")) else never
  swaps = [
    Handover { ..saved, item_id: "bike" },
    Handover { ..saved, buyer_id: "cy" },
    Handover { ..saved, seller_id: "cy" },
  ]

  for swapped in swaps {
    expect broken_rule(user_id, before, db => db.handovers.put("bo", Private("bo", swapped)))
      is not none
  }

  expect broken_rule(user_id, before, db => db.handovers.remove("bo")) is not none
}

test "a proposal is made to the item's own seller" {
  broken = broken_rule("bo", db => {
    put_handover(edit db, "bo", :proposed)
    edit_bos_handover(edit db, saved => saved.seller_id = "cy")
  })

  expect broken == bad_step
}

const not_the_kite: List<ItemDetails> = [
  ItemDetails { title: "Bike", price: 3 },
  ItemDetails { title: "Kite", price: 0 },
]

test "a proposal has its item's title and price" {
  details = not_the_kite[each(0, 1)]
  earlier = each(none, some(Stage.proposed), some(Stage.declined))
  before = if earlier is some(stage) { with_bos_handover(stage) } else { sample_state() }
  broken = broken_rule("bo", before, db => {
    put_handover(edit db, "bo", :proposed)
    edit_bos_handover(edit db, saved => saved.terms.details = details)
  })

  expect broken == not_as_listed
}

test "a proposal has the board's currency, and is confirmed in its own" {
  other: Currency? = each(none, some("JPY"))
  proposing = broken_rule("bo", db => {
    put_handover(edit db, "bo", :proposed)
    edit_bos_handover(edit db, saved => saved.terms.currency = other)
  })

  expect proposing == not_as_listed

  var before = with_bos_handover(:proposed)
  before.town.currency = "JPY"
  expect broken_rule("ann", before, db => put_handover(edit db, "bo", :confirmed)) is none
  confirming = broken_rule("ann", before, db => {
    put_handover(edit db, "bo", :confirmed)
    edit_bos_handover(edit db, saved => saved.terms.currency = other)
  })

  expect confirming == bad_step
}

test "once an item is edited, it's the title and price in the proposal that are confirmed" {
  details = not_the_kite[each(0, 1)]
  var before = with_bos_handover(:proposed)
  before.listings.put("kite", Listing { ..kite, details })
  expect broken_rule("ann", before, db => put_handover(edit db, "bo", :confirmed)) is none

  broken = broken_rule("ann", before, db => {
    put_handover(edit db, "bo", :confirmed)
    edit_bos_handover(edit db, saved => saved.terms.details = details)
  })

  expect broken == bad_step
}

test "an item isn't proposed or confirmed once it's withdrawn, taken down or its seller has left" {
  (user_id, from, to) =
    each(("bo", Stage.declined, Stage.proposed), ("ann", Stage.proposed, Stage.confirmed))
  var before = with_bos_handover(from)
  expect broken_rule(user_id, before, db => put_handover(edit db, "bo", to)) is none

  status = each(ListingStatus.listed, ListingStatus.withdrawn, ListingStatus.taken_down)
  before.listings.put("kite", Listing { ..kite, status })
  if status is :listed { before.departures.put("ann", Moment.epoch()) }
  expect broken_rule(user_id, before, db => put_handover(edit db, "bo", to)) == not_on_offer
}

test "an item isn't proposed once it's promised or sold" {
  before = with_bos_handover(each(Stage.confirmed, Stage.completed))
  expect broken_rule("cy", before, db => put_handover(edit db, "cy", :proposed)) == not_on_offer
}

test "a handover is ahead, at an open spot, and in both weeks" {
  last_week = Meeting { ..friday, date: Date { year: 1969, month: 12, day: 26 } }
  expect not may_move("bo", :proposed, :proposed, each(last_week, Meeting { ..friday, to: 661 }))

  var before = with_bos_handover(:proposed)
  missing = each("ann", "bo", "library")
  before.routines.remove(missing)
  _ = before.spots.update(missing, spot => { spot.is_open = false })
  expect broken_rule("ann", before, db => put_handover(edit db, "bo", :confirmed))
    == "a newly agreed time is ahead, at an open spot, and in both weeks"
}

test "an item has only one confirmed handover" {
  var before = with_bos_handover(each(Stage.confirmed, Stage.completed))
  put_handover(edit before, "cy", :proposed)
  expect broken_rule("ann", before, db => put_handover(edit db, "cy", :confirmed))
    == "an item has only one confirmed handover"
}

test "a promised item can't be edited or withdrawn" {
  withdrawn = Listing { ..kite, status: :withdrawn }
  stage = each(Stage.proposed, Stage.confirmed)
  broken = broken_rule("ann", with_bos_handover(stage), db => db.listings.put("kite", withdrawn))
  expect (broken is none) == (stage is :proposed)
}

// ## Suggestions

const later = Meeting { ..friday, from: 630, to: 640 }

const bad_suggestion =
  "a suggestion is its author's, suits both, and waits on an unchanged handover"

fn suggesting(user_id: Str, before: State, by: Side, meeting: Meeting = later) -> Text? {
  broken_rule(user_id, before, db => {
    edit_bos_handover(edit db, saved => saved.suggestion = Suggestion { by, meeting })
  })
}

fn with_a_suggestion(stage: Stage, by: Side) -> State {
  var sample = with_bos_handover(stage)
  edit_bos_handover(edit sample, saved => saved.suggestion = Suggestion { by, meeting: later })
  sample
}

test "each person suggests only in their own name, and a buyer only once it's confirmed" {
  (user_id, by) = (each("ann", "bo", "cy", "olga"), each(Side.buyer, Side.seller))
  stage = each(Stage.proposed, Stage.confirmed)
  is_allowed = (user_id == "ann" and by is :seller)
    or (user_id == "bo" and by is :buyer and stage is :confirmed)
  expect (suggesting(user_id, with_bos_handover(stage), by) is none) == is_allowed
}

test "a suggestion is for another time, which is ahead and in both weeks" {
  last_week = Meeting { ..friday, date: Date { year: 1969, month: 12, day: 26 } }
  meeting = each(friday, last_week, Meeting { ..friday, to: 661 })
  expect suggesting("bo", with_bos_handover(:confirmed), :buyer, meeting) == bad_suggestion
}

test "nothing is suggested once either person has left, or the item is gone or someone else's" {
  var before = with_bos_handover(:proposed)
  match each("ann", "bo", "taken down", "promised") {
    "taken down" => before.listings.put("kite", Listing { ..kite, status: :taken_down })
    "promised" => put_handover(edit before, "cy", :confirmed)
    leaver => before.departures.put(leaver, Moment.epoch())
  }

  expect suggesting("ann", before, :seller) == bad_suggestion
}

test "a suggestion doesn't come with a first proposal, or outlast a confirmation or a new one" {
  proposing = broken_rule("bo", db => {
    put_handover(edit db, "bo", :proposed)
    edit_bos_handover(edit db, saved => saved.suggestion = Suggestion {
      by: :seller,
      meeting: later,
    })
  })

  before = with_a_suggestion(:proposed, :seller)
  confirming =
    broken_rule("ann", before, db => edit_bos_handover(edit db, saved => saved.stage = :confirmed))
  proposing_again = broken_rule("bo", before, db => {
    edit_bos_handover(edit db, saved => saved.terms.meeting = Meeting { ..friday, to: 620 })
  })

  expect [proposing, confirming, proposing_again].all(broken => broken == bad_suggestion)
}

fn accepting(user_id: Str, before: State, meeting: Meeting = later) -> Text? {
  broken_rule(user_id, before, db => put_handover(edit db, "bo", :confirmed, meeting))
}

test "only the other person accepts a suggestion, and only for its time" {
  (stage, by, other) = each(
    (Stage.proposed, Side.seller, "bo"),
    (Stage.confirmed, Side.seller, "bo"),
    (Stage.confirmed, Side.buyer, "ann"),
  )

  (user_id, before) = (each("ann", "bo", "cy", "olga"), with_a_suggestion(stage, by))
  expect (accepting(user_id, before) is none) == (user_id == other)
  expect accepting(user_id, before, Meeting { ..later, to: 650 }) is not none
  expect accepting(user_id, with_bos_handover(stage)) is not none
}

test "accepting changes neither the item's title and price nor the currency, and frees nothing" {
  change = each("title", "price", "currency", "stage")
  broken = broken_rule("bo", with_a_suggestion(:confirmed, :seller), db => {
    put_handover(edit db, "bo", :confirmed, later)
    edit_bos_handover(edit db, saved => match change {
      "title" => saved.terms.details = not_the_kite[0]
      "price" => saved.terms.details = not_the_kite[1]
      "currency" => saved.terms.currency = "JPY"
      else => saved.stage = :proposed
    })
  })

  expect broken == bad_step
}

test "a suggestion isn't accepted once it doesn't suit both, or its item is gone or promised" {
  var before = with_a_suggestion(:proposed, :seller)
  match each("week", "taken down", "promised") {
    "week" => before.routines.remove("ann")
    "taken down" => before.listings.put("kite", Listing { ..kite, status: :taken_down })
    else => put_handover(edit before, "cy", :confirmed)
  }

  expect accepting("bo", before) is not none
}

test "a new time needs a later calendar version, and no version goes down" {
  before = with_bos_handover(:proposed)
  moving = broken_rule(
    "bo",
    before,
    db => edit_bos_handover(edit db, saved => saved.terms.meeting = later),
  )
  lowering =
    broken_rule("bo", before, db => edit_bos_handover(edit db, saved => saved.proposal_count = 0))
  expect [moving, lowering].all(
    broken => broken == "a new time or spot is a later calendar version"
  )
}

// ## Undo

const false_ending = "an ending says who ended a handover, when, and what it was"

test "an ending has its own author and time, and says whether the handover was confirmed" {
  (user_id, side) = each(("ann", Side.seller), ("bo", Side.buyer))
  (stage, delay) = (each(Stage.proposed, Stage.confirmed), each(0s, 1ms))
  ending = Ending {
    by: each(Side.buyer, Side.seller),
    at: Moment.epoch() + delay,
    was_confirmed: each(true, false),
  }

  broken = broken_rule(user_id, with_bos_handover(stage), db => {
    put_handover(edit db, "bo", :called_off(side))
    edit_bos_handover(edit db, saved => saved.ending = ending)
  })

  is_true = ending.by == side and delay == 0s and ending.was_confirmed == (stage is :confirmed)
  expect if is_true { broken is none } else { broken == false_ending }
}

// Ann declined Bo's proposal, or called off his confirmed handover, this long ago.
fn ended_by_ann(was_confirmed: Bool, ago: Duration = 1m) -> State {
  var sample = with_bos_handover(if was_confirmed { :called_off(:seller) } else { :declined })
  ending = Ending { by: :seller, at: Moment.epoch() - ago, was_confirmed }
  edit_bos_handover(edit sample, saved => saved.ending = ending)
  sample
}

test "an ending can't be renewed, or added to a handover that had already ended" {
  before = if each(true, false) { ended_by_ann(false) } else { with_bos_handover(:declined) }
  ending = Ending { by: :seller, at: Moment.epoch(), was_confirmed: false }
  expect broken_rule(
    "ann",
    before,
    db => edit_bos_handover(edit db, saved => saved.ending = ending),
  ) == false_ending
}

const bad_undo = "only whoever ended a handover puts it back as it was, in time"

fn put_back(edit db: State, stage: Stage) {
  edit_bos_handover(edit db, saved => saved = Handover {
    ..saved,
    stage,
    ending: none,
    undos_by_seller: 1,
  })
}

test "only whoever ended a handover undoes that, within ten minutes, and to the stage that it had" {
  (user_id, ago) = (each("ann", "bo", "cy", "olga"), each(0s, 10m - 1ms, 10m))
  (was_confirmed, stage) = (each(true, false), each(Stage.proposed, Stage.confirmed))
  broken = broken_rule(user_id, ended_by_ann(was_confirmed, ago), db => put_back(edit db, stage))
  is_allowed = user_id == "ann" and ago < 10m and was_confirmed == (stage is :confirmed)
  expect if is_allowed { broken is none } else { broken == bad_undo }
}

test "a handover with no ending isn't undone, and an undo can't go uncounted" {
  expect broken_rule(
    "ann",
    with_bos_handover(stages[each(0..6)]),
    db => put_back(edit db, :confirmed),
  ) is not none
  expect broken_rule("ann", ended_by_ann(true), db => put_handover(edit db, "bo", :confirmed))
    == bad_step
}

test "an undo keeps the terms even if the item is edited, and uses up nothing" {
  var before = ended_by_ann(false)
  before.listings.put("kite", Listing { ..kite, details: not_the_kite[1] })
  expect broken_rule("ann", before, db => put_back(edit db, :proposed)) is none

  change = each("price", "currency", "time", "proposals", "suggestions")
  broken = broken_rule("ann", before, db => {
    put_back(edit db, :proposed)
    edit_bos_handover(edit db, saved => match change {
      "price" => saved.terms.details = not_the_kite[1]
      "currency" => saved.terms.currency = "JPY"
      "time" => saved.terms.meeting = later
      "proposals" => saved.proposal_count += 1
      else => saved.suggestions_by_seller += 1
    })
  })

  expect broken == bad_undo
}

test "nothing is brought back once it doesn't suit both, or its item is gone or promised" {
  stage = each(Stage.proposed, Stage.confirmed)
  var before = ended_by_ann(stage is :confirmed)
  match each("week", "withdrawn", "promised") {
    "week" => before.routines.remove("bo")
    "withdrawn" => before.listings.put("kite", Listing { ..kite, status: :withdrawn })
    else => put_handover(edit before, "cy", :confirmed)
  }

  expect broken_rule("ann", before, db => put_back(edit db, stage)) is not none
}

// ## Messages

const question = Message { by: :buyer, text: "Does it fly?", sent_at: Moment.epoch() }
const answer = Message { by: :seller, text: "It does.", sent_at: Moment.epoch() }

// Whether this person may save `messages` in place of that question and its answer.
fn may_leave(user_id: Str, messages: [Message]) -> Bool {
  var before = with_bos_handover(:confirmed)
  edit_bos_handover(edit before, saved => saved.messages = [question, answer])
  broken = broken_rule(user_id, before, db => {
    edit_bos_handover(edit db, saved => saved.messages = messages)
  })

  broken is none
}

test "each person can add a message, but not in the other's name" {
  user_id = each("ann", "bo", "cy", "olga")
  expect may_leave(user_id, [question, answer, question]) == (user_id == "bo")
  expect may_leave(user_id, [question, answer, answer]) == (user_id == "ann")
  expect not may_leave(user_id, [question, answer, question, answer])
}

test "nobody can rewrite, remove or reorder a message" {
  user_id = each("ann", "bo")
  expect not may_leave(user_id, [Message { ..question, text: "I'll pay 30." }, answer])
  expect not may_leave(user_id, [question, Message { ..answer, text: "It's free." }])
  expect not may_leave(user_id, [question])
  expect not may_leave(user_id, [answer, question])
}

test "a first proposal can't come with a message from the seller" {
  broken = broken_rule("bo", db => {
    put_handover(edit db, "bo", :proposed)
    edit_bos_handover(edit db, saved => saved.messages = [answer])
  })

  expect broken == "each person can only add messages of their own"
}
