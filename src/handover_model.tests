// Takes random steps with two buyers' handovers for Ann's kite, and compares what's allowed and
// what's shown with a plain model of the rules. Everyone is at the gate on every morning.
import calls { Seen }
import random { Rng }
import server/backend { fake_user }
import server/private_rows { Private }
import server/saved_state
import ../share/item_details { ItemDetails }
import ../share/schedule { Absence, Meeting, Visit }
import ../share/spot_details { SpotDetails }
import ./agenda { Entry }
import ./arranging { Offer }
import ./helpers { in_march, march }
import ./moving
import ./routine { Routine }
import ./state { Listing, ListingStatus, Spot, State }

// ## The model
// A time is 8:30 on a day in March, and it's always the afternoon.

type Phase = proposed | confirmed | sold | over

data Deal {
  buyer: Text,
  day: Int = 0,
  phase: Phase = :over,
  waiting: (Text, Int)? = none,  // who has suggested which day
  proposals: Int = 0,
  authors: List<Text> = [],  // of every suggestion so far
  slip: Slip? = none,
  undoers: List<Text> = [],  // of every undo so far
}

// Who ended a deal, on which day and at which minute, and what it was until then.
data Slip { person: Text, day: Int, minute: Int, phase: Phase }

data Model {
  deals: List<Deal> = [Deal { buyer: "bo" }, Deal { buyer: "cy" }],
  today: Int = 1,
  minute: Int = 0,  // past noon
  status: ListingStatus = :listed,
  disabled: Text = "",
  away: (Text, Int) = ("", 0),
}

fn Model.is_promised(self) -> Bool { @deals.any(deal => deal.phase is :confirmed | :sold) }

fn Model.suits(self, deal: Deal, day: Int) -> Bool {
  @today < day < @today + 14 and @away != ("ann", day) and @away != (deal.buyer, day)
}

fn Model.is_open(self, deal: Deal) -> Bool {
  @status is :listed
    and @disabled != "ann"
    and @disabled != deal.buyer
    and (deal.phase is :confirmed or not @is_promised())
}

fn Model.may_suggest(self, deal: Deal, person: Str) -> Bool {
  (deal.phase is :confirmed or (deal.phase is :proposed and person == "ann"))
    and @is_open(deal)
    and deal.authors.count(author => author == person) < 10
}

fn Model.can_be_accepted(self, deal: Deal) -> Bool {
  deal.waiting is some((_, day)) and @is_open(deal) and @suits(deal, day)
}

fn Model.can_be_confirmed(self, deal: Deal) -> Bool {
  deal.phase is :proposed and @is_open(deal) and @suits(deal, deal.day)
}

fn Model.may_undo(self, deal: Deal, person: Str) -> Bool {
  deal.slip is some(slip)
    and slip.person == person
    and slip.day == @today
    and @minute < slip.minute + 10
    and deal.undoers.count(undoer => undoer == person) < 3
}

fn Model.can_come_back(self, deal: Deal) -> Bool { @is_open(deal) and @suits(deal, deal.day) }

fn Model.counts_for(self, deal: Deal, person: Str) -> Bool {
  is_overdue = deal.phase is :confirmed and deal.day <= @today
  is_asked = @can_be_accepted(deal) and deal.waiting?.0 != person
  is_overdue
    or is_asked
    or (person == "ann" and @can_be_confirmed(deal) and not @can_be_accepted(deal))
}

type Step =
  | propose
  | confirm
  | decline
  | call_off
  | complete
  | suggest
  | accept
  | turn_down
  | take_back
  | undo

// Returns the deal after this step, or none if the step is refused.
fn Model.after(self, deal: Deal, person: Str, step: Step, day: Int) -> Deal? {
  (is_seller, is_live) = (person == "ann", deal.phase is :proposed | :confirmed)
  settled = Deal { ..deal, waiting: none, slip: none }
  slip = Slip { person, day: @today, minute: @minute, phase: deal.phase }
  is_own = deal.waiting?.0 == person
  match step {
    :propose
      if not is_seller
        and not @is_promised()
        and @is_open(deal)
        and @suits(deal, day)
        and deal.proposals < 10 => Deal {
          ..settled,
          phase: :proposed,
          day,
          proposals: deal.proposals + 1,
        }
    :confirm if is_seller and @can_be_confirmed(deal) => Deal { ..settled, phase: :confirmed }
    :decline if is_seller and deal.phase is :proposed => Deal { ..settled, phase: :over, slip }
    :call_off if is_live => Deal { ..settled, phase: :over, slip }
    :complete if deal.phase is :confirmed and (is_seller or deal.day <= @today) => Deal {
      ..settled,
      phase: :sold,
    }
    :suggest if @may_suggest(deal, person) and day != deal.day and @suits(deal, day) => Deal {
      ..deal,
      waiting: (Text(person), day),
      authors: deal.authors + [Text(person)],
    }
    :accept if not is_own and @can_be_accepted(deal) => Deal {
      ..settled,
      phase: :confirmed,
      day: try deal.waiting?.1,
    }
    :turn_down if deal.waiting is not none and not is_own => settled
    :take_back if is_own => settled
    :undo if @may_undo(deal, person) and @can_come_back(deal) => Deal {
      ..settled,
      phase: try deal.slip?.phase,
      undoers: deal.undoers + [Text(person)],
    }
    else => none
  }
}

// ## The app

const kite = ItemDetails { title: "Kite", price: 3 }

fn morning(day: Int) -> Meeting { in_march("gate", day, "08:30") }

fn Model.now(self) -> Moment {
  Moment.epoch() + 24h * march(@today).day_number() + 12h + 1m * @minute
}

// Saves all that the model knows, apart from the handovers.
fn Model.set_scene(self, edit db: State) {
  db.spots.put("gate", Spot { details: SpotDetails { name: "Gate" } })
  db.listings.put("kite", Listing {
    seller_id: "ann",
    details: kite,
    posted_at: Moment.epoch(),
    status: @status,
  })

  visits = List.filled_by(7, i => Visit { spot_id: "gate", weekday: i + 1, from: 510, to: 530 })
  for id in ["ann", "bo", "cy"] {
    var week = Routine { visits }
    if @away.0 == id {
      week.absences = [Absence { first: march(@away.1), last: march(@away.1) }]
    }

    db.routines.put(id, Private(id, week))
    if @disabled == id { db.departures.put(id, Moment.epoch()) } else { db.departures.remove(id) }
  }
}

fn entry_of(db: State, now: Moment, deal: Deal, person: Str) -> Entry? {
  id = try agenda.mine(fake_user(deal.buyer), db, now).entries.first()?.plan.id
  agenda.mine(fake_user(person), db, now).entries.first_where(entry => entry.plan.id == id)
}

// Returns whether the step went through.
fn take_step(edit db: State, edit tx: saved_state.Tx, entry: Entry?, step: Step, day: Int) -> Bool {
  user = fake_user(tx.user_id)
  plan = entry.map(it => Seen.of(it.plan))
  move = entry?.suggestion.map(it => Seen.of(it.move))
  offer = Seen.of(Offer { details: kite, currency: "USD" })
  {
    match step {
      :propose => arranging.propose(user, edit db, edit tx, "kite", offer, morning(day))
      :confirm => arranging.confirm(user, edit db, edit tx, plan else return false)
      :decline => arranging.decline(user, edit db, edit tx, plan else return false)
      :call_off => arranging.call_off(user, edit db, edit tx, plan else return false)
      :complete => arranging.complete(user, edit db, edit tx, plan else return false)
      :suggest => moving.suggest(user, edit db, edit tx, plan else return false, morning(day))
      :accept => moving.accept(user, edit db, edit tx, move else return false)
      :turn_down => moving.turn_down(user, edit db, edit tx, move else return false)
      :take_back => moving.take_back(user, edit db, edit tx, move else return false)
      :undo => arranging.undo(user, edit db, edit tx, plan else return false)
    }
  } catch _ {
    return false
  }

  true
}

// ## Comparing them

fn Model.expect_shown(self, db: State, deal: Deal, person: Str) {
  entry = entry_of(db, @now(), deal, person) else return
  expect entry.plan.meeting == morning(deal.day) and entry.plan.details == kite
  expect (entry.plan.stage is :confirmed) == (deal.phase is :confirmed)
  expect entry.suggestion.map(it => (it.is_mine, it.move.meeting.date.day, it.obstacle is none))
    == deal.waiting.map(((author, day)) => (author == person, day, @can_be_accepted(deal)))
  expect entry.needs_answer == @counts_for(deal, person)
  expect entry.may_suggest == @may_suggest(deal, person)
  expect entry.undo.map(it => it.obstacle is none)
    == (if @may_undo(deal, person) { some(@can_come_back(deal)) } else { none })

  overlaps = moving.overlaps(fake_user(person), db, @now(), entry.plan.id)
  days = List.filled_by(31, i => i + 1).filter(day => entry.may_suggest and @suits(deal, day))
  expect overlaps.map(overlap => Int(overlap.whole.date.day)) == days
}

fn one_of<T: Copy>(edit rng: Rng, choices: [T]) -> T { choices[rng.below(choices.size)] }

// Whatever gets in the way soon goes again, so that the steps have room.
fn Model.change_scene(edit self, edit rng: Rng) {
  person = Text(one_of(edit rng, ["ann", "bo", "cy"]))
  (@disabled, @status) = ("", :listed)
  match rng.below(16) {
    0 => @today = min(@today + 1, 15)
    1 | 2 => @away = (person, @today + rng.below(4))
    3 => @disabled = person
    4 => @status = :taken_down
    5 if not @is_promised() => @status = :withdrawn
    6 | 7 => @minute += 5
    else => {}
  }
}

test "each step is allowed just when the rules say, and both people see where it leads" (
  seed: u64,
) {
  var rng = random.new(seed), model = Model {}, db = State {}
  for turn in 0..150 {
    model.change_scene(edit rng)
    model.set_scene(edit db)
    which = rng.below(2)
    deal = copy model.deals[which]
    person = if rng.below(2) == 0 { "ann" } else { deal.buyer[..] }
    step = if rng.below(3) == 0 {
      one_of(edit rng, [Step.suggest, :suggest, :accept, :undo])
    } else {
      one_of(edit rng, Step.all)
    }

    if person == model.disabled or (step is :complete and turn < 120) { continue }

    day = model.today + one_of(edit rng, [0, 1, 1, 2, 2, 3, 13, 14])
    expected = model.after(deal, person, step, day)

    // A new id comes from the time. Other steps are on the minute, to hit Undo's deadline exactly.
    var tx =
      saved_state.fake_tx(person, model.now() + (if step is :propose { 1ms * turn } else { 0s }), 0)
    entry = entry_of(db, model.now(), deal, person)
    expect take_step(edit db, edit tx, entry, step, day) == (expected is not none)
    if expected is some(changed) { model.deals[which] = changed }

    expect model.deals.count(it => it.phase is :confirmed | :sold) <= 1
    expect db.is_promised("kite") == model.is_promised()
    for each_deal in model.deals {
      for viewer in ["ann", each_deal.buyer[..]] { model.expect_shown(db, each_deal, viewer) }
    }
  }
}
