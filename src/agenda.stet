// A member's handovers, as buyer and as seller.
import server/backend { Now, User }
import ../share/schedule { WallTime }
import ./access
import ./account
import ./arranging { Plan }
import ./chat { Message }
import ./handover { Handover }
import ./moving { Move }
import ./obstacles
import ./state { State }
import ./town_clock { TownClock }

// Where a handover stands for the person who is looking at it.
pub type Standing =
  | to_answer
  | overdue  // It's confirmed and its time is over, but nobody has said how it went.
  | upcoming
  | awaiting_seller
  | on_hold  // The item is promised to someone else, which may yet fall through.
  | lapsed
  | closed

// `obstacle` says why it can't be accepted just now.
pub data Suggestion { move: Move, is_mine: Bool, obstacle: Text? }

// An ending that the user is still in time to undo. `obstacle` says why they can't just now.
pub data Undo { ended_at: Moment, obstacle: Text? }

pub data Entry {
  plan: Plan,
  item_id: Text,
  starts_at: Moment,
  ends_at: Moment,
  calendar_version: Int,
  is_selling: Bool,
  other_person: Text,
  standing: Standing,
  needs_answer: Bool,
  notice: Text?,
  is_edited: Bool,  // The listing isn't what was proposed, and the handover hasn't ended.
  is_in_my_week: Bool,
  suggestion: Suggestion?,
  undo: Undo?,
  messages: List<Message>,
  may_write: Bool,
  may_complete: Bool,
  may_suggest: Bool,
  may_propose_again: Bool,
}

// The entries are in order of time.
pub data Agenda { entries: List<Entry>, now: WallTime }

export query mine(user: User, db: State, now: Now) -> Agenda {
  // Each entry is a handover of the user's own, with the terms that were saved.
  claim succeeds and every entry in result.entries {
    db.saved_handover(entry.plan.id) is some(saved)
      and (saved.buyer_id == user.id or saved.seller_id == user.id)
      and entry.plan.details == saved.terms.details
      and entry.plan.currency == db.currency_of(saved.terms)
      and entry.plan.meeting == saved.terms.meeting
  }

  // Both people see the suggestion that was saved, and whose it is.
  claim succeeds and every entry in result.entries {
    db.saved_handover(entry.plan.id) is some(saved) and shows_suggestion(entry, user, saved)
  }

  // Nobody agrees to a handover, or turns up for one, without being told that its item was edited.
  claim succeeds and every entry in result.entries {
    if db.saved_handover(entry.plan.id) is some(saved) and saved.stage is :proposed | :confirmed {
      entry.is_edited or db.listings.get(saved.item_id)?.details == saved.terms.details
    }
  }

  // Both people see a confirmed handover as upcoming, until its time is over.
  claim succeeds and every id: Text {
    if db.saved_handover(id) is some(saved)
        and (saved.buyer_id == user.id or saved.seller_id == user.id)
        and saved.stage is :confirmed
        and not db.clock(now).has_ended(saved.terms.meeting) {
      any entry in result.entries { entry.plan.id == id and entry.standing is :upcoming }
    }
  }

  // Nobody is left to wait unwarned, whichever of the two has changed their week.
  claim succeeds and every entry in result.entries {
    if entry.standing is :upcoming and entry.notice is none {
      db.saved_handover(entry.plan.id) is some(saved) and access.is_in_both_weeks(db, user, saved)
    }
  }

  clock = db.clock(now)
  var entries =
    access.own_handovers(db, user).map(((id, saved)) => describe(db, user, id, saved, clock))
  entries.sort_by(entry => (entry.plan.meeting.date, entry.plan.meeting.from))
  Agenda { entries, now: clock.wall_time() }
}

spec fn shows_suggestion(entry: Entry, user: User, saved: Handover) -> Bool {
  waiting = saved.suggestion else return entry.suggestion is none
  entry.suggestion is some(shown)
    and (shown.move.plan, shown.move.meeting) == (entry.plan, waiting.meeting)
    and shown.is_mine == ((waiting.by is :seller) == (saved.seller_id == user.id))
}

fn describe(db: State, user: User, id: Str, saved: Handover, clock: TownClock) -> Entry {
  claim result.plan == arranging.plan_of(db, id, saved)
  claim shows_suggestion(result, user, saved)
  claim if saved.stage is :proposed | :confirmed and not result.is_edited {
    db.listings.get(saved.item_id)?.details == saved.terms.details
  }

  claim (result.standing is :upcoming)
    == (saved.stage is :confirmed and not clock.has_ended(saved.terms.meeting))
  claim if result.standing is :upcoming and result.notice is none {
    access.is_in_both_weeks(db, user, saved)
  }

  (standing, notice) = assess(db, user, saved, clock)
  suggestion = shown_suggestion(db, user, id, saved, clock)
  Entry {
    plan: arranging.plan_of(db, id, saved),
    item_id: saved.item_id,
    starts_at: clock.start_of(saved.terms.meeting),
    ends_at: clock.end_of(saved.terms.meeting),
    calendar_version: Int(db.calendar_version(saved)),
    is_selling: access.side(user, saved) is :seller,
    other_person: account.name_of(db, saved.other_than(user.id)),
    standing,
    needs_answer: needs_answer(standing, suggestion),
    notice,
    is_edited: saved.stage is :proposed | :confirmed
      and db.listings.get(saved.item_id)?.details != saved.terms.details,
    is_in_my_week: access.own_routine(db, user).covers(saved.terms.meeting),
    suggestion,
    undo: shown_undo(db, user, saved, clock),
    messages: chat.shown(user, saved),
    may_write: access.step_refusal(user, saved, :write, clock) is none,
    may_complete: access.step_refusal(user, saved, :complete, clock) is none,
    may_suggest: access.may_suggest(db, user, saved, clock),
    may_propose_again: db.listings.get(saved.item_id) is some(listing)
      and access.may_buy(db, user, saved.item_id, listing),
  }
}

fn shown_suggestion(
  db: State,
  user: User,
  id: Str,
  saved: Handover,
  clock: TownClock,
) -> Suggestion? {
  waiting = try saved.suggestion
  moved = saved.at_meeting(waiting.meeting)
  obstacle = obstacles.find(db, user, moved, obstacles.need_to_move(saved), clock)
  Suggestion {
    move: moving.move_of(db, id, saved, waiting),
    is_mine: waiting.by == access.side(user, saved),
    obstacle: obstacle.map(it => Text(it.message)),
  }
}

fn shown_undo(db: State, user: User, saved: Handover, clock: TownClock) -> Undo? {
  ending = try saved.ending
  if access.undo_refusal(user, saved, ending, clock.now) is not none { return none }
  obstacle = obstacles.find(db, user, saved, :free_item, clock)
  Undo { ended_at: ending.at, obstacle: obstacle.map(it => Text(it.message)) }
}

// A suggestion that can be accepted makes it the turn of whoever didn't make it.
fn needs_answer(standing: Standing, suggestion: Suggestion?) -> Bool {
  if standing is :overdue { return true }
  if suggestion is some(waiting) and waiting.obstacle is none { return not waiting.is_mine }
  standing is :to_answer
}

fn assess(db: State, user: User, saved: Handover, clock: TownClock) -> (Standing, Text?) {
  if saved.stage is :confirmed {
    if clock.has_ended(saved.terms.meeting) { return (:overdue, none) }
    return (:upcoming, warning(db, user, saved))
  }

  if saved.stage is not :proposed { return (:closed, none) }
  if obstacles.find(db, user, saved, :free_item, clock) is some(obstacle) {
    if obstacle is not :item_promised { return (:lapsed, Text(obstacle.message)) }
    return (
      :on_hold,
      "It's promised to someone else. This proposal comes back if that falls through.",
    )
  }

  (if access.side(user, saved) is :seller { :to_answer } else { :awaiting_seller }, none)
}

// A confirmed handover stands until it's moved or called off, but these are reasons to.
pub fn warning(db: State, user: User, saved: Handover) -> Text? {
  meeting = saved.terms.meeting
  if db.departures.has(saved.other_than(user.id)) {
    return "They're no longer a member of this board."
  }

  if db.listings.get(saved.item_id)?.status == :taken_down {
    return "An organizer has taken this item down."
  }

  if not db.is_open(meeting.spot_id) { return "An organizer has closed this spot." }
  if not access.own_routine(db, user).covers(meeting) {
    return "This is no longer in your week. If you won't be there, move it or call it off."
  }

  if not access.is_in_both_weeks(db, user, saved) {
    return "This is no longer in their week. Ask whether they'll still be there."
  }

  none
}
