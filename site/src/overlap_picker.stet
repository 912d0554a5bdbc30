// Where someone chooses one of their overlaps with the other person, and ten minutes in it.
import ../../share/schedule { Meeting, WallTime }
import ../../src/board { Overlap }
import ../../src/spots { Spot }
import ./parts { Isolated }
import ./pick { Pick, choice_for, slots_with }
import ./spot_mark { SpotMark, find_spot }
import ./wording { calendar_date, clock_time, day_name, overlap_span }

const first_few = 4

// `submit` draws the button that sends the ten minutes that are chosen. `present` is the time of
// the handover that's being moved.
pub view OverlapPicker(
  overlaps: [Overlap],
  edit pick: Pick?,
  now: WallTime,
  all_spots: [Spot],
  submit: view(Meeting),
  present: Meeting? = none,
  on.send: Meeting,
) {
  var shows_all = false
  live choice = choice_for(@pick, overlaps, present, now)
  live current = @choice.overlap?.whole
  live is_pick_unavailable = @pick is not none and @choice.time is none
  live position = overlaps.find_where(it => it.whole == @current) else 0
  live shown_count = if @shows_all {
    overlaps.size
  } else {
    min(overlaps.size, max(first_few, @position + 1))
  }

  // The pick then stays lost, even if its time becomes possible again.
  task remember_loss {
    run while @is_pick_unavailable

    @pick = @pick.map(it => Pick { ..it, is_lost: true })
  }

  fn pick_overlap(overlap: Meeting) {
    time = if overlap == @current and not @is_pick_unavailable { @pick?.time } else { none }
    @pick = Pick { overlap, time }
  }

  <div class="overlaps">
    for overlap in overlaps[..@shown_count].map(it => it.whole) key key_of(overlap) {
      spot = find_spot(all_spots, overlap.spot_id) else continue
      <button
        class="plain overlap"
        aria-pressed={overlap == @current}
        on.click={pick_overlap(overlap)}
      >
        <SpotMark spot={spot}/>
        <span>
          <b>"{day_name(overlap.date, now.date)}, {calendar_date(overlap.date)}"</b>
          " {overlap_span(overlap, now)} at "
          <Isolated text={spot.details.name}/>
        </span>
      </button>
    }
  </div>
  if @shown_count < overlaps.size {
    <button class="link" on.click={@shows_all = true}>
      "Show {overlaps.size - @shown_count} more"
    </button>
  }
  if @is_pick_unavailable {
    <p class="alert warning" role="alert">
      "The time that you picked is no longer available."
      if not overlaps.is_empty() { " Pick another." }
    </p>
  }
  if @choice.overlap is some(overlap) {
    <SlotForm
      key={"{overlap.whole.spot_id} {overlap.whole.date}"}
      slots={slots_with(overlap.slots, @choice.time)}
      chosen={@choice.time}
      submit={submit}
      on.pick={@pick = Pick { overlap: overlap.whole, time: value }}
      on.send={await on.send(value)}
    />
  }
}

// This leaves out the start, which moves while an overlap is under way.
fn key_of(overlap: Meeting) -> Text { "{overlap.spot_id} {overlap.date} {overlap.to}" }

view SlotForm(
  slots: [Meeting],
  chosen: Meeting?,
  submit: view(Meeting),
  on.pick: Meeting,
  on.send: Meeting,
) {
  <form
    class="proposal"
    on.submit={
      meeting = chosen else return

      // A press picks the time on the button, so that a second one after a refusal sends no other.
      on.pick(meeting)
      await on.send(meeting)
    }
  >
    <label>
      "Meet at"
      // Choosing the time that the menu already shows is no change, so opening it picks that one.
      <select
        value={chosen?.from}
        on.focus={if chosen is some(slot) { on.pick(slot) }}
        on.change={if slots.first_where(it => it.from == value) is some(slot) { on.pick(slot) }}
      >
        if chosen is none { <option value="">"Choose a time"</option> }
        for slot in slots key slot.from {
          <option value={slot.from}>{clock_time(slot.from)}</option>
        }
      </select>
    </label>
    if chosen is some(meeting) { <div>submit(meeting)</div> }
  </form>
}
