// Where someone chooses one of their overlaps with the other person, and ten minutes in it.
import calls
import icons
import widgets/toasts
import ../../share/schedule { Meeting, Minute, WallTime }
import ../../src/arranging { Offer, Plan }
import ../../src/board { Overlap }
import ../../src/items { Item }
import ../../src/spots { Spot }
import ./parts { Empty }
import ./spot_mark { SpotMark }
import ./wording { calendar_date, clock_time, day_name, overlap_span, time_span }

const first_few = 4

// How long the other person is given to answer, where the overlap allows it.
const notice_minutes = 30

// `proposed` is the buyer's proposal that's waiting for an answer, which a new one would replace.
pub view MomentPicker(
  item: Item,
  overlaps: [Overlap],
  proposed: Plan?,
  now: WallTime,
  all_spots: [Spot],
) {
  live decision = calls.deciding_on(Offer { details: item.details, currency: item.currency })

  <section id="moments" class="stack">
    <h2>"When you'll both be there"</h2>
    if overlaps.is_empty() {
      <Empty icon={icons.route_off} title="Your paths don't cross in the next two weeks">
        <a href="/week">"Add more of your week"</a>
      </Empty>
    }
    <OverlapPicker
      overlaps={overlaps}
      now={now}
      all_spots={all_spots}
      on.pick={
        await Server.arranging.propose(item.id, @decision.seen, value)
        toasts.show("Sent. Now it's up to {item.seller} to confirm.", kind: :success)
      }
    >
      view submit(meeting) {
        <ProposeButton item={item} meeting={meeting} proposed={proposed}/>
      }
    </OverlapPicker>
  </section>
}

view ProposeButton(item: Item, meeting: Meeting, proposed: Plan?) {
  live label = "{calendar_date(meeting.date)}, {time_span(meeting.from, meeting.to)}"
  live is_sent = proposed?.meeting == meeting
    and proposed?.details == item.details
    and proposed?.currency == item.currency

  <button class="primary" disabled={@is_sent}>
    if @is_sent {
      "Proposed"
    } else if proposed is none {
      "Propose {@label}"
    } else {
      "Change to {@label}"
    }
  </button>
}

// `submit` draws the button that sends the ten minutes that are chosen.
pub view OverlapPicker(
  overlaps: [Overlap],
  now: WallTime,
  all_spots: [Spot],
  submit: view(Meeting),
  on.pick: Meeting,
) {
  var picked: Meeting? = none
  var shows_all = false
  live chosen =
    overlaps.first_where(overlap => @picked is some(picked) and is_same(overlap.whole, picked))
  live shown_count = if @shows_all { overlaps.size } else { min(overlaps.size, first_few) }
  current = @chosen else overlaps.first() else return

  <div class="overlaps">
    for overlap in overlaps[..@shown_count].map(it => it.whole) key key_of(overlap) {
      spot = all_spots.first_where(it => it.id == overlap.spot_id) else continue
      <button
        class="plain overlap"
        aria-pressed={overlap == current.whole}
        on.click={@picked = overlap}
      >
        <SpotMark spot={spot}/>
        <span>
          <b>"{day_name(overlap.date, now.date)}, {calendar_date(overlap.date)}"</b>
          " {overlap_span(overlap, now)} at {spot.details.name}"
        </span>
      </button>
    }
  </div>
  if @shown_count < overlaps.size {
    <button class="link" on.click={@shows_all = true}>
      "Show {overlaps.size - @shown_count} more"
    </button>
  }
  <SlotForm
    key={key_of(current.whole)}
    overlap={current}
    now={now}
    submit={submit}
    on.pick={await on.pick(value)}
  />
}

// This leaves out the start, which moves while an overlap is under way.
fn key_of(overlap: Meeting) -> Text { "{overlap.spot_id} {overlap.date} {overlap.to}" }

fn is_same(a: Meeting, b: Meeting) -> Bool { key_of(a) == key_of(b) }

fn usual_slot(slots: [Meeting], now: WallTime) -> Meeting {
  slots.first_where(slot => slot.date != now.date or slot.from >= now.minute + notice_minutes)
    else slots.last()
    else panic("an overlap has room for a handover")
}

view SlotForm(overlap: Overlap, now: WallTime, submit: view(Meeting), on.pick: Meeting) {
  var picked: Minute? = none
  live meeting =
    overlap.slots.first_where(slot => slot.from == @picked) else usual_slot(overlap.slots, now)

  <form class="proposal" on.submit={await on.pick(@meeting)}>
    <label>
      "Meet at"
      <select value={@meeting.from} on.change={@picked = value}>
        for slot in overlap.slots key slot.from {
          <option value={slot.from}>{clock_time(slot.from)}</option>
        }
      </select>
    </label>
    <div>submit(@meeting)</div>
  </form>
}
