// Where a buyer chooses one of their overlaps with the seller, and ten minutes in it.
import calls
import icons
import widgets/toasts
import ../../share/schedule { Meeting, Minute, WallTime }
import ../../src/arranging { Offer, Plan }
import ../../src/board { Overlap }
import ../../src/items { Item }
import ../../src/spots { Spot }
import ./parts { Empty }
import ./spot_mark { SpotMark }
import ./wording { calendar_date, clock_time, day_name, overlap_span, time_span }

const first_few = 4

// How long a seller is given to answer, where the overlap allows it.
const notice_minutes = 30

// `proposed` is the buyer's proposal that's waiting for an answer, which a new one would replace.
pub view MomentPicker(
  item: Item,
  overlaps: [Overlap],
  proposed: Plan?,
  now: WallTime,
  all_spots: [Spot],
) {
  var picked: Meeting? = none
  var shows_all = false
  live chosen =
    overlaps.first_where(overlap => @picked is some(picked) and is_same(overlap.whole, picked))
  live shown_count = if @shows_all { overlaps.size } else { min(overlaps.size, first_few) }

  <section id="moments" class="stack">
    <h2>"When you'll both be there"</h2>
    if overlaps.first() is some(soonest) {
      current = @chosen else soonest
      <div class="overlaps">
        for overlap in overlaps[..@shown_count].map(it => it.whole) key key_of(overlap) {
          spot = all_spots.first_where(it => it.id == overlap.spot_id) else continue
          <button
            class="plain overlap"
            aria-pressed={overlap == current.whole}
            on.click={@picked = overlap}
          >
            <SpotMark spot={spot}/>
            <span>
              <b>"{day_name(overlap.date, now.date)}, {calendar_date(overlap.date)}"</b>
              " {overlap_span(overlap, now)} at {spot.details.name}"
            </span>
          </button>
        }
      </div>
      if @shown_count < overlaps.size {
        <button class="link" on.click={@shows_all = true}>
          "Show {overlaps.size - @shown_count} more"
        </button>
      }
      <ProposalForm
        key={key_of(current.whole)}
        item={item}
        overlap={current}
        proposed={proposed}
        now={now}
      />
    } else {
      <Empty icon={icons.route_off} title="Your paths don't cross in the next two weeks">
        <a href="/week">"Add more of your week"</a>
      </Empty>
    }
  </section>
}

// This leaves out the start, which moves while an overlap is under way.
fn key_of(overlap: Meeting) -> Text { "{overlap.spot_id} {overlap.date} {overlap.to}" }

fn is_same(a: Meeting, b: Meeting) -> Bool { key_of(a) == key_of(b) }

fn usual_slot(slots: [Meeting], now: WallTime) -> Meeting {
  slots.first_where(slot => slot.date != now.date or slot.from >= now.minute + notice_minutes)
    else slots.last()
    else panic("an overlap has room for a handover")
}

view ProposalForm(item: Item, overlap: Overlap, proposed: Plan?, now: WallTime) {
  var picked: Minute? = none
  live decision = calls.deciding_on(Offer { details: item.details, currency: item.currency })
  live meeting =
    overlap.slots.first_where(slot => slot.from == @picked) else usual_slot(overlap.slots, now)
  live label = "{calendar_date(@meeting.date)}, {time_span(@meeting.from, @meeting.to)}"
  live is_sent = proposed?.meeting == @meeting
    and proposed?.details == item.details
    and proposed?.currency == item.currency

  <form
    class="proposal"
    on.submit={
      await Server.arranging.propose(item.id, @decision.seen, @meeting)
      toasts.show("Sent. Now it's up to {item.seller} to confirm.", kind: :success)
    }
  >
    <label>
      "Meet at"
      <select value={@meeting.from} on.change={@picked = value}>
        for slot in overlap.slots key slot.from {
          <option value={slot.from}>{clock_time(slot.from)}</option>
        }
      </select>
    </label>
    <button class="primary" disabled={@is_sent}>
      if @is_sent {
        "Proposed"
      } else if proposed is none {
        "Propose {@label}"
      } else {
        "Change to {@label}"
      }
    </button>
  </form>
}
