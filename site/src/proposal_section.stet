// The section of an item's page where a buyer proposes a handover.
import calls
import icons
import widgets/toasts
import ../../share/direction { isolated }
import ../../share/schedule { Meeting, WallTime }
import ../../src/arranging { Offer, Plan }
import ../../src/board { Overlap }
import ../../src/items { Item }
import ../../src/spots { Spot }
import ./overlap_picker { OverlapPicker }
import ./parts { Empty }
import ./pick { Pick }
import ./wording { calendar_date, time_span }

// `proposed` is the buyer's proposal that's waiting for an answer, which a new one would replace.
pub view ProposalSection(
  item: Item,
  overlaps: [Overlap],
  proposed: Plan?,
  is_agreed: Bool,
  now: WallTime,
  all_spots: [Spot],
) {
  live decision = calls.deciding_on(Offer { details: item.details, currency: item.currency })
  live is_on_offer = item.availability is :on_offer
  var pick: Pick? = none

  // Someone who has picked a time is still told that it's gone if the item goes to another buyer.
  if is_agreed or (not @is_on_offer and @pick is none) { return }

  <section id="moments" class="stack">
    <h2>"When you'll both be there"</h2>
    if overlaps.is_empty() and @is_on_offer {
      <Empty icon={icons.route_off} title="Your paths don't cross in the next two weeks">
        <a href="/week">"Add more of your week"</a>
      </Empty>
    }
    <OverlapPicker
      overlaps={overlaps}
      pick={edit @pick}
      now={now}
      all_spots={all_spots}
      on.send={
        await Server.arranging.propose(item.id, @decision.seen, value)
        toasts.show("Sent. Now it's up to {isolated(item.seller)} to confirm.", kind: :success)
      }
    >
      view submit(meeting) {
        <ProposeButton item={item} meeting={meeting} proposed={proposed}/>
      }
    </OverlapPicker>
  </section>
}

view ProposeButton(item: Item, meeting: Meeting, proposed: Plan?) {
  live label = "{calendar_date(meeting.date)}, {time_span(meeting.from, meeting.to)}"
  live is_sent = proposed?.meeting == meeting
    and proposed?.details == item.details
    and proposed?.currency == item.currency

  <button class="primary" disabled={@is_sent}>
    if @is_sent {
      "Proposed"
    } else if proposed is none {
      "Propose {@label}"
    } else {
      "Change to {@label}"
    }
  </button>
}
