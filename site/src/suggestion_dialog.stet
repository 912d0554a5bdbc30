// Where either person chooses another time for a handover.
import calls
import icons
import widgets/dialog
import widgets/toasts
import ../../share/schedule { WallTime }
import ../../src/agenda { Entry }
import ../../src/moving
import ../../src/spots { Spot }
import ./moment_picker { OverlapPicker }
import ./parts { Empty }
import ./wording { calendar_date, price_text, time_span }

pub view SuggestionDialog(entry: Entry, now: WallTime, all_spots: [Spot], on.close) {
  live loaded = Server.moving.overlaps(entry.plan.id)
  live decision = calls.deciding_on(entry.plan)
  live present = entry.plan.meeting

  <dialog.Dialog aria-label="Suggest another time" on.close={on.close()}>
    <div class="stack">
      <hgroup>
        <h2>"Suggest another time"</h2>
        <p>
          "If {entry.other_person} accepts, {entry.plan.details.title} ({price_text(entry.plan.details.price, entry.plan.currency)})"
          " is confirmed for the new time."
          " Until then, it stays at {calendar_date(@present.date)}, {time_span(@present.from, @present.to)}."
          if entry.suggestion is not none { " This replaces the suggestion that's waiting." }
        </p>
      </hgroup>
      if @loaded is some(overlaps) {
        if overlaps.is_empty() {
          <Empty icon={icons.route_off} title="You have no other overlap in the next two weeks">
            <a href="/week">"Add more of your week"</a>
          </Empty>
        }
        <OverlapPicker
          overlaps={overlaps}
          now={now}
          all_spots={all_spots}
          on.pick={
            await Server.moving.suggest(@decision.seen, value)
            toasts.show("Sent. Now it's up to {entry.other_person} to answer.", kind: :success)
            await on.close()
          }
        >
          view submit(meeting) {
            <button class="primary">
              "Suggest {calendar_date(meeting.date)}, {time_span(meeting.from, meeting.to)}"
            </button>
          }
        </OverlapPicker>
      }
      <div><button class="ghost" on.click={on.close()}>"Cancel"</button></div>
    </div>
  </dialog.Dialog>
}
