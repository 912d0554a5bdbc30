// Where either person chooses another time for a handover.
import calls
import icons
import widgets/dialog
import widgets/toasts
import ../../share/direction { isolated }
import ../../share/schedule { WallTime }
import ../../src/agenda { Agenda, Entry }
import ../../src/moving
import ../../src/spots { Spot }
import ./overlap_picker { OverlapPicker }
import ./parts { Empty, Isolated }
import ./pick { Pick }
import ./wording { calendar_date, price_text, time_span }

// It's open while there's a `handover_id`. A screen draws it and not a card, since a card that
// moves to another list starts afresh, and what was picked would go with it.
pub view SuggestionDialog(edit handover_id: Text?, mine: Agenda, all_spots: [Spot]) {
  entry = mine.entries.first_where(it => it.plan.id == @handover_id) else return

  <OpenDialog
    key={entry.plan.id}
    entry={entry}
    now={mine.now}
    all_spots={all_spots}
    on.close={@handover_id = none}
  />
}

view OpenDialog(entry: Entry, now: WallTime, all_spots: [Spot], on.close) {
  live loaded = Server.moving.overlaps(entry.plan.id)
  live decision = calls.deciding_on(entry.plan)
  live present = entry.plan.meeting
  var pick: Pick? = none

  // Someone who has picked a time stays to be told that it's gone.
  task close_unused {
    run while not entry.may_suggest and @pick is none

    on.close()
  }

  <dialog.Dialog aria-label="Suggest another time" on.close={on.close()}>
    <div class="stack">
      <hgroup>
        <h2>"Suggest another time"</h2>
        if entry.may_suggest {
          <p>
            "If " <Isolated text={entry.other_person}/> " accepts, "
            <Isolated text={entry.plan.details.title}/>
            " ({price_text(entry.plan.details.price, entry.plan.currency)})"
            " is confirmed for the new time."
            " Until then, it stays at {calendar_date(@present.date)}, {time_span(@present.from, @present.to)}."
            if entry.suggestion is not none { " This replaces the suggestion that's waiting." }
          </p>
        }
      </hgroup>
      if @loaded is some(overlaps) {
        if overlaps.is_empty() and entry.may_suggest {
          <Empty icon={icons.route_off} title="You have no other overlap in the next two weeks">
            <a href="/week">"Add more of your week"</a>
          </Empty>
        }
        <OverlapPicker
          overlaps={overlaps}
          pick={edit @pick}
          present={@present}
          now={now}
          all_spots={all_spots}
          on.send={
            await Server.moving.suggest(@decision.seen, value)
            toasts.show(
              "Sent. Now it's up to {isolated(entry.other_person)} to answer.",
              kind: :success,
            )
            await on.close()
          }
        >
          view submit(meeting) {
            <button class="primary">
              "Suggest {calendar_date(meeting.date)}, {time_span(meeting.from, meeting.to)}"
            </button>
          }
        </OverlapPicker>
      }
      <div><button class="ghost" on.click={on.close()}>"Cancel"</button></div>
    </div>
  </dialog.Dialog>
}
