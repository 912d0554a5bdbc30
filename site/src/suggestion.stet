// Another time that has been suggested for a handover, beside the one that it has.
import calls
import widgets/toasts
import ../../share/schedule { Meeting, WallTime }
import ../../src/agenda { Entry, Suggestion }
import ../../src/moving
import ../../src/spots { Spot }
import ./parts { Isolated }
import ./spot_mark { find_spot }
import ./wording { calendar_date, day_name, time_span }

pub view SuggestionPanel(entry: Entry, suggestion: Suggestion, now: WallTime, all_spots: [Spot]) {
  live decision = calls.deciding_on(suggestion.move)

  action accept() {
    skip if running

    await Server.moving.accept(@decision.seen)
    toasts.show("Agreed. The new time is in both of your upcoming lists.", kind: :success)
  }

  <div class="suggestion">
    <dl>
      <div>
        <dt>"Present time"</dt>
        <TimeAndSpot meeting={entry.plan.meeting} now={now} all_spots={all_spots}/>
      </div>
      <div class="suggested">
        <dt>
          "Suggested by "
          if suggestion.is_mine { "you" } else { <Isolated text={entry.other_person}/> }
        </dt>
        <TimeAndSpot meeting={suggestion.move.meeting} now={now} all_spots={all_spots}/>
      </div>
    </dl>
    if suggestion.obstacle is some(obstacle) {
      <p class="alert warning">"The suggestion can't be accepted. {obstacle}"</p>
    }
    <div class="row">
      if suggestion.is_mine {
        <button on.click={await Server.moving.take_back(@decision.seen)}>
          "Take back suggestion"
        </button>
      } else {
        if suggestion.obstacle is none {
          <button class="primary" on.click={accept()}>"Accept new time"</button>
        }
        <button on.click={await Server.moving.turn_down(@decision.seen)}>"Turn down"</button>
      }
    </div>
  </div>
}

view TimeAndSpot(meeting: Meeting, now: WallTime, all_spots: [Spot]) {
  spot = find_spot(all_spots, meeting.spot_id) else return

  <dd>
    <b>"{day_name(meeting.date, now.date)}, {calendar_date(meeting.date)}"</b>
    " {time_span(meeting.from, meeting.to)} at "
    <Isolated text={spot.details.name}/>
  </dd>
}

pub fn has_live_suggestion(entry: Entry) -> Bool {
  entry.suggestion is some(suggestion) and suggestion.obstacle is none
}
