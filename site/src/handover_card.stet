// One handover, drawn as a ticket.
import ../../share/schedule { WallTime }
import ../../src/agenda { Entry }
import ../../src/spots { Spot }
import ./conversation { Conversation }
import ./handover_steps { Steps }
import ./parts { Isolated }
import ./spot_mark { SpotMark, find_spot }
import ./suggestion { SuggestionPanel }
import ./undo_panel { UndoPanel }
import ./wording { calendar_date, day_name, price_text, time_span }

pub view HandoverCard(entry: Entry, now: WallTime, all_spots: [Spot], on.suggest) {
  <Ticket entry={entry} now={now} all_spots={all_spots} on.suggest={on.suggest()}>
    if entry.suggestion is some(suggestion) {
      <SuggestionPanel entry={entry} suggestion={suggestion} now={now} all_spots={all_spots}/>
    }
  </Ticket>
}

// This leaves a suggestion that needs an answer to a SuggestionCard, and only mentions it.
pub view UpcomingCard(entry: Entry, now: WallTime, all_spots: [Spot], on.suggest) {
  <Ticket entry={entry} now={now} all_spots={all_spots} on.suggest={on.suggest()}>
    if entry.needs_answer {
      <p class="muted aside">
        <Isolated text={entry.other_person}/>
        " has suggested another time. This one stands unless you accept that."
      </p>
    } else if entry.suggestion is some(suggestion) {
      <SuggestionPanel entry={entry} suggestion={suggestion} now={now} all_spots={all_spots}/>
    }
  </Ticket>
}

pub view SuggestionCard(entry: Entry, now: WallTime, all_spots: [Spot]) {
  suggestion = entry.suggestion else return

  <article class="card body">
    <div class="top"><Deal entry={entry}/><span class="badge warning">"Another time?"</span></div>
    <EditNotice entry={entry}/>
    <SuggestionPanel entry={entry} suggestion={suggestion} now={now} all_spots={all_spots}/>
  </article>
}

// `children` say what has been suggested.
view Ticket(entry: Entry, now: WallTime, all_spots: [Spot], children: view(), on.suggest) {
  live meeting = entry.plan.meeting
  spot = find_spot(all_spots, @meeting.spot_id) else return

  <article
    class="ticket"
    class.confirmed={entry.standing is :upcoming}
    class.ended={entry.standing is :lapsed | :closed}
  >
    <div class="stub">
      <strong>{day_name(@meeting.date, now.date)}</strong>
      <span>{calendar_date(@meeting.date)}</span>
      <b>{time_span(@meeting.from, @meeting.to)}</b>
    </div>
    <div class="body">
      <div class="top">
        <Deal entry={entry}/>
        <StandingBadge entry={entry}/>
      </div>
      <div class="place">
        <SpotMark spot={spot}/>
        <p>
          <b><Isolated text={spot.details.name}/></b>
          <small class="muted"><Isolated text={spot.details.directions}/></small>
        </p>
      </div>
      if entry.notice is some(notice) { <p class="alert warning">{notice}</p> }
      <EditNotice entry={entry}/>
      children()
      if entry.undo is some(undo) { <UndoPanel entry={entry} undo={undo}/> }
      <Steps entry={entry} spot={spot} on.suggest={on.suggest()}/>
      <Conversation entry={entry}/>
    </div>
  </article>
}

view Deal(entry: Entry) {
  <div>
    <h3><a href="/items/{entry.item_id}"><Isolated text={entry.plan.details.title}/></a></h3>
    <p class="deal">
      if entry.is_selling { "To " } else { "From " }
      <Isolated text={entry.other_person}/>
      " · "
      <b>{price_text(entry.plan.details.price, entry.plan.currency)}</b>
    </p>
  </div>
}

view EditNotice(entry: Entry) {
  if entry.is_edited {
    <p class="alert warning">"The item has been edited since. This is how it was when proposed."</p>
  }
}

view StandingBadge(entry: Entry) {
  match entry.standing {
    :to_answer => <span class="badge warning">"Proposed"</span>
    :overdue => <span class="badge warning">"Did it happen?"</span>
    :upcoming => <span class="badge success">"Confirmed"</span>
    :awaiting_seller => <span class="badge">"Not confirmed yet"</span>
    :on_hold => <span class="badge">"On hold"</span>
    :lapsed => <span class="badge">"Lapsed"</span>
    :closed => <span class="badge">{outcome(entry)}</span>
  }
}

fn outcome(entry: Entry) -> Str {
  match entry.plan.stage {
    :called_off(by) if (by is :seller) == entry.is_selling => "You called it off"
    :called_off(_) => "They called it off"
    :declined => "Declined"
    else => "Handed over"
  }
}
