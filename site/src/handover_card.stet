// One handover, drawn as a ticket.
import ../../share/schedule { WallTime }
import ../../src/agenda { Entry }
import ../../src/spots { Spot }
import ./conversation { Conversation }
import ./handover_steps { Steps }
import ./spot_mark { SpotMark }
import ./wording { calendar_date, day_name, price_text, time_span }

pub view HandoverCard(entry: Entry, spot: Spot, now: WallTime) {
  live details = entry.plan.details
  live meeting = entry.plan.meeting

  <article
    class="ticket"
    class.confirmed={entry.standing is :upcoming}
    class.ended={entry.standing is :lapsed | :closed}
  >
    <div class="stub">
      <strong>{day_name(@meeting.date, now.date)}</strong>
      <span>{calendar_date(@meeting.date)}</span>
      <b>{time_span(@meeting.from, @meeting.to)}</b>
    </div>
    <div class="body">
      <div class="top">
        <div>
          <h3><a href="/items/{entry.item_id}">{@details.title}</a></h3>
          <p class="deal">
            if entry.is_selling { "To " } else { "From " }
            "{entry.other_person} · "
            <b>{price_text(@details.price, entry.plan.currency)}</b>
          </p>
        </div>
        <StandingBadge entry={entry}/>
      </div>
      <div class="place">
        <SpotMark spot={spot}/>
        <p><b>{spot.details.name}</b><small class="muted">{spot.details.directions}</small></p>
      </div>
      if entry.notice is some(notice) { <p class="alert warning">{notice}</p> }
      <Steps entry={entry} spot={spot}/>
      <Conversation entry={entry}/>
    </div>
  </article>
}

view StandingBadge(entry: Entry) {
  match entry.standing {
    :to_answer => <span class="badge warning">"Proposed"</span>
    :overdue => <span class="badge warning">"Did it happen?"</span>
    :upcoming => <span class="badge success">"Confirmed"</span>
    :awaiting_seller => <span class="badge">"Not confirmed yet"</span>
    :on_hold => <span class="badge">"On hold"</span>
    :lapsed => <span class="badge">"Lapsed"</span>
    :closed => <span class="badge">{outcome(entry)}</span>
  }
}

fn outcome(entry: Entry) -> Str {
  match entry.plan.stage {
    :called_off(by) if (by is :seller) == entry.is_selling => "You called it off"
    :called_off(_) => "They called it off"
    :declined => "Declined"
    else => "Handed over"
  }
}
