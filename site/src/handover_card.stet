// One handover, drawn as a ticket, with the steps that can be taken next.
import calls
import widgets/dialog
import widgets/toasts
import ../../share/schedule { WallTime }
import ../../src/agenda { Entry }
import ../../src/arranging
import ../../src/spots { Spot }
import ./conversation { Conversation }
import ./spot_mark { SpotMark }
import ./wording { calendar_date, day_name, price_text, time_span }

pub view HandoverCard(entry: Entry, spot: Spot, now: WallTime) {
  live details = entry.plan.details
  live meeting = entry.plan.meeting

  <article class="ticket" class.confirmed={entry.standing is :upcoming} class.ended={entry.standing is :lapsed | :closed}>
    <div class="stub">
      <strong>{day_name(@meeting.date, now.date)}</strong>
      <span>{calendar_date(@meeting.date)}</span>
      <b>{time_span(@meeting.from, @meeting.to)}</b>
    </div>
    <div class="body">
      <div class="top">
        <div>
          <h3><a href="/items/{entry.item_id}">{@details.title}</a></h3>
          <p class="deal">
            if entry.is_selling { "To " } else { "From " }
            "{entry.other_person} · "
            <b>{price_text(@details.price, entry.currency)}</b>
          </p>
        </div>
        <StandingBadge entry={entry}/>
      </div>
      <div class="place">
        <SpotMark spot={spot}/>
        <p><b>{spot.details.name}</b><small class="muted">{spot.details.directions}</small></p>
      </div>
      if entry.notice is some(notice) { <p class="alert warning">{notice}</p> }
      <Steps entry={entry}/>
      <Conversation entry={entry}/>
    </div>
  </article>
}

view StandingBadge(entry: Entry) {
  match entry.standing {
    :to_answer => <span class="badge warning">"Proposed"</span>
    :overdue => <span class="badge warning">"Did it happen?"</span>
    :upcoming => <span class="badge success">"Confirmed"</span>
    :awaiting_seller => <span class="badge">"Not confirmed yet"</span>
    :on_hold => <span class="badge">"On hold"</span>
    :lapsed => <span class="badge">"Lapsed"</span>
    :closed => <span class="badge">{outcome(entry)}</span>
  }
}

fn outcome(entry: Entry) -> Str {
  match entry.plan.stage {
    :called_off(by) if (by is :seller) == entry.is_selling => "You called it off"
    :called_off(_) => "They called it off"
    :declined => "Declined"
    else => "Handed over"
  }
}

view Steps(entry: Entry) {
  live decision = calls.deciding_on(entry.plan)

  action confirm() {
    skip if running

    await Server.arranging.confirm(@decision.seen)
    toasts.show("Confirmed. It's in both of your upcoming lists.", kind: :success)
  }

  action call_off() {
    skip if running

    detail = "{entry.other_person} will be told, and the item will no longer be promised."
    if await dialog.confirm("Call off this handover?", detail: detail, accept: "Call it off", decline: "Keep it", is_destructive: true) {
      await Server.arranging.call_off(@decision.seen)
    }
  }

  action complete() {
    skip if running

    if await dialog.confirm("Has it changed hands?", detail: "This can't be undone.", accept: "Yes, it's handed over") {
      await Server.arranging.complete(@decision.seen)
    }
  }

  <div class="row steps">
    if entry.may_complete {
      <button class.primary={entry.standing is :overdue} on.click={complete()}>"Mark as handed over"</button>
    }
    match entry.standing {
      :to_answer => {
        <button class="primary" on.click={confirm()}>"Confirm"</button>
        <button on.click={await Server.arranging.decline(@decision.seen)}>"Decline"</button>
      }
      :upcoming => <button on.click={call_off()}>"Call off"</button>
      :overdue => <button on.click={call_off()}>"It didn't happen"</button>
      :on_hold if entry.is_selling => <button on.click={await Server.arranging.decline(@decision.seen)}>"Decline"</button>
      :awaiting_seller | :on_hold => <button on.click={await Server.arranging.call_off(@decision.seen)}>"Take back"</button>
      :lapsed | :closed => {}
    }
    if entry.may_propose_again { <a class="button" href="/items/{entry.item_id}#moments">"Pick another time"</a> }
  </div>
}
