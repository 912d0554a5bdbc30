// The buttons on a handover's ticket.
import calls
import icons { Icon }
import widgets/dialog
import widgets/toasts
import ../../share/direction { isolated }
import ../../src/agenda { Entry }
import ../../src/arranging
import ../../src/spots { Spot }
import ./calendar_file { CalendarEvent }

pub view Steps(entry: Entry, spot: Spot, on.suggest) {
  live decision = calls.deciding_on(entry.plan)

  action confirm() {
    skip if running

    await Server.arranging.confirm(@decision.seen)
    toasts.show("Confirmed. It's in both of your upcoming lists.", kind: :success)
  }

  action call_off() {
    skip if running

    detail = "{isolated(entry.other_person)} will be told, and the item will no longer be promised."
    if await dialog.confirm(
      "Call off this handover?",
      detail: detail,
      accept: "Call it off",
      decline: "Keep it",
      is_destructive: true,
    ) {
      await Server.arranging.call_off(@decision.seen)
    }
  }

  action complete() {
    skip if running

    if await dialog.confirm(
      "Has it changed hands?",
      detail: "This can't be undone.",
      accept: "Yes, it's handed over",
    ) {
      await Server.arranging.complete(@decision.seen)
    }
  }

  <div class="row steps">
    if entry.standing is :upcoming {
      <button on.click={download_event(entry, spot)}>
        <Icon name={icons.calendar_plus}/>"Add to calendar"
      </button>
    }
    if entry.may_complete {
      <button class.primary={entry.standing is :overdue} on.click={complete()}>
        "Mark as handed over"
      </button>
    }
    match entry.standing {
      :to_answer => {
        <button class="primary" on.click={confirm()}>"Confirm"</button>
        <button on.click={await Server.arranging.decline(@decision.seen)}>"Decline"</button>
      }
      :upcoming => <button on.click={call_off()}>"Call off"</button>
      :overdue => <button on.click={call_off()}>"It didn't happen"</button>
      :on_hold | :lapsed if entry.is_selling => <button
        on.click={await Server.arranging.decline(@decision.seen)}
      >
        "Decline"
      </button>
      :awaiting_seller | :on_hold | :lapsed => <button
        on.click={await Server.arranging.call_off(@decision.seen)}
      >
        "Take back"
      </button>
      :closed => {}
    }
    if entry.may_suggest {
      <button on.click={on.suggest()}>"Suggest another time"</button>
    }
    if entry.may_propose_again {
      <a class="button" href="/items/{entry.item_id}#moments">"Pick another time"</a>
    }
  </div>
}

fn download_event(entry: Entry, spot: Spot) {
  (item, person) = (isolated(entry.plan.details.title), isolated(entry.other_person))
  handover = CalendarEvent {
    id: entry.plan.id,
    version: entry.calendar_version,
    title: if entry.is_selling {
      "Bring {item} for {person}"
    } else {
      "Collect {item} from {person}"
    },
    place: spot.details.name,
    starts_at: entry.starts_at,
    ends_at: entry.ends_at,
  }

  Files.download(Files.from_bytes("handover.ics", "text/calendar", handover.file_text(Clock.now())))
}
