// The messages on a handover's ticket.
import widgets/relative_time { RelativeTime }
import ../../share/direction { isolated }
import ../../src/agenda { Entry }
import ../../src/chat
import ./parts { Isolated }

pub view Conversation(entry: Entry) {
  if not entry.messages.is_empty() {
    <ol aria-label="Messages">
      for position, message in entry.messages key position {
        <li class.mine={message.is_mine}>
          <p>{message.text}</p>
          <small class="muted">
            if message.is_mine { "You" } else { <Isolated text={entry.other_person}/> }
            ", "
            <RelativeTime at={message.sent_at} is_past={true}/>
          </small>
        </li>
      }
    </ol>
  }
  if entry.may_write {
    <form
      on.submit={
        await Server.chat.send(entry.plan.id, form)
        form.reset()
      }
    >
      <div>
        <input
          name="text"
          aria-label="Message {entry.other_person}"
          placeholder="Message {isolated(entry.other_person)}"
          autocomplete="off"
          required
        />
      </div>
      <button class="ghost">"Send"</button>
    </form>
  }
}
