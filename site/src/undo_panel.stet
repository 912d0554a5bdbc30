// The way back from a handover that the viewer has just declined, taken back or called off.
import calls
import widgets/toasts
import ../../src/agenda { Entry, Undo }
import ../../src/arranging

pub view UndoPanel(entry: Entry, undo: Undo) {
  live decision = calls.deciding_on(entry.plan)

  action bring_back() {
    skip if running

    await Server.arranging.undo(@decision.seen)
    toasts.show("Undone. It's back as it was.", kind: :success)
  }

  if undo.obstacle is some(obstacle) {
    <p class="alert warning">"This can't be undone now. {obstacle}"</p>
  } else {
    // Undo is at the far end, so that a second tap doesn't land on the Confirm that comes back.
    <div class="undo" id={panel_id(entry.plan.id)}>
      <span>"A slip can be undone within ten minutes."</span>
      <button class="primary" on.click={bring_back()}>"Undo"</button>
    </div>
  }
}

pub fn panel_id(handover_id: Str) -> HtmlName { "undo-{handover_id}" }
