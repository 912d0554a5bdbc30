// The forms that add a time to a week, and change one.
import calls
import widgets/dialog
import widgets/toasts
import ../../share/direction { isolated }
import ../../share/schedule { Minute, Visit, time_at, weekday_name }
import ../../src/spots { Spot }
import ../../src/week
import ./parts { Field }

pub view NewHabitForm(all_spots: [Spot]) {
  <form
    id="add"
    class="card"
    on.submit={
      // allow(unchecked-edit): with no `visit`, the fields start out blank.
      await Server.week.add(form)
      form.reset()
      toasts.show("Added to your week", kind: :success)
    }
  >
    <h2>"I'm usually at…"</h2>
    <HabitFields all_spots={all_spots}/>
    <button class="primary">"Add to my week"</button>
  </form>
}

pub view VisitEditor(visit: Visit, all_spots: [Spot], on.close) {
  live decision = calls.deciding_on(visit)

  <dialog.Dialog aria-label="Change this time" on.close={on.close()}>
    <form
      on.submit={
        await Server.week.replace(@decision.seen, form)
        on.close()
      }
    >
      <h2>"Change this time"</h2>
      <HabitFields all_spots={all_spots} visit={visit}/>
      <footer>
        <button
          type="button"
          class="ghost danger"
          on.click={await Server.week.remove(@decision.seen)}
        >
          "Remove"
        </button>
        <button type="button" class="end" on.click={on.close()}>"Cancel"</button>
        <button class="primary">"Save"</button>
      </footer>
    </form>
  </dialog.Dialog>
}

// The fields start out as `visit` has them.
view HabitFields(all_spots: [Spot], visit: Visit? = none) {
  <label>
    "Spot"
    <select name="spot_id" value={visit?.spot_id else ""} required>
      <option value="">"Choose a spot"</option>
      for spot in all_spots if spot.is_open {
        <option value={spot.id}>{isolated(spot.details.name)}</option>
      }
    </select>
  </label>
  <fieldset name="weekdays" class="weekdays">
    <legend>"Days"</legend>
    for weekday in 1..=7 {
      <label class="toggle">
        <input
          type="checkbox"
          name="weekdays"
          value="{weekday}"
          aria-label="{weekday_name(weekday)}s"
          checked={visit?.weekday == weekday}
        />
        {weekday_name(weekday).first_bytes(2)}
      </label>
    }
  </fieldset>
  <div class="pair">
    <Field label="From" name="from" type="time" value={field_text(visit?.from)} required/>
    <Field label="Until" name="to" type="time" value={field_text(visit?.to)} required/>
  </div>
}

fn field_text(minute: Minute?) -> Text {
  shown = time_at(minute else return "")
  "{shown.hour.zero_pad(2)}:{shown.minute.zero_pad(2)}"
}
