// The days on which a member's usual week doesn't apply.
import locale
import ../../share/schedule { Absence }
import ../../src/week
import ./parts { Field }

pub view DaysAway(absences: [Absence]) {
  <div class="card stack">
    <hgroup>
      <h2>"Days away"</h2>
      <p>
        "On holiday, or off sick? Nothing is suggested for those days, so buyers may notice that you're away."
      </p>
    </hgroup>
    if not absences.is_empty() {
      <ul class="list absences">
        for absence in absences key dates(absence) {
          <li>
            <span class="grow">{dates(absence)}</span>
            <button
              class="ghost small"
              aria-label="Remove {dates(absence)}"
              on.click={await Server.week.remove_absence(absence)}
            >
              "Remove"
            </button>
          </li>
        }
      </ul>
    }
    <form
      on.submit={
        await Server.week.add_absence(form)
        form.reset()
      }
    >
      <div class="pair">
        <Field label="First day" name="first" type="date" required/>
        <Field label="Last day" name="last" type="date" required/>
      </div>
      <button>"I'll be away"</button>
    </form>
  </div>
}

fn dates(absence: Absence) -> Text {
  if absence.first == absence.last { return locale.date(absence.first) }
  "{locale.date(absence.first)} to {locale.date(absence.last)}"
}
