// Where an organizer names the board, and sets its clock, its money and who may join.
import editing { Draft }
import locale
import text_search
import widgets/combobox
import widgets/toasts
import ../../src/town
import ./layout { OrganizerLayout }
import ./parts { Field }

view SettingsScreen() at "/settings" in OrganizerLayout {
  live settings = await Server.town.settings()
  live zones = await Server.town.zones()
  var draft = Draft.of(@settings)

  <title>"Settings"</title>
  <header>
    <hgroup>
      <h1>"Settings"</h1>
      <p>"Times keep their numbers if you change the zone."</p>
    </hgroup>
  </header>
  <form
    class="card short-form"
    edits={edit @draft}
    key={1}
    on.submit={
      await Server.town.update(form)
      toasts.show("Settings saved", kind: :success)
    }
  >
    <Field label="Neighborhood" value={edit @draft.name} dir="auto" required/>
    <ZonePicker zones={@zones} typed={@draft.zone.text()} on.change={@draft.zone.set(value)}/>
    <Field label="Currency" value={edit @draft.currency} required/>
    <p class="muted">
      "If you change the currency, items on offer keep their numbers, so $3 becomes £3. Handovers that have already been proposed keep their own currency."
    </p>
    <label>
      <input type="checkbox" role="switch" checked={edit @draft.is_invitation_only}/>
      "Invitation only"
    </label>
    <p class="muted">
      "If you turn this off, anyone could join and work out sellers' weeks and days away. While it's on, you invite your neighbors under People."
    </p>
    <button class="primary">"Save"</button>
  </form>
}

view ZonePicker(zones: [Text], typed: Str, on.change: Text) {
  live matching = zones.filter(zone => text_search.contains(zone, typed.replace(" ", "_")))

  <label>
    "Time zone"
    <combobox.Combobox
      placeholder="Type your nearest large city"
      text={typed}
      options={@matching}
      on.input={on.change(value)}
      on.pick={on.change(value)}
    >
      view row(zone) { {zone} }
    </combobox.Combobox>
  </label>
  if locale.zone_name() is some(here) and zones.has(here) and here != typed {
    <button type="button" on.click={on.change(here)}>"Use this device's zone, {here}"</button>
  }
}
