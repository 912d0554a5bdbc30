// Where an organizer lists the meeting spots.
import editing { Draft }
import icons
import widgets/dialog
import ../../share/direction { isolated }
import ../../share/spot_details { SpotDetails, SpotKind }
import ../../src/spots { Spot }
import ../../src/town
import ./layout { OrganizerLayout }
import ./parts { Empty, Field, Isolated }
import ./spot_mark { SpotMark }

view SpotsScreen() at "/spots" in OrganizerLayout {
  live all_spots = await Server.spots.list()
  live settings = await Server.town.settings()

  <title>"Meeting spots"</title>
  <header>
    <hgroup>
      <h1>"Meeting spots"</h1>
      <p>"A few busy, public places work best. The fewer there are, the more paths cross."</p>
    </hgroup>
  </header>
  if @settings.zone == "UTC" {
    <p class="alert warning">
      <span>
        "The board's clock is still on UTC. "
        <a href="/settings">"Choose your time zone"</a>
        ", so that it knows which times have passed."
      </span>
    </p>
  }
  <div class="with-aside">
    if @all_spots.is_empty() {
      <Empty icon={icons.map_pin} title="No spots yet">
        <p>"Start with places that everyone knows, such as the library and the school gate."</p>
      </Empty>
    } else {
      <ul class="list spots">
        for spot in @all_spots { <SpotRow spot={spot}/> }
      </ul>
    }
    <NewSpotForm/>
  </div>
}

view SpotRow(spot: Spot) {
  live name = spot.details.name
  var is_editing = false

  action close() {
    skip if running

    detail = "It won't be suggested until you reopen it. Anyone who has agreed to meet there will see a warning."
    if await dialog.confirm("Close {isolated(@name)}?", detail: detail, accept: "Close it") {
      await Server.spots.set_open(spot.id, false)
    }
  }

  <li>
    <SpotMark spot={spot}/>
    <div class="grow">
      <strong><Isolated text={@name}/></strong>
      <small><Isolated text={spot.details.directions}/></small>
    </div>
    if not spot.is_open { <span class="badge warning">"Closed"</span> }
    <button class="ghost" aria-label="Edit {@name}" on.click={@is_editing = true}>"Edit"</button>
    if spot.is_open {
      <button class="ghost" aria-label="Close {@name}" on.click={close()}>"Close"</button>
    } else {
      <button aria-label="Reopen {@name}" on.click={await Server.spots.set_open(spot.id, true)}>
        "Reopen"
      </button>
    }
    if @is_editing { <SpotEditor spot={spot} on.close={@is_editing = false}/> }
  </li>
}

view SpotEditor(spot: Spot, on.close) {
  var draft = Draft.of(spot.details)

  <dialog.Dialog aria-label="Edit a spot" on.close={on.close()}>
    <form
      edits={edit @draft}
      key={spot.id}
      on.submit={
        await Server.spots.update(spot.id, form)
        on.close()
      }
    >
      <h2>"Edit a spot"</h2>
      <p class="muted">"People's weeks follow a new name. For a different place, add a spot."</p>
      <SpotFields spot={edit @draft}/>
      <footer>
        <button type="button" on.click={on.close()}>"Cancel"</button>
        <button class="primary">"Save"</button>
      </footer>
    </form>
  </dialog.Dialog>
}

view NewSpotForm() {
  var draft = Draft<SpotDetails>.blank()

  <form
    class="card"
    edits={edit @draft}
    key={1}
    on.submit={
      _ = await Server.spots.add(form)
      form.reset()
    }
  >
    <h2>"Add a spot"</h2>
    <SpotFields spot={edit @draft}/>
    <button class="primary">"Add spot"</button>
  </form>
}

view SpotFields(edit spot: Draft<SpotDetails>) {
  <Field label="Name" value={edit @spot.name} dir="auto" placeholder="School gate" required/>
  <label>
    "Kind of place"
    <select value={edit @spot.kind}>
      for kind in SpotKind.all { <option value={kind.name}>{kind.label}</option> }
    </select>
  </label>
  <Field
    label="Where to stand"
    value={edit @spot.directions}
    dir="auto"
    placeholder="By the bike racks"
  />
}
