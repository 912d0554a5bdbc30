// Where an organizer lists the meeting spots.
import editing { Draft }
import icons
import ../../share/spot_details { SpotDetails, SpotKind }
import ../../src/spots { Spot }
import ./layout { OrganizerLayout }
import ./parts { Empty, Field }
import ./spot_mark { SpotMark }

view SpotsScreen() at "/spots" in OrganizerLayout {
  live all_spots = await Server.spots.list()

  <title>"Meeting spots"</title>
  <header>
    <hgroup>
      <h1>"Meeting spots"</h1>
      <p>"A few busy, public places work best. The fewer there are, the more paths cross."</p>
    </hgroup>
  </header>
  <div class="with-aside">
    if @all_spots.is_empty() {
      <Empty icon={icons.map_pin} title="No spots yet">
        <p>"Start with places that everyone knows, such as the library and the school gate."</p>
      </Empty>
    } else {
      <ul class="list spots">
        for spot in @all_spots { <SpotRow spot={spot}/> }
      </ul>
    }
    <NewSpotForm/>
  </div>
}

view SpotRow(spot: Spot) {
  <li>
    <SpotMark spot={spot}/>
    <div class="grow">
      <strong>{spot.details.name}</strong><small>{spot.details.directions}</small>
    </div>
  </li>
}

view NewSpotForm() {
  var draft = Draft<SpotDetails>.blank()

  <form
    class="card"
    edits={edit @draft}
    key={1}
    on.submit={
      _ = await Server.spots.add(form)
      form.reset()
    }
  >
    <h2>"Add a spot"</h2>
    <SpotFields spot={edit @draft}/>
    <button class="primary">"Add spot"</button>
  </form>
}

view SpotFields(edit spot: Draft<SpotDetails>) {
  <Field label="Name" value={edit @spot.name} placeholder="School gate" required/>
  <label>
    "Kind of place"
    <select value={edit @spot.kind}>
      for kind in SpotKind.all { <option value={kind.name}>{kind.label}</option> }
    </select>
  </label>
  <Field label="Where to stand" value={edit @spot.directions} placeholder="By the bike racks"/>
}
