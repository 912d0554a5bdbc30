// Where a member records when they're usually at each spot.
import icons
import ../../src/agenda
import ../../src/spots
import ../../src/week
import ./days_away { DaysAway }
import ./habit_forms { NewHabitForm }
import ./layout { MemberLayout }
import ./parts { Empty }
import ./week_chart { WeekChart }

view WeekScreen() at "/week" in MemberLayout {
  live my_week = await Server.week.mine()
  live all_spots = await Server.spots.list()
  live handovers = await Server.agenda.mine()

  <title>"My week"</title>
  <header>
    <hgroup>
      <h1>"My week"</h1>
      <p>
        "Only you see this page. When you're selling, any member can see which of your times match the ones they enter."
        " When you're buying, so can the seller, for as long as they could suggest another time for your proposal or handover, even after its time has passed."
      </p>
    </hgroup>
    <a class="button narrow-only" href="#add">"Add a time"</a>
  </header>
  if @handovers.entries.any(entry => entry.standing is :upcoming and not entry.is_in_my_week) {
    <p class="alert warning" role="status">
      <span>
        "An upcoming handover no longer fits your week. If you won't be there, move it or call it off under "
        <a href="/handovers">"Handovers"</a>
        "."
      </span>
    </p>
  }
  <div class="with-aside">
    <WeekChart visits={@my_week.visits} all_spots={@all_spots}/>
    <div class="stack">
      if @all_spots.any(spot => spot.is_open) {
        <NewHabitForm all_spots={@all_spots}/>
      } else {
        <Empty icon={icons.map_pin} title="No spots yet">
          <p>"You can fill in your week once an organizer has listed some meeting spots."</p>
        </Empty>
      }
      <DaysAway absences={@my_week.absences}/>
    </div>
  </div>
}
