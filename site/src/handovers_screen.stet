// A member's handovers, with any that they've just ended first, and then those that need something
// from them.
import icons
import ../../src/agenda { Entry }
import ../../src/spots
import ./handover_card { HandoverCard, SuggestionCard, UpcomingCard }
import ./handover_list { CardList, HandoverList }
import ./layout { MemberLayout }
import ./parts { Empty }
import ./suggestion { has_live_suggestion }
import ./suggestion_dialog { SuggestionDialog }
import ./undo_panel { panel_id }

const recent_count = 5

view HandoversScreen() at "/handovers" in MemberLayout {
  live mine = await Server.agenda.mine()
  live all_spots = await Server.spots.list()
  live to_do = @mine.entries.filter(entry => entry.needs_answer)
  live upcoming = @mine.entries.filter(entry => entry.standing is :upcoming)
  live waiting = @mine.entries.filter(
    entry => not entry.needs_answer and entry.standing is not :upcoming and not has_ended(entry)
  )
  live just_ended = undoable(@mine.entries)
  live ended = @mine.entries.filter(entry => has_ended(entry) and entry.undo is none).reversed()
  var suggesting: Text? = none
  var shows_all = false
  live ended_count = if @shows_all { @ended.size } else { min(@ended.size, recent_count) }

  live latest_slip = @just_ended.first_where(entry => entry.undo?.obstacle is none)?.plan.id

  // A card that's ended from far down the page has just jumped out of sight.
  task show_undo {
    restart on @latest_slip

    if @latest_slip is some(id) { Window.scroll_into_view(panel_id(id)) }
  }

  <title>"Handovers"</title>
  <div class="agenda">
    <hgroup><h1>"Handovers"</h1><p>"Money changes hands when you meet."</p></hgroup>
    <HandoverList title="Just ended" entries={@just_ended} now={@mine.now} all_spots={@all_spots}/>
    // An upcoming handover whose suggestion needs an answer is in both of these, with a card each.
    <CardList title="Needs your answer" entries={@to_do}>
      view card(entry) {
        if entry.standing is :upcoming {
          <SuggestionCard entry={entry} now={@mine.now} all_spots={@all_spots}/>
        } else {
          <HandoverCard
            entry={entry}
            now={@mine.now}
            all_spots={@all_spots}
            on.suggest={@suggesting = entry.plan.id}
          />
        }
      }
    </CardList>
    <CardList title="Upcoming" entries={@upcoming}>
      view card(entry) {
        <UpcomingCard
          entry={entry}
          now={@mine.now}
          all_spots={@all_spots}
          on.suggest={@suggesting = entry.plan.id}
        />
      }
    </CardList>
    <HandoverList
      title="Waiting"
      entries={@waiting}
      now={@mine.now}
      all_spots={@all_spots}
      on.suggest={@suggesting = value}
    />
    if @just_ended.size + @ended.size == @mine.entries.size {
      <Empty icon={icons.handshake} title="Nothing coming up">
        <a href="/">"See what's on your way"</a>
      </Empty>
    }
    <HandoverList
      title="Ended"
      entries={@ended[..@ended_count]}
      now={@mine.now}
      all_spots={@all_spots}
      on.suggest={@suggesting = value}
    />
    if @ended_count < @ended.size {
      <button on.click={@shows_all = true}>"Show older ones"</button>
    }
  </div>
  <SuggestionDialog handover_id={edit @suggesting} mine={@mine} all_spots={@all_spots}/>
}

// The one that was ended last is first.
fn undoable(entries: [Entry]) -> List<Entry> {
  var found = entries.filter_map(entry => entry.undo.map(undo => (undo.ended_at, copy entry)))
  found.sort_by(pair => pair.0)
  found.reversed().map(pair => copy pair.1)
}

fn has_ended(entry: Entry) -> Bool {
  entry.standing is :lapsed | :closed and not has_live_suggestion(entry)
}
