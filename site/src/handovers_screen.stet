// A member's handovers, with those that need something from them first.
import icons
import ../../share/schedule { WallTime }
import ../../src/agenda { Entry }
import ../../src/spots { Spot }
import ./handover_card { HandoverCard }
import ./layout { MemberLayout }
import ./parts { Empty }

const recent_count = 5

view HandoversScreen() at "/handovers" in MemberLayout {
  live mine = await Server.agenda.mine()
  live all_spots = await Server.spots.list()
  live to_do = @mine.entries.filter(entry => entry.standing is :to_answer | :overdue)
  live upcoming = @mine.entries.filter(entry => entry.standing is :upcoming)
  live waiting = @mine.entries.filter(entry => entry.standing is :awaiting_seller | :on_hold)
  live ended = @mine.entries.filter(entry => entry.standing is :lapsed | :closed).reversed()
  var shows_all = false
  live ended_count = if @shows_all { @ended.size } else { min(@ended.size, recent_count) }

  <title>"Handovers"</title>
  <div class="agenda">
    <hgroup><h1>"Handovers"</h1><p>"Money changes hands when you meet."</p></hgroup>
    <HandoverList
      title="Needs your answer"
      entries={@to_do}
      now={@mine.now}
      all_spots={@all_spots}
    />
    <HandoverList title="Upcoming" entries={@upcoming} now={@mine.now} all_spots={@all_spots}/>
    <HandoverList title="Waiting" entries={@waiting} now={@mine.now} all_spots={@all_spots}/>
    if @ended.size == @mine.entries.size {
      <Empty icon={icons.handshake} title="Nothing coming up">
        <a href="/">"See what's on your way"</a>
      </Empty>
    }
    <HandoverList
      title="Ended"
      entries={@ended[..@ended_count]}
      now={@mine.now}
      all_spots={@all_spots}
    />
    if @ended_count < @ended.size {
      <button on.click={@shows_all = true}>"Show older ones"</button>
    }
  </div>
}

pub view HandoverList(title: Str, entries: [Entry], now: WallTime, all_spots: [Spot]) {
  if not entries.is_empty() {
    <section class="stack" aria-label={title}>
      <h2>{title}</h2>
      for entry in entries key entry.plan.id {
        spot = all_spots.first_where(it => it.id == entry.plan.meeting.spot_id) else continue
        <HandoverCard entry={entry} spot={spot} now={now}/>
      }
    </section>
  }
}
