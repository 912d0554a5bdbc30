// The board's items, as stops along a path through the coming days.
import time { Date }
import ../../share/schedule { WallTime }
import ../../src/board { Entry }
import ../../src/spots { Spot }
import ./item_card { ItemCard }
import ./parts { Isolated }
import ./spot_mark { SpotMark, find_spot }
import ./wording { calendar_date, day_name, overlap_span }

// `date` is none for the items that have no overlap.
data Day { date: Date?, entries: List<Entry> }

// `asked_for` has the ids of the items for which the viewer is waiting for an answer.
pub view BoardDays(entries: [Entry], asked_for: [Text], now: WallTime, all_spots: [Spot]) {
  <div>
    for day in by_day(entries) key day.date?.day_number() else 0 {
      <div class="day" class.unmatched={day.date is none}>
        <hgroup>
          if day.date is some(date) {
            <h2>{day_name(date, now.date)}</h2>
            <p>{calendar_date(date)}</p>
          } else {
            <h2>"Off your path"</h2>
            <p>"No overlap in the next two weeks"</p>
          }
        </hgroup>
        <ul class="cards">
          for entry in day.entries key entry.item.id {
            <EntryCard
              entry={entry}
              is_asked_for={asked_for.has(entry.item.id)}
              now={now}
              all_spots={all_spots}
            />
          }
        </ul>
      </div>
    }
  </div>
}

// The entries are already in order.
fn by_day(entries: [Entry]) -> List<Day> {
  var days = List<Day>()
  for entry in entries {
    date = entry.next?.date
    if days.is_empty() or days[days.size - 1].date != date { days.push(Day { date, entries: [] }) }
    days[days.size - 1].entries.push(entry)
  }

  days
}

view EntryCard(entry: Entry, is_asked_for: Bool, now: WallTime, all_spots: [Spot]) {
  <ItemCard item={entry.item}>
    if is_asked_for { <span class="badge warning">"You've proposed"</span> }
    <small class="muted">"from " <Isolated text={entry.item.seller}/></small>
    if entry.next is some(next) and find_spot(all_spots, next.spot_id) is some(spot) {
      <div class="next">
        <SpotMark spot={spot}/>
        <p><b>{overlap_span(next, now)}</b> " at " <Isolated text={spot.details.name}/></p>
      </div>
    }
  </ItemCard>
}
