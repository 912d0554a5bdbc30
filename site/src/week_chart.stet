// A week, drawn as a line for each day with a stop for each visit.
import ../../share/schedule { Visit, weekday_name }
import ../../src/spots { Spot }
import ./habit_forms { VisitEditor }
import ./parts { Isolated }
import ./spot_mark { SpotMark, find_spot }
import ./wording { hour_text, time_span }

// The minutes of the day that the lines span.
data Scale { first: Int, last: Int }

const minutes_per_tick = 180

// This is from six in the morning to nine at night, unless a visit needs more.
fn Scale.new(visits: [Visit]) -> Scale {
  var first = 6 * 60, last = 21 * 60
  for visit in visits {
    first = min(first, visit.from / minutes_per_tick * minutes_per_tick)
    last = max(last, visit.to.ceil_div(minutes_per_tick) * minutes_per_tick)
  }

  Scale { first, last }
}

fn Scale.percent(self, minutes: Int) -> F64 { F64(minutes) * 100.0 / F64(@last - @first) }

pub view WeekChart(visits: [Visit], all_spots: [Spot]) {
  live scale = Scale(visits)

  <div class="card week">
    <div class="ticks" aria-hidden="true">
      for minute in @scale.first..@scale.last by minutes_per_tick {
        <div><span>{hour_text(minute)}</span></div>
      }
    </div>
    for weekday in 1..=7 {
      that_day = visits.filter(visit => visit.weekday == weekday)
      <div class="day" role="group" aria-label={weekday_name(weekday)}>
        <strong>{weekday_name(weekday).first_bytes(3)}</strong>
        <DayLine visits={that_day} all_spots={all_spots} scale={@scale}/>
        <div class="visits">
          for visit in that_day key (visit.spot_id, visit.from, visit.to) {
            spot = find_spot(all_spots, visit.spot_id) else continue
            <VisitButton visit={visit} spot={spot} all_spots={all_spots}/>
          }
        </div>
      </div>
    }
  </div>
}

view DayLine(visits: [Visit], all_spots: [Spot], scale: Scale) {
  <div class="line">
    for visit in visits key visit.from {
      spot = find_spot(all_spots, visit.spot_id) else continue
      <span
        class="stop tone-{spot.hue}"
        style.left="{scale.percent(visit.from - scale.first)}%"
        style.width="{scale.percent(visit.to - visit.from)}%"
      ></span>
    }
  </div>
}

view VisitButton(visit: Visit, spot: Spot, all_spots: [Spot]) {
  var is_editing = false

  <button
    class="plain visit tone-{spot.hue}"
    title="Change or remove"
    on.click={@is_editing = true}
  >
    <SpotMark spot={spot}/>
    <span>
      <b><Isolated text={spot.details.name}/></b>
      " {time_span(visit.from, visit.to)}"
      if not spot.is_open { " (closed)" }
    </span>
  </button>
  if @is_editing {
    <VisitEditor visit={visit} all_spots={all_spots} on.close={@is_editing = false}/>
  }
}
