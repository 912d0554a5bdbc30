// Handovers under a heading. Nothing is drawn if there are none.
import ../../share/schedule { WallTime }
import ../../src/agenda { Entry }
import ../../src/spots { Spot }
import ./handover_card { HandoverCard }

pub view HandoverList(
  title: Str,
  entries: [Entry],
  now: WallTime,
  all_spots: [Spot],
  on.suggest: Text,
) {
  <CardList title={title} entries={entries}>
    view card(entry) {
      <HandoverCard
        entry={entry}
        now={now}
        all_spots={all_spots}
        on.suggest={on.suggest(entry.plan.id)}
      />
    }
  </CardList>
}

// The same, with cards of the caller's own choice.
pub view CardList(title: Str, entries: [Entry], card: view(Entry)) {
  if not entries.is_empty() {
    <section class="stack" aria-label={title}>
      <h2>{title}</h2>
      for entry in entries key entry.plan.id { card(entry) }
    </section>
  }
}
