// What an organizer says about a meeting spot. A form shows the message that follows each `where`.

pub table SpotKind | label: Str {
  school           | "School or nursery"
  library          | "Library"
  park             | "Park or playground"
  transit          | "Station or bus stop"
  shop             | "Shop or market"
  cafe             | "Café"
  sport            | "Pool, gym or field"
  other            | "Somewhere else"
}

pub type SpotName = Text
  where not it.is_blank() and it.char_count() <= 40, "Enter a name of up to 40 characters."

pub type Directions = Text where it.char_count() <= 120, "Keep this to 120 characters."

pub data SpotDetails { name: SpotName, kind: SpotKind = :other, directions: Directions = "" }
