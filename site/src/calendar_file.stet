// Writes an event as an iCalendar file (RFC 5545), which calendar apps can import.

// A calendar replaces an event with one that has the same `id` and a higher `version`.
pub data CalendarEvent {
  id: Text,
  version: Int,
  title: Text,
  place: Text,
  starts_at: Moment,
  ends_at: Moment,
}

const max_line_bytes = 75

pub fn CalendarEvent.file_text(self, now: Moment) -> Text {
  lines: List<Text> = [
    "BEGIN:VCALENDAR",
    "VERSION:2.0",
    "PRODID:-//Already Passing By//EN",
    "BEGIN:VEVENT",
    "UID:{@id}",
    "SEQUENCE:{@version}",
    "DTSTAMP:{timestamp(now)}",
    "DTSTART:{timestamp(@starts_at)}",
    "DTEND:{timestamp(@ends_at)}",
    "SUMMARY:{escaped(@title)}",
    "LOCATION:{escaped(@place)}",
    "END:VEVENT",
    "END:VCALENDAR",
  ]

  lines.map(line => "{folded(line)}\r\n").join("")
}

// Gives 20270302T083000Z for 2027-03-02T08:30:00.000Z.
fn timestamp(moment: Moment) -> Text {
  full = "{moment}"
  "{full.cut('.').0.replace("-", "").replace(":", "")}Z"
}

// Without this, a seller could put lines of their own in a buyer's calendar.
fn escaped(text: Str) -> Text {
  text
    .replace(`\`, `\\`)
    .replace(";", `\;`)
    .replace(",", `\,`)
    .replace("\r", "")
    .replace("\n", `\n`)
}

expect escaped("a,b;c\\\r\nEND:VEVENT") == `a\,b\;c\\\nEND:VEVENT`

// A line that's too long goes on in the next, after a space.
fn folded(line: Str) -> Text {
  var output = "", width = 0
  for character in line.chars {
    piece = "{character}"
    if width + piece.size > max_line_bytes {
      output.add("\r\n ")
      width = 1
    }

    output.add(piece)
    width += piece.size
  }

  output
}

expect folded("é".repeat(38)) == "{"é".repeat(37)}\r\n é"
