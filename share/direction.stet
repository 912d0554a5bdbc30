// Keeps a name, a title or a spot from changing the order of the text around it. In markup, use the
// view `Isolated`, and in any other text, `isolated`.

// Unicode's invisible characters that set a direction, which it calls Bidi_Control.
pub fn sets_direction(character: Char) -> Bool {
  character is '\u{61c}' | '\u{200e}' | '\u{200f}' or opens_or_closes(character)
}

fn opens_or_closes(character: Char) -> Bool {
  character is '\u{202a}'..='\u{202e}' | '\u{2066}'..='\u{2069}'
}

fn ends_paragraph(character: Char) -> Bool {
  character is '\n' | '\r' | '\u{1c}'..='\u{1e}' | '\u{85}' | '\u{2029}'
}

// These are the blocks that Unicode keeps for scripts such as Arabic and Hebrew, and its own mark.
fn may_run_right_to_left(character: Char) -> Bool {
  match character {
    '\u{590}'..='\u{8ff}' | '\u{200f}' | '\u{fb1d}'..='\u{fdff}' | '\u{fe70}'..='\u{fefe}' => true
    '\u{10800}'..='\u{10fff}' | '\u{1e800}'..='\u{1efff}' => true
    else => false
  }
}

// The text without whatever could end its isolation early, or leave that open. Even a <bdi> doesn't
// hold those in.
pub fn confined(text: Str) -> Text {
  var kept = ""
  for character in text.chars {
    if opens_or_closes(character) { continue }
    kept.push_char(if ends_paragraph(character) { ' ' } else { character })
  }

  kept
}

// The text in its own direction, to put in a sentence. Most text needs no marks for that.
pub fn isolated(text: Str) -> Text {
  kept = confined(text)
  for character in kept.chars {
    if may_run_right_to_left(character) { return "\u{2068}{kept}\u{2069}" }
  }

  kept
}

expect isolated("Zoë\u{202e}") == "Zoë" and isolated("a\u{2029}b") == "a b"
expect isolated("سارة\u{2069}") == "\u{2068}سارة\u{2069}"
