// Putting a name on a line with a time or a date. One that's written from right to left would take
// the digits after it along, and 06:00–14:00 would be drawn as 14:00–06:00.

// For plain text, such as a refusal. Markup has `Name`, in site/src/name.stet.
pub fn isolated(name: Str) -> Text {
  if name.is_ascii() { name } else { "\u{2068}{contained(name)}\u{2069}" }
}

// The name without whatever could reach out of an isolate. That's a mark that begins or ends a
// stretch of text in one direction, or the end of a paragraph.
pub fn contained(name: Str) -> Text {
  var kept = ""
  for character in name.chars {
    match character {
      '\u{202A}'..='\u{202E}' | '\u{2066}'..='\u{2069}' => {}
      '\n' | '\r' | '\u{1C}'..='\u{1E}' | '\u{85}' | '\u{2029}' => kept.push(' ')
      else => kept.push_char(character)
    }
  }

  kept
}
