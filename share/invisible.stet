// Characters that come in with pasted text, and that nobody can see in a field.
import unicode
import ./syllabary

const max_quoted = 20

// What to call one that no field may have. Those that hold an emoji together aren't among them.
fn name_of(character: Char) -> Text? {
  match character {
    '\u{200B}' | '\u{2060}' | '\u{FEFF}' => "a zero-width space"
    '\n'..='\r' | '\u{85}' | '\u{2028}' | '\u{2029}' => "a line break"
    '\u{61C}' | '\u{200E}' | '\u{200F}' | '\u{202A}'..='\u{202E}' | '\u{2066}'..='\u{2069}' =>
      "a direction override"
    else => none
  }
}

// Syllabary refuses all that isn't a letter or a mark, so there this covers any invisible stray.
pub fn invisible_problem(text: Str, is_syllabary: Bool) -> Text? {
  for (at, character) in unicode.char_indices(text) {
    name = name_of(character)
    if name is none and not (is_syllabary and is_unseen_stray(character)) { continue }
    kind = name.map(it => ": {it}") else ""
    return "There's an invisible character {place_after(text.first_bytes(at))}{kind}. Take it out."
  }

  none
}

fn is_unseen_stray(character: Char) -> Bool {
  syllabary.is_stray(character)
    and (character.is_space()
      or unicode.is_default_ignorable(character)
      or unicode.category(character) is :control)
}

fn place_after(before: Str) -> Text {
  seen = unicode.trim(before)
  if seen.is_empty() { return "at the start" }
  skipped = unicode.first_graphemes(seen, max(0, unicode.grapheme_count(seen) - max_quoted))
  "after “{if skipped.is_empty() { "" } else { "…" }}{seen[skipped.size..]}”"
}
