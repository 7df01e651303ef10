// The Cherokee syllabary.

// Returns the usual form of a syllabary letter, or none for any other character. Unicode also has a
// lower case for Cherokee, which some keyboards type.
pub fn letter(character: Char) -> Char? {
  code = u32(character)
  match code {
    0x13A0..=0x13F5 => character
    0x13F8..=0x13FD => Char.of(code - 8)
    0xAB70..=0xABBF => Char.of(code - 0xAB70 + 0x13A0)
    else => none
  }
}

// Two sentences are the same text if this gives the same for both. It drops all but the letters, so
// that a stray space or another final mark can't bring a rejected sentence back.
pub fn letters_of(text: Str) -> Text {
  claim utf8_chars(result) == letters_in(utf8_chars(text))

  var letters = ""
  for character in text.chars {
    invariant utf8_chars(letters) + letters_in(utf8_chars(_rest)) == letters_in(utf8_chars(text))

    if letter(character) is some(usual) { letters.push_char(usual) }
  }

  letters
}

// The code points that are in Unicode's two Cherokee blocks, each in upper case.
pub spec fn letters_in(codes: [Int]) -> List<Int> {
  codes.flat_map(code => {
    if 0x13A0 <= code <= 0x13F5 { return [code] }
    if 0x13F8 <= code <= 0x13FD { return [code - 0x13F8 + 0x13F0] }
    if 0xAB70 <= code <= 0xABBF { [code - 0xAB70 + 0x13A0] } else { [] }
  })
}

// Returns the first character that doesn't belong in a line of syllabary. Latin letters and digits
// don't, since D, W and 4 look just like Ꭰ, Ꮃ and Ꮞ, and would pass for another text.
pub fn first_stray(text: Str) -> Char? {
  for character in text.chars {
    if is_stray(character) { return character }
  }

  none
}

pub fn is_stray(character: Char) -> Bool { letter(character) is none and not is_mark(character) }

fn is_mark(character: Char) -> Bool {
  match character {
    ' ' | '\u{A0}' | '.' | ',' | '?' | '!' | ':' | ';' | '\'' | '"' | '-' | '(' | ')' => true
    '\u{300}'..='\u{36F}' => true  // marks for tone and length
    '–' | '—' | '‘' | '’' | '“' | '”' | '…' => true
    else => false
  }
}
