// The syllabary chart, as it's taught: a row for each consonant, and a column for each vowel.

pub data Key { letter: Text, sound: Text }

// Read in order, these are the sounds of Unicode's letters from Ꭰ on. Commas join those that share
// a cell, and a dash is an empty one.
const sounds: List<Text> = [
  "a e i o u v",
  "ga,ka ge gi go gu gv",
  "ha he hi ho hu hv",
  "la le li lo lu lv",
  "ma me mi mo mu -",
  "na,hna,nah ne ni no nu nv",
  "qua que qui quo quu quv",
  "sa,s se si so su sv",
  "da,ta de,te di,ti do du dv",
  "dla,tla tle tli tlo tlu tlv",
  "tsa tse tsi tso tsu tsv",
  "wa we wi wo wu wv",
  "ya ye yi yo yu yv",
]

// Six to a row.
pub const cells: List<List<Key>> = build_cells()

fn build_cells() -> List<List<Key>> {
  var built = List<List<Key>>(), code = u32('Ꭰ')
  for cell in sounds.join(" ").words() {
    var keys = List<Key>()
    for sound in cell.split(',') {
      if sound == "-" { continue }
      keys.push(Key { letter: "{Char.of(code) else never}", sound })
      code += 1
    }

    built.push(keys)
  }

  built
}

// A field's text on either side of the caret.
pub data Around { before: Text, after: Text }

// Leaves out what's selected, as typing would. With none of the field selected, or all of it, the
// caret is at the end.
pub fn around(text: Str, selection: (Int, Int)?) -> Around {
  (start, end) = selection else (text.size, text.size)
  before = text.first_bytes(start.clamp(0, text.size))
  after = text[text.first_bytes(end.clamp(0, text.size)).size..]
  Around { before: if before.is_empty() and after.is_empty() { text } else { before }, after }
}

pub fn without_last_character(text: Str) -> Text { text.first_bytes(max(0, text.size - 1)) }
