// Patterns for the tests. No speaker has checked this Cherokee, and none of it is in the app.
import ./wording { Pair, Spelling, Word, Wording }

pub const dog = Spelling { syllabary: "ᎩᏟ", phonetics: "gitli", english: "dog" }
pub const cat = Spelling { syllabary: "ᏪᏌ", phonetics: "wesa", english: "cat" }
pub const horse = Spelling { syllabary: "ᏐᏈᎵ", phonetics: "soquili", english: "horse" }
pub const bear = Spelling { syllabary: "ᏲᎾ", phonetics: "yona", english: "bear" }
pub const i_see = Spelling { syllabary: "ᏥᎪᏩᏘᎭ", phonetics: "tsigowatiha", english: "I see" }
pub const you_see = Spelling { syllabary: "ᎯᎪᏩᏘᎭ", phonetics: "higowatiha", english: "You see" }
pub const i_want = Spelling { syllabary: "ᎠᏆᏚᎵ", phonetics: "aquaduli", english: "I want" }

// These two have the same Cherokee.
pub const he_sees = Spelling { syllabary: "ᎠᎪᏩᏘᎭ", phonetics: "agowatiha", english: "He sees" }
pub const she_sees = Spelling { ..he_sees, english: "She sees" }

pub fn words(spellings: [Spelling]) -> List<Word> {
  List.filled_by(spellings.size, id => Word { id, spelling: spellings[id] })
}

// Has one blank.
pub fn seeing(animals: [Spelling] = [dog, cat]) -> Wording {
  Wording {
    topic: "Animals",
    frame: Spelling {
      syllabary: "[1] ᏥᎪᏩᏘᎭ.",
      phonetics: "[1] tsigowatiha.",
      english: "I see a [1].",
    },
    first_words: words(animals),
    second_words: [],
  }
}

// Has two blanks, and makes some of the same sentences as `seeing`.
pub fn who_sees(
  animals: [Spelling] = [dog, cat, horse],
  verbs: [Spelling] = [i_see, you_see],
) -> Wording {
  Wording {
    topic: "Seeing",
    frame: Spelling { syllabary: "[1] [2].", phonetics: "[1] [2].", english: "[2] the [1]." },
    first_words: words(animals),
    second_words: words(verbs),
  }
}

pub fn in_topic(topic: Str, wording: Wording) -> Wording { Wording { ..wording, topic } }

// Ticks just these pairs. A word's id is its position, in the patterns above.
pub fn ticking(wording: Wording, ids: [(Int, Int)]) -> Wording {
  Wording { ..wording, pairs: ids.map(((first, second)) => Pair { first, second }) }
}

// The dog goes with all three verbs. The cat and the bear go with "I see", and any in `more`.
pub fn some_pairs(more: [(Int, Int)] = []) -> Wording {
  ticking(
    who_sees([dog, cat, bear], [i_see, you_see, i_want]),
    (more + [(0, 0), (0, 1), (0, 2), (1, 0), (2, 0)]).sorted(),
  )
}

// Has as many words as are allowed: "thing 1" to "thing 12", and "Verb 1" to "Verb 12".
pub fn twelve_by_twelve() -> Wording { who_sees(twelve(dog, "thing"), twelve(i_see, "Verb")) }

fn twelve(stem: Spelling, english: Str) -> List<Spelling> {
  List.filled_by(12, n => Spelling {
    syllabary: "{stem.syllabary}{"ᎠᎡᎢᎣᎤᎥᎦᎧᎨᎩᎪᎫ"[3 * n..3 * n + 3]}",
    phonetics: "{stem.phonetics}{n + 1}",
    english: "{english} {n + 1}",
  })
}
