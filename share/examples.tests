// Patterns for the tests. No speaker has checked this Cherokee, and none of it is in the app.
import ./wording { Spelling, Word, Wording }

pub const dog = Spelling { syllabary: "ᎩᏟ", phonetics: "gitli", english: "dog" }
pub const cat = Spelling { syllabary: "ᏪᏌ", phonetics: "wesa", english: "cat" }
pub const horse = Spelling { syllabary: "ᏐᏈᎵ", phonetics: "soquili", english: "horse" }
pub const bear = Spelling { syllabary: "ᏲᎾ", phonetics: "yona", english: "bear" }
pub const i_see = Spelling { syllabary: "ᏥᎪᏩᏘᎭ", phonetics: "tsigowatiha", english: "I see" }
pub const you_see = Spelling { syllabary: "ᎯᎪᏩᏘᎭ", phonetics: "higowatiha", english: "You see" }

pub fn words(spellings: [Spelling]) -> List<Word> {
  List.filled_by(spellings.size, id => Word { id, spelling: spellings[id] })
}

// Has one blank.
pub fn seeing(animals: [Spelling] = [dog, cat]) -> Wording {
  Wording {
    topic: "Animals",
    frame: Spelling {
      syllabary: "[1] ᏥᎪᏩᏘᎭ.",
      phonetics: "[1] tsigowatiha.",
      english: "I see a [1].",
    },
    first_words: words(animals),
    second_words: [],
  }
}

// Has two blanks, and makes some of the same sentences as `seeing`.
pub fn who_sees(
  animals: [Spelling] = [dog, cat, horse],
  verbs: [Spelling] = [i_see, you_see],
) -> Wording {
  Wording {
    topic: "Seeing",
    frame: Spelling { syllabary: "[1] [2].", phonetics: "[1] [2].", english: "[2] the [1]." },
    first_words: words(animals),
    second_words: words(verbs),
  }
}
