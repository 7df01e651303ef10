import ./examples { cat, dog, i_see, seeing, some_pairs, ticking, who_sees, you_see }

fn found(wording: Wording) -> List<Text> {
  problems_of(wording).map(problem => "{problem.field}: {problem.message}")
}

fn with_english(wording: Wording, english: Str) -> Wording {
  Wording { ..wording, frame: Spelling { ..wording.frame, english } }
}

expect found(seeing()).is_empty() and found(who_sees()).is_empty()
expect found(Wording { ..seeing(), topic: " " }) == ["topic: Fill this in."]
expect found(Wording { ..seeing(), topic: "Ꭰ".repeat(40) }).is_empty()

expect found(Wording { ..seeing(), topic: "a".repeat(41) })
  == ["topic: Keep this to 40 characters."]

test "each line has each of the pattern's blanks once, and no other" {
  expect found(with_english(seeing(), each("I see.", "[1] sees [1].")))
    == ["frame.english: Put [1] in this line once, where its words go."]
  expect found(with_english(who_sees(), each("[1].", "[1] [2] [2].")))
    == ["frame.english: Put [2] in this line once, where its words go."]
  expect found(with_english(seeing(), "[1] sees [2]."))
    == ["frame.english: Add words for blank 2, or take [2] out of this line."]
  expect found(with_english(who_sees(), each("[1] [2] [3].", "[[1]] [2].")))
    == ["frame.english: Square brackets are only for the sentence's blanks, [1] and [2]."]
}

test "a list has 1 to 12 words, with none twice" {
  many = List.filled_by(13, n => Spelling { ..dog, english: "dog {n}" })
  expect found(seeing([])) == ["first_words: Give at least one word for blank 1."]
  expect found(who_sees(many[..12], many[..12])).is_empty()
  expect found(who_sees([dog], many)) == ["second_words: Keep each list to 12 words."]
  expect found(seeing([dog, cat, dog]))
    == ["first_words[2].spelling.syllabary: That word is already in this list."]
}

test "a word is spelled all three ways, and its syllabary is really syllabary" {
  expect found(seeing([Spelling { ..dog, phonetics: "" }]))
    == ["first_words[0].spelling.phonetics: Fill this in."]
  expect found(seeing([Spelling { ..dog, syllabary: "?" }]))
    == ["first_words[0].spelling.syllabary: Write this word in syllabary."]
  expect found(seeing([Spelling { ..dog, syllabary: "YᏟ" }]))[0].contains("“Y” isn't syllabary")
  expect found(seeing([Spelling { ..dog, english: "[2]" }]))[0].contains("Square brackets")
}

test "every word needs a pair, and each that has none is named" {
  expect found(some_pairs()).is_empty()
  expect found(ticking(who_sees(), [(0, 0), (1, 1), (7, 0)]))
    == ["pairs: Every word needs a pair. Tick one for “horse”."]
  expect found(ticking(who_sees(), [(0, 0), (2, 0)]))
    == ["pairs: Every word needs a pair. Tick one for “cat”, “You see”."]
  expect found(ticking(seeing(), [])).is_empty()
}

test "a word that shares its English is named in Cherokee too" {
  verbs = [i_see, Spelling { ..you_see, english: "I see" }]
  expect found(ticking(who_sees([dog], verbs), [(0, 0)]))
    == ["pairs: Every word needs a pair. Tick one for “I see (ᎯᎪᏩᏘᎭ higowatiha)”."]
}

// verbatim.stet proves how a line of this shape is filled in.
test "a line is accepted just if it's plain text around each of its blanks" {
  pieces: List<Text> = ["[1]", "[2]", "[", "]", "1", "2", "a"]
  var lines: List<Text> = [""]
  for _ in 0..5 {
    lines = lines.flat_map(line => pieces.map(piece => "{line}{piece}"))
    for line in lines {
      parts = line.split('[').list()
      marks = parts[1..].map(part => Text(part.first_bytes(2))).sorted()
      has_no_strays = line.bytes.count(byte => byte == ']') == marks.size
      expect found(with_english(seeing([dog]), line)).is_empty()
        == (has_no_strays and marks == ["1]"])
      expect found(with_english(who_sees([dog], [cat]), line)).is_empty()
        == (has_no_strays and marks == ["1]", "2]"])
    }
  }
}

test "no line of a word can have a square bracket" {
  text = each("Ꭰ[", "Ꭰ]", "Ꭰ[2]")
  word = each(
    Spelling { ..dog, syllabary: text },
    Spelling { ..dog, phonetics: text },
    Spelling { ..dog, english: text },
  )
  for wording in [who_sees([word]), who_sees([cat], [word])] {
    expect found(wording) is [problem] and problem.contains("Square brackets")
  }
}
