import unicode
import ./examples { cat, dog, i_see, seeing, some_pairs, ticking, who_sees, you_see }

fn found(wording: Wording) -> List<Text> {
  problems_of(wording).map(problem => "{problem.field}: {problem.message}")
}

fn with_english(wording: Wording, english: Str) -> Wording {
  Wording { ..wording, frame: Spelling { ..wording.frame, english } }
}

expect found(seeing()).is_empty() and found(who_sees()).is_empty()
expect found(Wording { ..seeing(), topic: " " }) == ["topic: Fill this in."]
expect found(Wording { ..seeing(), topic: "Ꭰ".repeat(40) }).is_empty()

expect found(Wording { ..seeing(), topic: "a".repeat(41) })
  == ["topic: Keep this to 40 characters."]

test "each line has each of the pattern's blanks once, and no other" {
  expect found(with_english(seeing(), each("I see.", "[1] sees [1].")))
    == ["frame.english: Put [1] in this line once, where its words go."]
  expect found(with_english(who_sees(), each("[1].", "[1] [2] [2].")))
    == ["frame.english: Put [2] in this line once, where its words go."]
  expect found(with_english(seeing(), "[1] sees [2]."))
    == ["frame.english: Add words for blank 2, or take [2] out of this line."]
  expect found(with_english(who_sees(), each("[1] [2] [3].", "[[1]] [2].")))
    == ["frame.english: Square brackets are only for the sentence's blanks, [1] and [2]."]
}

test "a list has 1 to 12 words, with none twice" {
  many = List.filled_by(13, n => Spelling { ..dog, english: "dog {n}" })
  expect found(seeing([])) == ["first_words: Give at least one word for blank 1."]
  expect found(who_sees(many[..12], many[..12])).is_empty()
  expect found(who_sees([dog], many)) == ["second_words: Keep each list to 12 words."]
  expect found(seeing([dog, cat, dog]))
    == ["first_words[2].spelling.syllabary: That word is already in this list."]
}

test "a word is spelled all three ways, and its syllabary is really syllabary" {
  expect found(seeing([Spelling { ..dog, phonetics: "" }]))
    == ["first_words[0].spelling.phonetics: Fill this in."]
  expect found(seeing([Spelling { ..dog, syllabary: "?" }]))
    == ["first_words[0].spelling.syllabary: Write this word in syllabary."]
  expect found(seeing([Spelling { ..dog, syllabary: "YᏟ" }]))[0].contains("“Y” isn't syllabary")
  expect found(seeing([Spelling { ..dog, english: "[2]" }]))[0].contains("Square brackets")
}

test "every word needs a pair, and each that has none is named" {
  expect found(some_pairs()).is_empty()
  expect found(ticking(who_sees(), [(0, 0), (1, 1), (7, 0)]))
    == ["pairs: Every word needs a pair. Tick one for “horse”."]
  expect found(ticking(who_sees(), [(0, 0), (2, 0)]))
    == ["pairs: Every word needs a pair. Tick one for “cat”, “You see”."]
  expect found(ticking(seeing(), [])).is_empty()
}

test "a word that shares its English is named in Cherokee too" {
  verbs = [i_see, Spelling { ..you_see, english: "I see" }]
  expect found(ticking(who_sees([dog], verbs), [(0, 0)]))
    == ["pairs: Every word needs a pair. Tick one for “I see (ᎯᎪᏩᏘᎭ higowatiha)”."]
}

// verbatim.stet proves how a line of this shape is filled in.
test "a line is accepted just if it's plain text around each of its blanks" {
  pieces: List<Text> = ["[1]", "[2]", "[", "]", "1", "2", "a"]
  var lines: List<Text> = [""]
  for _ in 0..5 {
    lines = lines.flat_map(line => pieces.map(piece => "{line}{piece}"))
    for line in lines {
      parts = line.split('[').list()
      marks = parts[1..].map(part => Text(part.first_bytes(2))).sorted()
      has_no_strays = line.bytes.count(byte => byte == ']') == marks.size
      expect found(with_english(seeing([dog]), line)).is_empty()
        == (has_no_strays and marks == ["1]"])
      expect found(with_english(who_sees([dog], [cat]), line)).is_empty()
        == (has_no_strays and marks == ["1]", "2]"])
    }
  }
}

test "no line of a word can have a square bracket" {
  text = each("Ꭰ[", "Ꭰ]", "Ꭰ[2]")
  word = each(
    Spelling { ..dog, syllabary: text },
    Spelling { ..dog, phonetics: text },
    Spelling { ..dog, english: text },
  )
  for wording in [who_sees([word]), who_sees([cat], [word])] {
    expect found(wording) is [problem] and problem.contains("Square brackets")
  }
}

fn with_line(spelling: Spelling, script: Script, line: Str) -> Spelling {
  match script {
    :syllabary => Spelling { ..spelling, syllabary: line }
    :phonetics => Spelling { ..spelling, phonetics: line }
    :english => Spelling { ..spelling, english: line }
  }
}

// For each field of a pattern, its path and a pattern in which it starts with this text.
fn in_each_field(text: Str) -> List<(Text, Wording)> {
  plain = who_sees([dog], [i_see])
  var tried: List<(Text, Wording)> = [("topic", Wording { ..plain, topic: text })]
  for script in Script.all {
    frame = with_line(plain.frame, script, "{text} [1] [2]")
    word = with_line(cat, script, text)
    tried.push(("frame.{script.name}", Wording { ..plain, frame }))
    tried.push(("first_words[1].spelling.{script.name}", who_sees([dog, word], [i_see])))
    tried.push(("second_words[0].spelling.{script.name}", who_sees([dog], [word])))
  }

  tried
}

test "no field takes a zero-width space, a line break or a direction override, anywhere in it" {
  (name, characters) = each(
    ("a zero-width space", "\u{200B}\u{2060}\u{FEFF}"),
    ("a line break", "\n\u{B}\u{C}\r\u{85}\u{2028}\u{2029}"),
    ("a direction override", "\u{61C}\u{200E}\u{200F}\u{202A}\u{202B}\u{202C}\u{202D}\u{202E}"),
    ("a direction override", "\u{2066}\u{2067}\u{2068}\u{2069}"),
  )
  for hidden in characters.chars {
    for (text, place) in [
      ("{hidden}ᎩᏟ", "at the start"),
      ("Ꭹ{hidden}Ꮯ{hidden}", "after “Ꭹ”"),
      ("Ꭹ Ꮯ {hidden}", "after “Ꭹ Ꮯ”"),
      ("Ꮜ{"Ꭹ".repeat(20)}{hidden}", "after “…{"Ꭹ".repeat(20)}”"),
    ] {
      for (field, wording) in in_each_field(text) {
        expect found(wording)
          == ["{field}: There's an invisible character {place}: {name}. Take it out."]
      }
    }
  }
}

test "no refusal quotes a character that can't be seen" {
  set_time_limit(120s)
  for code in u32(0)..0x11000 {
    character = Char.of(code) else continue
    message = word_problem("Ꭹ{character}Ꮯ", :syllabary) else continue
    is_unseen = character.is_space()
      or unicode.is_default_ignorable(character)
      or unicode.category(character) is :control
    expect message.contains("invisible character after “Ꭹ”") == is_unseen
  }
}

test "an emoji is accepted, even one that's held together by invisible characters" {
  emoji = each(
    "🐕",
    "🐕\u{200D}🦺",
    "❤\u{FE0F}",
    "🏴\u{E0067}\u{E0062}\u{E0077}\u{E006C}\u{E0073}\u{E007F}",
  )
  for (field, wording) in in_each_field("Animals {emoji}") {
    expect found(wording).is_empty() == not field.ends_with("syllabary")
  }
}
