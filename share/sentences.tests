import ./examples { cat, dog, seeing, who_sees }

test "one blank makes a sentence for each word" {
  expect sentences_of(seeing()).map(sentence => sentence.spelling) == [
    Spelling { syllabary: "ᎩᏟ ᏥᎪᏩᏘᎭ.", phonetics: "gitli tsigowatiha.", english: "I see a dog." },
    Spelling { syllabary: "ᏪᏌ ᏥᎪᏩᏘᎭ.", phonetics: "wesa tsigowatiha.", english: "I see a cat." },
  ]
}

test "two blanks make every pair, in each line's own order" {
  made = sentences_of(who_sees([dog, cat]))
  expect made.map(sentence => sentence.spelling.syllabary)
    == ["ᎩᏟ ᏥᎪᏩᏘᎭ.", "ᎩᏟ ᎯᎪᏩᏘᎭ.", "ᏪᏌ ᏥᎪᏩᏘᎭ.", "ᏪᏌ ᎯᎪᏩᏘᎭ."]
  expect made.map(sentence => sentence.spelling.english)
    == ["I see the dog.", "You see the dog.", "I see the cat.", "You see the cat."]
  expect made.all(sentence => sentence.topic == "Seeing")
}

test "a blank can be part of a word, and nothing is respelled" {
  frame = Spelling { syllabary: "[1]Ꮝ?", phonetics: "[1]-s?", english: "[1]?" }
  expect sentences_of(Wording { ..seeing([dog]), frame })[0].spelling
    == Spelling { syllabary: "ᎩᏟᏍ?", phonetics: "gitli-s?", english: "dog?" }
}
