// Proves that the app never spells anything: a sentence is what a person typed in its frame, with
// what they typed for its words in place of the blanks. Nothing calls this code.
import ./sentences { Pick, sentence_for }
import ./wording { Script, Spelling, Word, Wording }

// No line has a character that isn't in that line of its frame or of its words, whatever they hold.
// A blank's placeholder is left out, since its brackets and digits aren't letters.
pub proof fn adds_no_letter(wording: Wording, pick: Pick, script: Script, code: Int) {
  require code != '[', code != ']', code != '1', code != '2'
  require not utf8_chars(line(wording.frame, script)).has(code)
  require not utf8_chars(word_at(wording.first_words, pick.first, script)).has(code)
  require not utf8_chars(word_at(wording.second_words, pick.second, script)).has(code)
  claim if sentence_for(wording, pick) returns sentence {
    not utf8_chars(line(sentence.spelling, script)).has(code)
  }

  spec frame = line(wording.frame, script)
  spec first = word_at(wording.first_words, pick.first, script)
  spec second = word_at(wording.second_words, pick.second, script)
  stays_out(frame, "[1]", first, code)
  stays_out(frame, "[2]", second, code)
  stays_out(frame.bytes.replace("[1]", first), "[2]", second, code)
}

pub proof fn fills_one_blank(wording: Wording, pick: Pick, script: Script, start: Str, end: Str) {
  require 0 <= pick.first < wording.first_words.size, wording.second_words.is_empty()

  spec word = word_at(wording.first_words, pick.first, script)

  require line(wording.frame, script).bytes == start.bytes + "[1]".bytes + end.bytes
  require is_plain(start), is_plain(end)

  claim if sentence_for(wording, pick) returns sentence {
    line(sentence.spelling, script).bytes == start.bytes + word.bytes + end.bytes
  }

  replaces_once(start, "[1]", end, word)
}

pub proof fn fills_two_blanks(
  wording: Wording,
  pick: Pick,
  script: Script,
  start: Str,
  middle: Str,
  end: Str,
) {
  require 0 <= pick.first < wording.first_words.size, 0 <= pick.second < wording.second_words.size

  spec frame = line(wording.frame, script).bytes
  spec first = word_at(wording.first_words, pick.first, script).bytes
  spec second = word_at(wording.second_words, pick.second, script).bytes

  require is_plain(start), is_plain(middle), is_plain(end), is_plain(first)

  claim if frame == start.bytes + "[1]".bytes + middle.bytes + "[2]".bytes + end.bytes
      and sentence_for(wording, pick) returns sentence {
    line(sentence.spelling, script).bytes == start.bytes + first + middle.bytes + second + end.bytes
  }

  claim if frame == start.bytes + "[2]".bytes + middle.bytes + "[1]".bytes + end.bytes
      and sentence_for(wording, pick) returns sentence {
    line(sentence.spelling, script).bytes == start.bytes + second + middle.bytes + first + end.bytes
  }

  replaces_once(start, "[1]", middle.bytes + "[2]".bytes + end.bytes, first)
  replaces_once(start.bytes + first + middle.bytes, "[2]", end, second)
  replaces_once(start.bytes + "[2]".bytes + middle.bytes, "[1]", end, first)
  replaces_once(start, "[2]", middle.bytes + first + end.bytes, second)
}

// The code has its own version of this, so that a slip in one isn't in both.
spec fn line(spelling: Spelling, script: Script) -> Str {
  match script {
    :syllabary => spelling.syllabary
    :phonetics => spelling.phonetics
    :english => spelling.english
  }
}

spec fn word_at(words: [Word], position: Int, script: Script) -> Str {
  if 0 <= position < words.size { line(words[position].spelling, script) } else { "" }
}

spec fn is_plain(text: [u8]) -> Bool { not text.has('[') }

// Any blank that's in this text has another number than `placeholder`.
spec fn lacks(text: [u8], placeholder: [u8]) -> Bool {
  placeholder.size == 3 and every i in 0..text.size {
    text[i] != '[' or (i + 1 < text.size and text[i + 1] != placeholder[1])
  }
}

proof fn replaces_once(start: [u8], placeholder: Str, end: [u8], word: [u8]) {
  require placeholder == "[1]" or placeholder == "[2]",
    lacks(start, placeholder),
    lacks(end, placeholder)
  claim (start + placeholder.bytes + end).replace(placeholder, word) == start + word + end

  prove appears_at(start + placeholder.bytes + end, placeholder, start.size)
  prove every i in 0..start.size {
    not appears_at(start + placeholder.bytes + end, placeholder, i)
  }

  prove (start + placeholder.bytes + end).find_bytes(placeholder) == some(start.size)
  prove end.find_bytes(placeholder) is none
}

proof fn stays_out(text: [u8], placeholder: Str, word: Str, code: Int) {
  require is_utf8(text), not utf8_chars(text).has(code)
  require not utf8_chars(placeholder).has(code), not utf8_chars(word).has(code)
  claim is_utf8(text.replace(placeholder, word))
    and not utf8_chars(text.replace(placeholder, word)).has(code)

  utf8_replaced(text, placeholder, word)
  filter_none(utf8_chars(placeholder), it => it == code)
  filter_none(utf8_chars(word), it => it == code)
  filter_none(utf8_chars(text), it => it == code)
  utf8_chars_replaced(text, placeholder, word, it => it == code)
}
