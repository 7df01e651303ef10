// What can be wrong with a pattern's wording. The server refuses one that has any of these.
import ./invisible { invisible_problem }
import ./syllabary
import ./sentences { pairs_every_word, picks_of }
import ./wording { Blank, Script, Spelling, Word, Wording, max_words }

const max_topic_length = 40
const max_frame_length = 160
const max_word_length = 60

// `field` is the part's path in the Wording, such as "first_words[2].spelling.english".
pub data Problem { field: Text, message: Text }

pub fn problems_of(wording: Wording) -> List<Problem> {
  claim if result.is_empty() { 1 <= wording.first_words.size and pairs_every_word(wording) }

  var problems = List<Problem>()
  note(edit problems, "topic", topic_problem(wording.topic))

  for script in Script.all {
    line = wording.frame.in_script(script)
    has_second = not wording.second_words.is_empty()
    note(edit problems, "frame.{script.name}", frame_problem(line, script, has_second))
  }

  if wording.first_words.is_empty() {
    note(edit problems, "first_words", "Give at least one word for blank 1.")
  }

  for blank in Blank.all {
    note_words(edit problems, "{blank.name}_words", wording.words(blank))
  }

  if wording.has_short_lists() { note(edit problems, "pairs", pairs_problem(wording)) }

  problems
}

pub fn topic_problem(topic: Str) -> Text? { field_problem(topic, max_topic_length) }

// Names each word that has no pair.
pub fn pairs_problem(wording: Wording) -> Text? {
  claim (result is none) == pairs_every_word(wording)

  names = unpaired_names(wording, :first) + unpaired_names(wording, :second)
  if names.is_empty() { none } else { "Every word needs a pair. Tick one for {names.join(", ")}." }
}

fn unpaired_names(wording: Wording, blank: Blank) -> List<Text> {
  picks = picks_of(wording)
  var names = List<Text>()
  for position, word in wording.words(blank) {
    if picks.any(pick => pick.position(blank) == position) { continue }
    names.push("“{wording.name_of(blank, word)}”")
  }

  names
}

fn note(edit problems: List<Problem>, field: Text, message: Text?) {
  if message is some(text) { problems.push(Problem { field, message: text }) }
}

fn note_words(edit problems: List<Problem>, field: Text, words: [Word]) {
  if words.size > max_words {
    return note(edit problems, field, "Keep each list to {max_words} words.")
  }

  for i, word in words {
    for script in Script.all {
      problem = word_problem(word.spelling.in_script(script), script)
      note(edit problems, "{field}[{i}].spelling.{script.name}", problem)
    }

    if words[..i].any(earlier => earlier.spelling == word.spelling or earlier.id == word.id) {
      note(edit problems, "{field}[{i}].spelling.syllabary", "That word is already in this list.")
    }
  }
}

fn frame_problem(line: Str, script: Script, has_second: Bool) -> Text? {
  if field_problem(line, max_frame_length, script is :syllabary) is some(problem) { return problem }
  if times_in(line, :first) != 1 { return "Put [1] in this line once, where its words go." }
  if has_second and times_in(line, :second) != 1 {
    return "Put [2] in this line once, where its words go."
  }

  if not has_second and times_in(line, :second) > 0 {
    return "Add words for blank 2, or take [2] out of this line."
  }

  character_problem(
    line.replace(Blank.first.placeholder, " ").replace(Blank.second.placeholder, " "),
    script,
  )
}

fn times_in(line: Str, blank: Blank) -> Int { line.split_text(blank.placeholder).list().size - 1 }

fn word_problem(text: Str, script: Script) -> Text? {
  if field_problem(text, max_word_length, script is :syllabary) is some(problem) { return problem }
  if character_problem(text, script) is some(problem) { return problem }
  if script is :syllabary and syllabary.letters_of(text).is_empty() {
    return "Write this word in syllabary."
  }

  none
}

// What's asked of every field.
fn field_problem(text: Str, max_length: Int, is_syllabary: Bool = false) -> Text? {
  if text.is_blank() { return "Fill this in." }
  if invisible_problem(text, is_syllabary) is some(problem) { return problem }
  if text.char_count() > max_length { return "Keep this to {max_length} characters." }
  none
}

fn character_problem(text: Str, script: Script) -> Text? {
  if text.has('[') or text.has(']') {
    return "Square brackets are only for the sentence's blanks, [1] and [2]."
  }

  if script is :syllabary and syllabary.first_stray(text) is some(stray) {
    return "“{stray}” isn't syllabary, even if it looks like it. Use the chart to type this."
  }

  none
}
