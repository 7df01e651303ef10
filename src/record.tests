// A plain record of what's been written and decided, and what follows from it by NOTES.md. It calls
// none of the app's code, so that history.tests can compare the two. In these examples two
// sentences have the same Cherokee text just when they have the same phonetics, apart from the
// final mark.
import ../share/sentences { Sentence }
import ../share/standing { Audience, Standing }
import ../share/wording { Pair, Spelling, Word, Wording }

// A pattern that's been deleted has no wording. `note` has an elder's words, and how many edits
// there had been when she wrote them.
pub data Written { author: Text, wording: Wording?, edits: Int = 0, note: (Text, Int)? = none }

// An approval says whether it was of the whole pattern. A sentence that's left in class as the rest
// of its pattern is opened says whether that held its text.
pub type Outcome = approved(Audience, Bool) | left_in_class(Bool) | ended | rejected | taken_back

// What happened to one sentence of one pattern, which is named by its place in `patterns`.
pub data Event { pattern: Int, sentence: Sentence, outcome: Outcome }

// A sentence that a pattern makes or once made, with its words as they were last spelled.
pub data Made { pattern: Int, words: List<Spelling>, sentence: Sentence }

// `former` has what each pattern made before each edit.
pub data Record { patterns: List<Written> = [], history: List<Event> = [], former: List<Made> = [] }

pub fn Record.note(edit self, pattern: Int, sentences: [Sentence], outcome: Outcome) {
  for sentence in sentences { @history.push(Event { pattern, sentence, outcome }) }
  if outcome is :approved(_, false) {
    decided = @made(pattern).filter(it => sentences.has(it.sentence)).map(it => it.words)
    @former.retain(it => it.pattern != pattern or not decided.has(it.words))
  }
}

pub fn Record.rewrite(edit self, pattern: Int, wording: Wording?) {
  if wording == @patterns[pattern].wording { return }
  made_before = @sentences(pattern)
  @former.append(@made(pattern))
  if wording is some(now) and @patterns[pattern].wording is some(was) {
    for edit made in @former {
      if made.pattern != pattern { continue }
      made.words[0] = respelled(made.words[0], was.first_words, now.first_words)
      if made.words.size == 1 { continue }
      made.words[1] = respelled(made.words[1], was.second_words, now.second_words)
    }
  }

  @patterns[pattern].wording = wording
  @patterns[pattern].edits += 1
  still_made = @sentences(pattern)
  @note(pattern, made_before.filter(sentence => not still_made.has(sentence)), :ended)
}

fn respelled(word: Spelling, was: [Word], now: [Word]) -> Spelling {
  gone = was.filter(it => now.all(other => other.spelling != it.spelling))
  added = now.filter(it => was.all(other => other.spelling != it.spelling))
  id = gone.first_where(it => it.spelling == word)?.id
  added.first_where(it => it.id == id)?.spelling else word
}

pub fn Record.topic(self, pattern: Int) -> Text { @patterns[pattern].wording?.topic else "" }

// This is like editing each pattern's topic, but it doesn't answer an elder's note.
pub fn Record.rename(edit self, from: Str, to: Str) {
  if from == to { return }
  for pattern in 0..@patterns.size {
    if @topic(pattern) != from { continue }
    @note(pattern, @sentences(pattern), :ended)
    if edit @patterns[pattern].wording is some(wording) { wording.topic = to }
  }
}

// Which patterns a rename would move, how many of their sentences are approved, and whether they
// would join others.
pub fn Record.told(self, from: Str, to: Str) -> (List<Int>, Int, Bool) {
  var moving = List<Int>(), approved = 0, is_in_use = false
  for pattern in 0..@patterns.size {
    if @topic(pattern) == to {
      is_in_use = true
    } else if @topic(pattern) == from {
      moving.push(pattern)
      approved += @overview(pattern).count(line => line.1 is :for_class | :for_public)
    }
  }

  (copy moving, approved, is_in_use and moving.size > 0)
}

pub fn Record.sentences(self, pattern: Int) -> List<Sentence> {
  @made(pattern).map(it => it.sentence)
}

fn Record.made(self, pattern: Int) -> List<Made> {
  wording = @patterns[pattern].wording else return []
  var made = List<Made>()
  for first in wording.first_words {
    if wording.second_words.is_empty() {
      sentence = spelled_out(wording, first.spelling, first.spelling)
      made.push(Made { pattern, words: [first.spelling], sentence })
    }

    for second in wording.second_words {
      if wording.pairs is some(ticked)
          and not ticked.has(Pair { first: first.id, second: second.id }) {
        continue
      }

      sentence = spelled_out(wording, first.spelling, second.spelling)
      made.push(Made { pattern, words: [first.spelling, second.spelling], sentence })
    }
  }

  made
}

fn spelled_out(wording: Wording, first: Spelling, second: Spelling) -> Sentence {
  frame = wording.frame
  Sentence {
    topic: wording.topic,
    spelling: Spelling {
      syllabary: filled_in(frame.syllabary, first.syllabary, second.syllabary),
      phonetics: filled_in(frame.phonetics, first.phonetics, second.phonetics),
      english: filled_in(frame.english, first.english, second.english),
    },
  }
}

fn filled_in(line: Str, first: Str, second: Str) -> Text {
  (before, some(rest)) = line.cut('[') else return line
  "{before}{if rest.starts_with("1") { first } else { second }}{filled_in(rest[2..], first, second)}"
}

pub fn Record.standing(self, pattern: Int, sentence: Sentence) -> Standing {
  if @rejection(sentence) is not none { return :rejected }
  latest = @history.find_last_where(event => {
    (event.pattern == pattern and event.sentence == sentence)
      or (event.outcome is :rejected and is_same_text(event.sentence, sentence))
  })

  time = latest else return :waiting
  match @history[time].outcome {
    :approved(:everyone, _) if not @was_held_since(time, sentence) => :for_public
    :approved(_, _) | :left_in_class(_) => :for_class
    else => :waiting
  }
}

// Whether this text has been held at any moment after that event.
fn Record.was_held_since(self, time: Int, sentence: Sentence) -> Bool {
  not Record { history: @history[..time + 1] }.holders(sentence).is_empty()
    or @history[time + 1..].any(later => {
      later.outcome is :approved(:classroom, _) | :left_in_class(true)
        and is_same_text(later.sentence, sentence)
    })
}

// When this text's standing rejection was made.
pub fn Record.rejection(self, sentence: Sentence) -> Int? {
  var since: Int? = none
  for time, event in @history {
    if not is_same_text(event.sentence, sentence) { continue }
    if event.outcome is :rejected and since is none { since = time }
    if event.outcome is :taken_back { since = none }
  }

  since
}

// The patterns that hold this text, and none for a hold by one sentence's approval.
pub fn Record.holders(self, sentence: Sentence) -> List<Int?> {
  about_text = @history.filter(event => is_same_text(event.sentence, sentence))
  var holders = List<Int?>()
  for i, held in about_text {
    if held.outcome is not :approved(:classroom, _) | :left_in_class(true) { continue }
    was_whole = held.outcome is :approved(_, true)
    is_opened = about_text[i + 1..].any(later => match later.outcome {
      :approved(:everyone, is_whole) =>
        not is_whole or (was_whole and later.pattern == held.pattern)
      else => false
    })

    if not is_opened {
      holders.push(if was_whole { held.pattern } else { none })
    }
  }

  holders
}

// The sentences that this one was before it was edited.
fn Record.forerunners(self, pattern: Int, sentence: Sentence) -> List<Sentence> {
  words = @made(pattern).filter(it => it.sentence == sentence).map(it => it.words)
  @former.filter(it => it.pattern == pattern and words.has(it.words)).map(it => it.sentence)
}

// She last chose "Class only" for it, or for what it was, either here or in any pattern at all.
pub fn Record.is_kept(self, pattern: Int, sentence: Sentence) -> Bool {
  if @standing(pattern, sentence) is :for_public | :rejected { return false }
  (@forerunners(pattern, sentence) + [sentence]).any(form => {
    chosen = @history.filter(event => {
      event.outcome is :approved(_, false) and event.sentence.spelling == form.spelling
    })

    [chosen.last(), chosen.last_where(event => event.pattern == pattern)].any(latest => {
      latest?.outcome is some(:approved(:classroom, _))
    })
  })
}

// What it was before an edit stands rejected, and it hasn't reached visitors or been rejected
// itself.
pub fn Record.is_correction(self, pattern: Int, sentence: Sentence) -> Bool {
  @standing(pattern, sentence) is :waiting | :for_class
    and @forerunners(pattern, sentence).any(form => @rejection(form) is not none)
}

// Whether it's marked as kept, and as a correction.
pub fn Record.marks(self, pattern: Int, sentence: Sentence) -> (Bool, Bool) {
  (@is_kept(pattern, sentence), @is_correction(pattern, sentence))
}

// Whether any pattern has an approved sentence with this text.
pub fn Record.has_approved(self, sentence: Sentence) -> Bool {
  for pattern in 0..@patterns.size {
    for other in @sentences(pattern) {
      if is_same_text(other, sentence) and @standing(pattern, other) is :for_class | :for_public {
        return true
      }
    }
  }

  false
}

// Where each sentence stands, and whether it would stay in class if the pattern were made public.
pub fn Record.overview(self, pattern: Int) -> List<(Sentence, Standing, Bool)> {
  kept = @sentences(pattern).filter(sentence => @is_kept(pattern, sentence))
  @sentences(pattern).map(sentence => {
    (standing, holders) = (@standing(pattern, sentence), @holders(sentence))
    stays_in_class = (standing is :for_class
        and (not holders.has(pattern) or @is_correction(pattern, sentence)))
      or kept.has(sentence)
      or (kept.any(other => is_same_text(other, sentence) and not @is_correction(pattern, other))
        and not @has_approved(sentence))
    (copy sentence, standing, stays_in_class or holders.any(holder => holder != pattern))
  })
}

// The sentences whose text isn't held.
pub fn Record.unheld(self, pattern: Int) -> List<Sentence> {
  @sentences(pattern).filter(sentence => @holders(sentence).is_empty())
}

pub fn Record.shown(self, is_in_class: Bool) -> Set<Sentence> {
  var shown = Set<Sentence>()
  for pattern in 0..@patterns.size {
    for (sentence, standing, _) in @overview(pattern) {
      if standing is :for_public or (standing is :for_class and is_in_class) { shown.add(sentence) }
    }
  }

  shown
}

fn is_same_text(a: Sentence, b: Sentence) -> Bool {
  a.spelling.phonetics.replace("!", ".") == b.spelling.phonetics.replace("!", ".")
}
