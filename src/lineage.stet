// What a pattern's sentences used to be. The same words of the same pattern make the same sentence,
// however they or its line have been respelled.
import ../share/sentences { Pick, Sentence, picks_of, sentence_for }
import ../share/wording { Word, Wording }
import ./ids
import ./state { Earlier, State, WordIds }

pub fn earlier_in(db: State, pattern_id: Str) -> List<Earlier> {
  db.earlier.get(pattern_id) else []
}

// The sentences that these have become. One whose words are out of the pattern has none just now.
pub fn successors(wording: Wording, earlier: [Earlier]) -> List<Sentence> {
  claim every sentence: Sentence {
    result.has(sentence) == any it in earlier { is_made_of(wording, it.words, sentence) }
  }

  if earlier.is_empty() { return [] }
  words = Set.of(earlier.map(it => it.words))
  picks = picks_of(wording).filter(pick => words.has(words_of(wording, pick)))
  picks.map(pick => sentence_for(wording, pick))
}

// Those of the pattern's sentences that once had a text that stands rejected.
pub fn corrections_in(db: State, pattern_id: Str, wording: Wording) -> List<Sentence> {
  claim every sentence: Sentence {
    result.has(sentence) == is_correction(db, pattern_id, wording, sentence)
  }

  successors(wording, earlier_in(db, pattern_id).filter(it => db.rejections.has(it.text_id)))
}

pub spec fn is_correction(
  db: State,
  pattern_id: Str,
  wording: Wording,
  sentence: Sentence,
) -> Bool {
  opaque

  any it in earlier_in(db, pattern_id) {
    db.rejections.has(it.text_id) and is_made_of(wording, it.words, sentence)
  }
}

pub spec fn is_made_of(wording: Wording, words: WordIds, sentence: Sentence) -> Bool {
  any pick in picks_of(wording) {
    words_of(wording, pick) == words and sentence_for(wording, pick) == sentence
  }
}

// Remembers every sentence that an edit changes or takes out, and not only those that she has
// decided on, since a decision on it may still be on its way.
pub fn note_edit(edit db: State, pattern_id: Str, before: Wording, after: Wording) {
  claim remembers(old db, db, pattern_id, before, after)
  claim db.earlier.differs_only_at(old db.earlier, pattern_id)

  changes = Respellings.between(before, after)
  carried = (earlier_in(db, pattern_id) + as_earlier(before)).map(it => changes.applied_to(it))
  still_made = Set.of(as_earlier(after))
  save(edit db, pattern_id, Set.of(carried.filter(it => not still_made.has(it))).keys())
}

// Each sentence that the pattern made or remembered is now made or remembered, under its words' new
// spellings.
pub spec fn remembers(
  was: State,
  db: State,
  pattern_id: Str,
  before: Wording,
  after: Wording,
) -> Bool {
  changes = Respellings.between(before, after)
  every it: Earlier {
    if earlier_in(was, pattern_id).has(it) or as_earlier(before).has(it) {
      earlier_in(db, pattern_id).has(changes.applied_to(it))
        or as_earlier(after).has(changes.applied_to(it))
    }
  }
}

// Once she has decided on these very sentences, it no longer matters what they were.
pub fn forget(edit db: State, pattern_id: Str, wording: Wording, decided: [Sentence]) {
  claim forgets_just(old db, db, pattern_id, wording, decided)

  earlier = earlier_in(db, pattern_id)
  picks = picks_of(wording).filter(pick => decided.has(sentence_for(wording, pick)))
  words = Set.of(picks.map(pick => words_of(wording, pick)))
  prove every word_ids: WordIds {
    words.has(word_ids) == any sentence in decided { is_made_of(wording, word_ids, sentence) }
  }

  left = earlier.filter(it => not words.has(it.words))
  prove every it: Earlier {
    left.has(it) == (earlier.has(it) and not words.has(it.words))
  }

  prove if left.size >= earlier.size { left == earlier }
  if left.size < earlier.size { save(edit db, pattern_id, left) }
}

pub spec fn forgets_just(
  was: State,
  db: State,
  pattern_id: Str,
  wording: Wording,
  decided: [Sentence],
) -> Bool {
  db.earlier.differs_only_at(was.earlier, pattern_id) and every it: Earlier {
    is_decided = any sentence in decided { is_made_of(wording, it.words, sentence) }
    earlier_in(db, pattern_id).has(it) == (earlier_in(was, pattern_id).has(it) and not is_decided)
  }
}

fn save(edit db: State, pattern_id: Str, earlier: List<Earlier>) {
  if earlier.is_empty() {
    db.earlier.remove(pattern_id)
  } else {
    db.earlier.put(pattern_id, earlier)
  }
}

fn as_earlier(wording: Wording) -> List<Earlier> {
  picks_of(wording).map(pick => {
    sentence = sentence_for(wording, pick)
    Earlier {
      words: words_of(wording, pick),
      text_id: ids.text_id(sentence),
      spelling_id: ids.spelling_id(sentence.spelling),
    }
  })
}

// A word goes by its spelling, so that it's recognized if it's removed and typed again.
fn words_of(wording: Wording, pick: Pick) -> WordIds {
  second = wording.second_words.get(pick.second).map(word => ids.spelling_id(word.spelling))
  (ids.spelling_id(wording.first_words[pick.first].spelling), second else "")
}

// For each list, the new id of each word that an edit respells, by its old one.
data Respellings { first: Map<Text, Text>, second: Map<Text, Text> }

fn Respellings.between(before: Wording, after: Wording) -> Respellings {
  Respellings {
    first: respellings(before.first_words, after.first_words),
    second: respellings(before.second_words, after.second_words),
  }
}

fn Respellings.applied_to(self, earlier: Earlier) -> Earlier {
  (first, second) = earlier.words
  Earlier { ..earlier, words: (@first.get(first) else first, @second.get(second) else second) }
}

// A word is respelled if its row has a new spelling. One that has only moved to another row isn't.
fn respellings(before: [Word], after: [Word]) -> Map<Text, Text> {
  var changed = Map<Text, Text>()
  for was in before {
    now = after.first_where(word => word.id == was.id) else continue
    if has_spelling(after, was) or has_spelling(before, now) { continue }
    changed[ids.spelling_id(was.spelling)] = ids.spelling_id(now.spelling)
  }

  changed
}

fn has_spelling(words: [Word], word: Word) -> Bool { words.any(it => it.spelling == word.spelling) }
