// What a pattern's sentences used to be. The same words of the same pattern make the same sentence,
// however they or its line have been respelled.
import ../share/sentences { Pick, Sentence, picks_of, sentence_for }
import ../share/wording { Word, Wording }
import ./ids
import ./state { Earlier, State, WordIds }

pub fn earlier_in(db: State, pattern_id: Str) -> List<Earlier> {
  db.earlier.get(pattern_id) else []
}

// The sentences that these have become. One whose words are out of the pattern has none just now.
pub fn successors(wording: Wording, earlier: [Earlier]) -> List<Sentence> {
  if earlier.is_empty() { return [] }
  words = Set.of(earlier.map(it => it.words))
  picks = picks_of(wording).filter(pick => words.has(words_of(wording, pick)))
  picks.map(pick => sentence_for(wording, pick))
}

// Those of the pattern's sentences that once had a text that stands rejected.
pub fn corrections_in(db: State, pattern_id: Str, wording: Wording) -> List<Sentence> {
  successors(wording, earlier_in(db, pattern_id).filter(it => db.rejections.has(it.text_id)))
}

// Remembers every sentence that an edit changes or takes out, and not only those that she has
// decided on, since a decision on it may still be on its way.
pub fn note_edit(edit db: State, pattern_id: Str, before: Wording, after: Wording) {
  firsts = respellings(before.first_words, after.first_words)
  seconds = respellings(before.second_words, after.second_words)
  carried = (earlier_in(db, pattern_id) + as_earlier(before)).map(it => Earlier {
    ..it,
    words: (respelled(it.words.0, firsts), respelled(it.words.1, seconds)),
  })

  still_made = Set.of(as_earlier(after))
  save(edit db, pattern_id, Set.of(carried.filter(it => not still_made.has(it))).keys())
}

// Once she has decided on these very sentences, it no longer matters what they were.
pub fn forget(edit db: State, pattern_id: Str, wording: Wording, decided: [Sentence]) {
  earlier = earlier_in(db, pattern_id)
  picks = picks_of(wording).filter(pick => decided.has(sentence_for(wording, pick)))
  words = Set.of(picks.map(pick => words_of(wording, pick)))
  left = earlier.filter(it => not words.has(it.words))
  if left.size < earlier.size { save(edit db, pattern_id, left) }
}

fn save(edit db: State, pattern_id: Str, earlier: List<Earlier>) {
  if earlier.is_empty() {
    db.earlier.remove(pattern_id)
  } else {
    db.earlier.put(pattern_id, earlier)
  }
}

fn as_earlier(wording: Wording) -> List<Earlier> {
  picks_of(wording).map(pick => {
    sentence = sentence_for(wording, pick)
    Earlier {
      words: words_of(wording, pick),
      text_id: ids.text_id(sentence),
      spelling_id: ids.spelling_id(sentence.spelling),
    }
  })
}

// A word goes by its spelling, so that it's recognized if it's removed and typed again.
fn words_of(wording: Wording, pick: Pick) -> WordIds {
  second = wording.second_words.get(pick.second).map(word => ids.spelling_id(word.spelling))
  (ids.spelling_id(wording.first_words[pick.first].spelling), second else "")
}

// The old and new ids of each word whose row has a new spelling. One that has only moved to another
// row is still the word that it was.
fn respellings(before: [Word], after: [Word]) -> Map<Text, Text> {
  var changed = Map<Text, Text>()
  for was in before {
    now = after.first_where(word => word.id == was.id) else continue
    if has_spelling(after, was) or has_spelling(before, now) { continue }
    changed[ids.spelling_id(was.spelling)] = ids.spelling_id(now.spelling)
  }

  changed
}

fn has_spelling(words: [Word], word: Word) -> Bool { words.any(it => it.spelling == word.spelling) }
fn respelled(word_id: Str, changed: Map<Text, Text>) -> Text { changed.get(word_id) else word_id }
