// The sentences that an elder has kept for class by themselves. state.stet says how a keep differs
// from a hold.
import ../share/sentences { Sentence, sentences_of }
import ../share/wording { Wording }
import ./access { pattern_at }
import ./ids
import ./lineage
import ./state { State }

// Until she opens the same three lines somewhere, they're kept in any pattern that makes them.
const any_pattern = ""

// Those of the pattern's sentences that are kept, as they are or as they were spelled before.
pub fn kept_in(db: State, pattern_id: Str, wording: Wording) -> List<Sentence> {
  claim every sentence: Sentence {
    result.has(sentence) == is_kept(db, pattern_id, wording, sentence)
  }

  earlier = lineage.earlier_in(db, pattern_id).filter(it => has(db, pattern_id, it.spelling_id))
  sentences_of(wording).filter(it => has(db, pattern_id, ids.spelling_id(it.spelling)))
    + lineage.successors(wording, earlier)
}

pub spec fn is_kept(db: State, pattern_id: Str, wording: Wording, sentence: Sentence) -> Bool {
  opaque

  (sentences_of(wording).has(sentence) and has(db, pattern_id, ids.spelling_id(sentence.spelling)))
    or any it in lineage.earlier_in(db, pattern_id) {
      has(db, pattern_id, it.spelling_id) and lineage.is_made_of(wording, it.words, sentence)
    }
}

// The same, as the pattern is now worded.
pub spec fn is_kept_at(db: State, pattern_id: Str, sentence: Sentence) -> Bool {
  opaque

  pattern_at(db, pattern_id) is some(pattern) and is_kept(db, pattern_id, pattern.wording, sentence)
}

fn has(db: State, pattern_id: Str, spelling_id: Str) -> Bool {
  db.keeps.has((spelling_id, pattern_id)) or db.keeps.has((spelling_id, any_pattern))
}

pub fn set(edit db: State, pattern_id: Str, sentences: [Sentence], are_kept: Bool) {
  claim are_set(old db, db, pattern_id, sentences, are_kept)

  for done, sentence in sentences {
    invariant are_set(old db, db, pattern_id, sentences[..done], are_kept)

    spelling_id = ids.spelling_id(sentence.spelling)
    if are_kept {
      db.keeps.put((spelling_id, pattern_id), ())
      db.keeps.put((spelling_id, any_pattern), ())
    } else {
      db.keeps.remove((spelling_id, pattern_id))
      db.keeps.remove((spelling_id, any_pattern))
    }
  }
}

// These sentences are now kept in this pattern, or none of them is. No other keep has changed.
pub spec fn are_set(
  before: State,
  after: State,
  pattern_id: Str,
  sentences: [Sentence],
  are_kept: Bool,
) -> Bool {
  every key: (Text, Text) {
    is_chosen = (key.1 == pattern_id or key.1 == any_pattern)
      and any sentence in sentences { key.0 == ids.spelling_id(sentence.spelling) }
    if is_chosen {
      after.keeps.has(key) == are_kept
    } else {
      identical(after.keeps.row(key), before.keeps.row(key))
    }
  }
}
