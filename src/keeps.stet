// The sentences that an elder has kept for class by themselves. A hold is on a text, and ends when
// she opens any sentence with that text. A keep lasts until she opens that very sentence.
import ../share/sentences { Sentence, sentences_of }
import ../share/wording { Wording }
import ./ids
import ./lineage
import ./state { State }

// Until she opens the same three lines somewhere, they're kept in any pattern that makes them.
const any_pattern = ""

// Those of the pattern's sentences that are kept, as they are or as they were spelled before.
pub fn kept_in(db: State, pattern_id: Str, wording: Wording) -> List<Sentence> {
  earlier = lineage.earlier_in(db, pattern_id).filter(it => has(db, pattern_id, it.spelling_id))
  sentences_of(wording).filter(it => has(db, pattern_id, ids.spelling_id(it.spelling)))
    + lineage.successors(wording, earlier)
}

fn has(db: State, pattern_id: Str, spelling_id: Str) -> Bool {
  db.keeps.has((spelling_id, pattern_id)) or db.keeps.has((spelling_id, any_pattern))
}

pub fn set(edit db: State, pattern_id: Str, sentences: [Sentence], is_kept: Bool) {
  for sentence in sentences {
    spelling_id = ids.spelling_id(sentence.spelling)
    for key in [(spelling_id, Text(pattern_id)), (spelling_id, Text(any_pattern))] {
      if is_kept { db.keeps.put(key, ()) } else { db.keeps.remove(key) }
    }
  }
}

// The texts that are held when these kept sentences are approved for class with their pattern. If
// she has approved another sentence with one of them, that stands as she left it.
pub fn texts_to_hold(db: State, kept: [Sentence]) -> List<Text> {
  kept.map(ids.text_id).filter(text_id => db.approvals.count_under(text_id) == 0)
}
