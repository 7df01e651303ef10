// Saves the approvals that one of an elder's decisions gives.
import calls
import server/backend { Tx }
import server/private_rows { Private }
import ../share/sentences { Sentence }
import ../share/standing { Audience }
import ./access { Insider, approval_at }
import ./effects { approves_just, are_all_saved, is_given, is_lowered }
import ./ids { ApprovalKey }
import ./state { Approval, State }

// `sentences` are approved for `audience`. The `kept` ones go back to class as those are opened.
pub data Decision {
  pattern_id: Text,
  audience: Audience,
  sentences: List<Sentence>,
  kept: List<Sentence> = [],
}

pub fn texts_of(sentences: [Sentence]) -> List<Text> { sentences.map(ids.text_id) }

// Returns the ids of the texts of `decision.sentences`.
pub fn save(edit db: State, tx: Tx, insider: Insider, decision: Decision) -> List<Text> {
  claim succeeds
    == ((every sentence in decision.sentences { not db.rejections.has(ids.text_id(sentence)) })
      and every sentence in decision.kept { not db.rejections.has(ids.text_id(sentence)) })
  claim if succeeds { approves_just(old db, db, tx, decision) }
  claim if succeeds { result == texts_of(decision.sentences) }

  text_ids = texts_of(decision.sentences)
  lower_held_approvals(edit db, insider, text_ids)
  give(edit db, tx, decision.pattern_id, decision.kept, :classroom)
  give(edit db, tx, decision.pattern_id, decision.sentences, decision.audience)
  text_ids
}

fn give(edit db: State, tx: Tx, pattern_id: Str, sentences: [Sentence], audience: Audience) {
  claim succeeds == every sentence in sentences { not db.rejections.has(ids.text_id(sentence)) }
  claim if succeeds { are_all_saved(db, tx, pattern_id, sentences, audience) }
  claim if succeeds {
    every key: ApprovalKey {
      identical(db.approvals.row(key), (old db).approvals.row(key))
        or is_given(db, tx, key, pattern_id, sentences, audience)
    }
  }

  for done, sentence in sentences {
    invariant are_all_saved(db, tx, pattern_id, sentences[..done], audience)
    invariant every key: ApprovalKey {
      identical(db.approvals.row(key), (old db).approvals.row(key))
        or is_given(db, tx, key, pattern_id, sentences, audience)
    }

    key = ids.approval_key(pattern_id, sentence)
    if db.rejections.has(key.0) {
      fail calls.invalid("“{sentence.spelling.english}” has been rejected. Take that back first.")
    }

    db.approvals.put(key, Private(tx.user_id, Approval { sentence, audience, given_at: tx.now }))
  }
}

// While a text is held, even its public approvals stand as "Class only". This saves them as that,
// so that they don't go public with another sentence when the hold ends.
fn lower_held_approvals(edit db: State, insider: Insider, text_ids: [Text]) {
  claim every key: ApprovalKey {
    identical(db.approvals.row(key), (old db).approvals.row(key)) or is_lowered(old db, db, key)
  }

  claim every key: ApprovalKey {
    if text_ids.has(key.0) and db.holds.has(key.0) {
      approval_at(db, key)?.audience != some(:everyone)
    }
  }

  keys = held_approvals(db, text_ids)
  for done, key in keys {
    invariant every other: ApprovalKey {
      identical(db.approvals.row(other), (old db).approvals.row(other))
        or is_lowered(old db, db, other)
    }

    invariant every other in keys[..done] { approval_at(db, other)?.audience != some(:everyone) }

    row = db.approvals.get(key) else panic("its key was just listed")
    approval = insider.open(row)
    if approval.audience is :classroom { continue }
    db.approvals.put(key, Private(row.owner, Approval { ..approval, audience: :classroom }))
  }
}

fn held_approvals(db: State, text_ids: [Text]) -> List<ApprovalKey> {
  claim every key: ApprovalKey {
    result.has(key) == (db.approvals.has(key) and text_ids.has(key.0) and db.holds.has(key.0))
  }

  var keys = List<ApprovalKey>()
  for done, text_id in text_ids {
    invariant every key: ApprovalKey {
      keys.has(key)
        == (db.approvals.has(key) and text_ids[..done].has(key.0) and db.holds.has(key.0))
    }

    if db.holds.has(text_id) { keys.append(db.approvals.keys_in(:under(text_id))) }
  }

  keys
}
