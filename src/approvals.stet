// An elder approves sentences, one by one or a whole pattern at once. Either way, each sentence
// gets an approval of its own, so there's none for a later word or pair to fall under. The rules'
// numbers are those in NOTES.md.
import calls { Seen }
import server/backend { Tx }
import ../share/sentences { Sentence }
import ../share/standing { Audience }
import ./access { is_elder, pattern_at }
import ./approval_proofs { holds_follow }
import ./approving { Decision, texts_of }
import ./effects {
  approves_just, approves_only_made, approves_only_ticked, holds_with_pattern, opens_only,
  opens_only_its_own, passes_over_marks,
}
import ./holds
import ./ids { ApprovalKey }
import ./keeps
import ./lineage
import ./review { Entry, Sheet, Version, is_current, is_current_entry }
import ./state { State }
import ./whole_pattern

const changed = "This has changed since you saw it. Please look again before you decide."

// Opening a pattern to everyone doesn't open a sentence that's kept, or that's held by something
// other than this pattern, since she may not have read that one.
export mutation approve_pattern(
  edit db: State,
  edit tx: Tx,
  seen: Seen<Version>,
  audience: Audience,
) {
  spec version = seen.value
  spec expected = whole_pattern.expected(old db, version, audience)

  // When it's accepted, and what it then saves.
  claim succeeds == (is_elder(tx.role) and is_current(old db, version))
  claim if succeeds {
    approves_just(old db, db, tx, expected) and holds_with_pattern(old db, db, expected)
  }

  claim identical(db, State {
    ..old db,
    approvals: db.approvals,
    holds: db.holds,
    hand_backs: db.hand_backs,
  })

  // Rules 4 and 9: it reaches no later word, and no unticked pair.
  claim if succeeds {
    approves_only_made(old db, db) and approves_only_ticked(old db, db, version.wording)
  }

  // Rule 5: visitors get nothing else that was in class.
  claim if succeeds {
    opens_only(old db, db, tx, expected) and opens_only_its_own(old db, db, version.id)
  }

  // Rules 13 and 14: it opens no kept sentence, and takes in no correction.
  claim if succeeds { passes_over_marks(old db, db, version.id, version.wording) }

  // This only helps to prove `State.rules`.
  claim if succeeds { holds_follow(old db, db, tx) }

  access.permit(tx.role, :decide)
  insider = access.insider(tx.role)
  sheet = review.sheet_of(db, insider, seen.value.id)
  seen.check_unchanged(sheet.version, message: changed)

  decision = whole_pattern.decision_on(sheet, audience)
  prove decision == expected

  // This goes by the approvals that there were before.
  texts_to_hold = holds.texts_to_hold(db, texts_of(decision.kept))
  text_ids = approving.save(edit db, tx, insider, decision)
  own = holds.on(text_ids, :pattern(decision.pattern_id))
  match audience {
    :classroom => holds.change(edit db, begun: own)
    :everyone => holds.change(edit db, begun: holds.on(texts_to_hold, :by_itself), ended: own)
  }

  db.hand_backs.remove(decision.pattern_id)
  proof approval_proofs.of_a_whole_pattern(old db, db, tx, version, decision)
}

// She has read these very sentences, so opening one to everyone ends every hold on its text.
export mutation approve(
  edit db: State,
  edit tx: Tx,
  pattern_id: Text,
  seen: Seen<List<Entry>>,
  audience: Audience,
) {
  spec chosen = seen.value.map(entry => entry.sentence)
  spec expected = Decision { pattern_id, audience, sentences: chosen }

  // When it's accepted, and what it then saves.
  claim if succeeds {
    is_elder(tx.role) and every entry in seen.value { is_current_entry(old db, pattern_id, entry) }
  }

  claim if is_elder(tx.role)
      and review.sheet_of(old db, access.insider(tx.role), pattern_id) returns sheet {
    succeeds
      == (are_on(sheet, seen.value)
        and seen.value.all(entry => entry.status.standing is not :rejected))
  }

  claim if succeeds { approves_just(old db, db, tx, expected) }
  claim if succeeds and audience is :classroom {
    holds.changes_just(old db, db, holds.on(texts_of(chosen), :by_itself), [])
  }

  claim if succeeds and audience is :everyone { holds.ends_just(old db, db, texts_of(chosen)) }
  claim if succeeds {
    keeps.are_set(old db, db, pattern_id, chosen, audience is :classroom)
  }

  claim if succeeds {
    pattern_at(old db, pattern_id) is some(pattern)
      and lineage.forgets_just(old db, db, pattern_id, pattern.wording, chosen)
  }

  claim identical(db.rejections, old db.rejections)

  // Rules 4 and 5: it reaches no later word, and visitors get nothing else.
  claim if succeeds {
    approves_only_made(old db, db) and opens_only(old db, db, tx, expected)
  }

  // This only helps to prove `State.rules`.
  claim if succeeds { holds_follow(old db, db, tx) }

  access.permit(tx.role, :decide)
  insider = access.insider(tx.role)
  sheet = review.sheet_of(db, insider, pattern_id)
  sentences = unchanged_sentences(sheet, seen)
  text_ids = approving.save(edit db, tx, insider, Decision { pattern_id, audience, sentences })
  match audience {
    :classroom => holds.change(edit db, begun: holds.on(text_ids, :by_itself))
    :everyone => holds.end_all(edit db, text_ids)
  }

  keeps.set(edit db, pattern_id, sentences, are_kept: audience is :classroom)
  lineage.forget(edit db, pattern_id, sheet.version.wording, sentences)
  proof approval_proofs.of_any_approval(old db, db, tx, expected)
}

// Puts sentences back to waiting. Their holds stay, so this can't make anything public.
export mutation withdraw(edit db: State, edit tx: Tx, pattern_id: Text, seen: Seen<List<Entry>>) {
  claim if succeeds {
    is_elder(tx.role) and every entry in seen.value { is_current_entry(old db, pattern_id, entry) }
  }

  claim if is_elder(tx.role)
      and review.sheet_of(old db, access.insider(tx.role), pattern_id) returns sheet {
    succeeds == are_on(sheet, seen.value)
  }

  claim if succeeds {
    every key: ApprovalKey {
      is_chosen = any entry in seen.value { key == ids.approval_key(pattern_id, entry.sentence) }
      identical(db.approvals.row(key), if is_chosen { none } else { (old db).approvals.row(key) })
    }
  }

  claim identical(db, State { ..old db, approvals: db.approvals })

  access.permit(tx.role, :decide)
  sheet = review.sheet_of(db, access.insider(tx.role), pattern_id)
  for sentence in unchanged_sentences(sheet, seen) {
    db.approvals.remove(ids.approval_key(pattern_id, sentence))
  }
}

// Refuses unless the pattern still makes each sentence that she saw, and it stands as it did.
fn unchanged_sentences(sheet: Sheet, seen: Seen<List<Entry>>) -> List<Sentence> {
  claim succeeds == are_on(sheet, seen.value)
  claim if succeeds { result == seen.value.map(entry => entry.sentence) }

  entries = Set.of(sheet.lines.map(line => line.entry()))
  seen.check_unchanged(seen.value.filter(entry => entries.has(entry)), message: changed)
  seen.value.map(entry => entry.sentence)
}

spec fn are_on(sheet: Sheet, entries: [Entry]) -> Bool {
  every entry in entries {
    any line in sheet.lines { line.entry() == entry }
  }
}
