// The patterns that apprentices write.
import calls { Edit, Seen }
import server/backend { Tx, User }
import server/private_rows { Private }
import ../share/problems { problems_of }
import ../share/sentences { Sentence, sentences_of }
import ../share/standing { Tally }
import ../share/wording { Wording }
import ./access { Insider, approval_at, is_insider, may_change, pattern_at }
import ./effects { ends_unmade, is_of_ticked_pair }
import ./ids { ApprovalKey }
import ./lineage
import ./review { Version, is_current }
import ./state { Pattern, State }

pub data Listed {
  key id: Text,
  wording: Wording,
  author: Text,
  is_mine: Bool,
  changed_at: Moment,
  tally: Tally,
  is_handed_back: Bool,
}

// Gives the most recently changed first.
export query list(user: User, db: State) -> List<Listed> {
  insider = access.insider(user.role)
  listed = db.patterns.all().keys().map(id => {
    sheet = review.sheet_of(db, insider, id)
    Listed {
      id,
      wording: sheet.version.wording,
      author: sheet.author,
      is_mine: sheet.author_id == user.id,
      changed_at: sheet.changed_at,
      tally: sheet.version.tally,
      is_handed_back: sheet.version.note?.is_answered == false,
    }
  })

  listed.sorted_by(pattern => pattern.changed_at).reversed()
}

// The topics in use, for the editor to suggest.
export query topics(user: User, db: State) -> List<Text> {
  insider = access.insider(user.role)
  used = Set.of(db.patterns.all().map(row => insider.open(row.value()).wording.topic))
  used.keys().sorted()
}

// Returns the new pattern's id.
export mutation add(edit db: State, edit tx: Tx, wording: Wording) -> Text {
  claim succeeds == (is_insider(tx.role) and problems_of(wording.trimmed()).is_empty())
  claim if succeeds {
    pattern_at(db, result)?.wording == wording.trimmed()
      and db.patterns.differs_only_at(old db.patterns, result)
  }

  claim identical(db, State { ..old db, patterns: db.patterns })

  access.permit(tx.role, :write_patterns)
  id = tx.new_id()
  db.patterns.insert(id, Private(tx.user_id, Pattern {
    wording: checked(wording),
    changed_at: tx.now,
  }))

  id
}

export query wording_to_edit(user: User, db: State, id: Text) -> Wording {
  access.insider(user.role).pattern_to_edit(db, user.id, id).1.wording
}

// The sentences that it still makes stay approved, and any new ones wait for an elder.
export mutation update(edit db: State, edit tx: Tx, id: Text, change: Edit<Wording>) -> Wording {
  claim if succeeds { may_change(old db, tx, id) }
  claim if succeeds {
    pattern_at(old db, id) is some(saved) and result == change.over(saved.wording).trimmed()
  }

  claim if succeeds {
    pattern_at(db, id)?.wording == result and db.patterns.differs_only_at(old db.patterns, id)
  }

  claim if succeeds and result != pattern_at(old db, id)?.wording {
    ends_unmade(old db, db, id, sentences_of(result))
  }

  // Learners are left with nothing from this pattern that isn't ticked.
  claim if succeeds and result != pattern_at(old db, id)?.wording {
    every key: ApprovalKey {
      if key.1 == id and approval_at(db, key) is some(approval) {
        is_of_ticked_pair(result, approval.sentence)
      }
    }
  }

  claim if succeeds {
    pattern_at(old db, id) is some(saved)
      and (result == saved.wording or lineage.remembers(old db, db, id, saved.wording, result))
  }

  claim db.earlier.differs_only_at(old db.earlier, id)
  claim if succeeds and result == pattern_at(old db, id)?.wording { identical(db, old db) }
  claim identical(db, State {
    ..old db,
    patterns: db.patterns,
    approvals: db.approvals,
    earlier: db.earlier,
  })

  insider = access.insider(tx.role)
  (author_id, saved) = insider.pattern_to_edit(db, tx.user_id, id)
  wording = checked(change.over(saved.wording))
  if wording == saved.wording { return wording }

  end_approvals(edit db, insider, id, still_made: sentences_of(wording))
  lineage.note_edit(edit db, id, saved.wording, wording)
  edited = Pattern { wording, revision: saved.revision + 1, changed_at: tx.now }
  db.patterns.put(id, Private(author_id, edited))
  wording
}

// Its rejections, holds and keeps stay, since another pattern may make the same sentences.
export mutation delete(edit db: State, edit tx: Tx, seen: Seen<Version>) {
  spec deleted = seen.value.id
  claim succeeds == (may_change(old db, tx, deleted) and is_current(old db, seen.value))
  claim if succeeds {
    not db.patterns.has(deleted) and db.patterns.differs_only_at(old db.patterns, deleted)
  }

  claim if succeeds { ends_unmade(old db, db, deleted, []) }
  claim db.earlier.differs_only_at(old db.earlier, deleted)
  claim identical(db, State {
    ..old db,
    patterns: db.patterns,
    approvals: db.approvals,
    earlier: db.earlier,
    hand_backs: db.hand_backs,
  })

  (id, insider) = (seen.value.id, access.insider(tx.role))
  _ = insider.pattern_to_edit(db, tx.user_id, id)
  seen.check_unchanged(review.sheet_of(db, insider, id).version)
  end_approvals(edit db, insider, id)
  db.patterns.remove(id)
  db.hand_backs.remove(id)
  db.earlier.remove(id)
}

// If a word is taken out and put back, it has been added after she looked.
pub fn end_approvals(
  edit db: State,
  insider: Insider,
  pattern_id: Str,
  still_made: [Sentence] = [],
) {
  claim ends_unmade(old db, db, pattern_id, still_made)

  keys = db.approvals.all_with_key(it => it.pattern, pattern_id).keys()
  for done, key in keys {
    invariant every other: ApprovalKey {
      is_ended = keys[..done].has(other)
        and approval_at(old db, other) is some(approval)
        and not still_made.has(approval.sentence)
      identical(
        db.approvals.row(other),
        if is_ended { none } else { (old db).approvals.row(other) },
      )
    }

    row = db.approvals.get(key) else continue
    if not still_made.has(insider.open(row).sentence) { db.approvals.remove(key) }
  }
}

// Refuses with a message for each field that's wrong.
fn checked(typed: Wording) -> Wording {
  wording = typed.trimmed()
  refusals =
    problems_of(wording).map(problem => calls.invalid(problem.message, field: problem.field))
  if not refusals.is_empty() { fail calls.invalid_fields(refusals) }
  wording
}
