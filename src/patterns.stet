// The patterns that apprentices write.
import calls { Edit, Seen }
import server/backend { Tx, User }
import server/private_rows { Private }
import ../share/problems { problems_of }
import ../share/sentences { Sentence, sentences_of }
import ../share/standing { Tally }
import ../share/wording { Wording }
import ./access
import ./ids
import ./review { Version }
import ./state { Pattern, State }

pub data Listed {
  key id: Text,
  wording: Wording,
  author: Text,
  is_mine: Bool,
  changed_at: Moment,
  tally: Tally,
  is_handed_back: Bool,
}

// Gives the most recently changed first.
export query list(user: User, db: State) -> List<Listed> {
  insider = access.insider(user.role)
  listed = db.patterns.all().keys().map(id => {
    sheet = review.sheet_of(db, insider, id)
    Listed {
      id,
      wording: sheet.wording,
      author: sheet.author,
      is_mine: sheet.author_id == user.id,
      changed_at: sheet.changed_at,
      tally: sheet.version.tally,
      is_handed_back: sheet.note?.is_answered == false,
    }
  })

  listed.sorted_by(pattern => pattern.changed_at).reversed()
}

// The topics in use, for the editor to suggest.
export query topics(user: User, db: State) -> List<Text> {
  insider = access.insider(user.role)
  used = Set.of(db.patterns.all().map(row => insider.open(row.value()).wording.topic))
  used.keys().sorted()
}

// Returns the new pattern's id.
export mutation add(edit db: State, edit tx: Tx, wording: Wording) -> Text {
  access.permit(tx.role, :write_patterns)
  id = tx.new_id()
  db.patterns.insert(id, Private(tx.user_id, Pattern {
    wording: checked(wording),
    changed_at: tx.now,
  }))

  id
}

export query wording_to_edit(user: User, db: State, id: Text) -> Wording {
  access.insider(user.role).pattern_to_edit(db, user.id, id).1.wording
}

// The sentences that it still makes keep their approvals, and any new ones wait for an elder.
export mutation update(edit db: State, edit tx: Tx, id: Text, change: Edit<Wording>) -> Wording {
  (author_id, saved) = access.insider(tx.role).pattern_to_edit(db, tx.user_id, id)
  wording = checked(change.over(saved.wording))
  if wording == saved.wording { return wording }

  still_made = Set.of(sentences_of(wording))
  end_approvals(edit db, id, sentences_of(saved.wording).filter(it => not still_made.has(it)))
  edited = Pattern { wording, revision: saved.revision + 1, changed_at: tx.now }
  db.patterns.put(id, Private(author_id, edited))
  wording
}

// Its rejections and holds stay, since those are about a text and not a pattern.
export mutation delete(edit db: State, edit tx: Tx, seen: Seen<Version>) {
  (id, insider) = (seen.value.id, access.insider(tx.role))
  (_, saved) = insider.pattern_to_edit(db, tx.user_id, id)
  seen.check_unchanged(review.sheet_of(db, insider, id).version)
  end_approvals(edit db, id, sentences_of(saved.wording))
  db.patterns.remove(id)
  db.hand_backs.remove(id)
}

// If a word is taken out and put back, it has been added after she looked.
fn end_approvals(edit db: State, pattern_id: Str, sentences: [Sentence]) {
  for sentence in sentences { db.approvals.remove(ids.approval_key(pattern_id, sentence)) }
}

// Refuses with a message for each field that's wrong.
fn checked(typed: Wording) -> Wording {
  wording = typed.trimmed()
  refusals =
    problems_of(wording).map(problem => calls.invalid(problem.message, field: problem.field))
  if not refusals.is_empty() { fail calls.invalid_fields(refusals) }
  wording
}
