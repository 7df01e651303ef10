// An elder hands a pattern back with a note. That takes it off her list until it's next edited, and
// rejects nothing.
import calls { Seen }
import server/backend { Tx }
import server/private_rows { Private }
import ./access { Insider, hand_back_at, is_elder }
import ./account
import ./review { Version, is_current }
import ./state { HandBack, Remark, State }

// `is_answered` says that the pattern has been edited since.
pub data Note { text: Text, elder: Text, is_answered: Bool }

pub fn note_on(db: State, insider: Insider, pattern_id: Str, revision: Int) -> Note? {
  claim result == note_at(db, pattern_id, revision)

  stored = try db.hand_backs.get(pattern_id)
  saved = insider.open(stored)
  Note {
    text: saved.note,
    elder: account.name_of(db, stored.owner),
    is_answered: saved.revision != revision,
  }
}

pub spec fn note_at(db: State, pattern_id: Str, revision: Int) -> Note? {
  saved = try hand_back_at(db, pattern_id)
  elder = db.names.row(try db.hand_backs.row(pattern_id)?.owner) else ""
  Note { text: saved.note, elder, is_answered: saved.revision != revision }
}

export mutation hand_back(edit db: State, edit tx: Tx, seen: Seen<Version>, note: Remark) {
  claim succeeds == (is_elder(tx.role) and is_current(old db, seen.value) and not note.is_blank())
  claim if succeeds {
    hand_back_at(db, seen.value.id) == some(HandBack { note, revision: seen.value.revision })
      and db.hand_backs.differs_only_at(old db.hand_backs, seen.value.id)
  }

  claim identical(db, State { ..old db, hand_backs: db.hand_backs })

  access.permit(tx.role, :decide)
  version = review.sheet_of(db, access.insider(tx.role), seen.value.id).version
  seen.check_unchanged(version)
  if note.is_blank() { fail calls.invalid("Say what should change.", field: "note") }
  db.hand_backs.put(version.id, Private(tx.user_id, HandBack { note, revision: version.revision }))
}
