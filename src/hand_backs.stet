// An elder hands a pattern back with a note. That takes it off her list until it's next edited, and
// rejects nothing.
import calls { Seen }
import server/backend { Tx }
import server/private_rows { Private }
import ./access { Insider }
import ./account
import ./review { Version }
import ./state { HandBack, Remark, State }

// `is_answered` says that the pattern has been edited since.
pub data Note { text: Text, elder: Text, is_answered: Bool }

pub fn note_on(db: State, insider: Insider, pattern_id: Str, revision: Int) -> Note? {
  stored = try db.hand_backs.get(pattern_id)
  saved = insider.open(stored)
  Note {
    text: saved.note,
    elder: account.name_of(db, stored.owner),
    is_answered: saved.revision != revision,
  }
}

export mutation hand_back(edit db: State, edit tx: Tx, seen: Seen<Version>, note: Remark) {
  access.permit(tx.role, :decide)
  version = review.sheet_of(db, access.insider(tx.role), seen.value.id).version
  seen.check_unchanged(version)
  if note.is_blank() { fail calls.invalid("Say what should change.", field: "note") }
  db.hand_backs.put(version.id, Private(tx.user_id, HandBack { note, revision: version.revision }))
}
