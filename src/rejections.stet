// An elder rejects a Cherokee text, which keeps it out whichever pattern makes it.
import calls { Seen }
import fields
import server/backend { Tx, User }
import server/private_rows { Private }
import ../share/problems { max_words }
import ../share/sentences { Sentence }
import ../share/wording { Spelling }
import ./access
import ./account
import ./ids
import ./state { Rejection, State }

pub type Remark = state.Remark

// A pattern's sentences, at most.
pub type Batch = List<Sentence> where it.size <= max_words * max_words

// A rejection as an elder saw it. If it's taken back and made again, it has another `stamp`.
pub data Reference { text_id: Text, stamp: Text }

pub data Listed {
  reference: Reference,
  spelling: Spelling,
  reason: Text,
  elder: Text,
  made_at: Moment,
}

pub Listed is fields.Fields

export query list(user: User, db: State) -> List<Listed> {
  insider = access.insider(user.role)
  db.rejections.all().map(row => {
    Rejection { spelling, reason, stamp, made_at } = insider.open(row.value())
    elder = account.name_of(db, row.value().owner)
    Listed { reference: Reference { text_id: row.key(), stamp }, spelling, reason, elder, made_at }
  })
}

// This takes the sentences and not their pattern. It's never refused because a screen was behind,
// so it counts even if the pattern has just been edited or deleted.
export mutation reject(edit db: State, edit tx: Tx, sentences: Batch, reason: Remark) {
  access.permit(tx.role, :decide)
  stamp = tx.new_id()
  for sentence in sentences {
    text_id = ids.text_id(sentence)
    if db.rejections.has(text_id) { continue }
    rejection = Rejection { spelling: sentence.spelling, reason, stamp, made_at: tx.now }
    db.rejections.insert(text_id, Private(tx.user_id, rejection))
    _ = db.approvals.remove_range(:under(text_id))
  }
}

// The sentences go back to waiting, since the rejection removed their approvals.
export mutation take_back(edit db: State, edit tx: Tx, seen: Seen<List<Reference>>) {
  access.permit(tx.role, :decide)
  insider = access.insider(tx.role)
  still_there = seen.value.filter(reference => {
    db.rejections.get(reference.text_id) is some(row) and insider.open(row).stamp == reference.stamp
  })

  seen.check_unchanged(still_there, message: "That rejection has changed since you saw it.")
  for reference in seen.value { db.rejections.remove(reference.text_id) }
}
