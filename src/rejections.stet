// An elder rejects a Cherokee text, which then stays out whichever pattern makes it.
import calls { Seen }
import fields
import server/backend { Tx, User }
import server/private_rows { Private }
import ../share/sentences { Sentence }
import ../share/syllabary
import ../share/wording { Spelling, max_words }
import ./access { is_elder, rejection_at }
import ./account
import ./ids { ApprovalKey }
import ./state { Rejection, State }

pub type Remark = state.Remark

// A pattern's sentences, at most.
pub type Batch = List<Sentence> where it.size <= max_words * max_words

// A rejection as an elder saw it. If it's taken back and made again, it has another `stamp`.
pub data Reference { text_id: Text, stamp: Text }

pub data Listed {
  reference: Reference,
  spelling: Spelling,
  reason: Text,
  elder: Text,
  made_at: Moment,
}

pub Listed is fields.Fields

export query list(user: User, db: State) -> List<Listed> {
  insider = access.insider(user.role)
  db.rejections.all().map(row => {
    Rejection { spelling, reason, stamp, made_at } = insider.open(row.value())
    elder = account.name_of(db, row.value().owner)
    Listed { reference: Reference { text_id: row.key(), stamp }, spelling, reason, elder, made_at }
  })
}

// The letters of each rejected text. The editor marks its preview by these, so that what hasn't
// been sent stays on the device.
export query texts(user: User, db: State) -> List<Text> {
  insider = access.insider(user.role)
  db.rejections.all().map(row => syllabary.letters_of(insider.open(row.value()).spelling.syllabary))
}

// This takes the sentences and not their pattern. It's never refused because a screen was behind,
// so it counts even if the pattern has just been edited or deleted.
export mutation reject(edit db: State, edit tx: Tx, sentences: Batch, reason: Remark) {
  claim succeeds == is_elder(tx.role)
  claim if succeeds {
    every sentence in sentences { db.rejections.has(ids.text_id(sentence)) }
  }

  // An earlier rejection stays as it was, and no other text is rejected or loses an approval.
  claim every text_id: Text {
    identical(db.rejections.row(text_id), (old db).rejections.row(text_id))
      or (not (old db).rejections.has(text_id)
        and any sentence in sentences { ids.text_id(sentence) == text_id })
  }

  claim every key: ApprovalKey {
    identical(db.approvals.row(key), (old db).approvals.row(key))
      or (not db.approvals.has(key) and db.rejections.has(key.0))
  }

  claim identical(db, State { ..old db, rejections: db.rejections, approvals: db.approvals })

  access.permit(tx.role, :decide)
  stamp = tx.new_id()
  for sentence in sentences {
    text_id = ids.text_id(sentence)
    if db.rejections.has(text_id) { continue }
    rejection = Rejection { spelling: sentence.spelling, reason, stamp, made_at: tx.now }
    db.rejections.insert(text_id, Private(tx.user_id, rejection))
    _ = db.approvals.remove_range(:under(text_id))
  }
}

// The sentences go back to waiting, since the rejection removed their approvals.
export mutation take_back(edit db: State, edit tx: Tx, seen: Seen<List<Reference>>) {
  claim succeeds
    == (is_elder(tx.role) and every reference in seen.value {
      rejection_at(old db, reference.text_id)?.stamp == reference.stamp
    })

  claim if succeeds {
    every text_id: Text {
      is_chosen = any reference in seen.value { reference.text_id == text_id }
      identical(
        db.rejections.row(text_id),
        if is_chosen { none } else { (old db).rejections.row(text_id) },
      )
    }
  }

  claim identical(db, State { ..old db, rejections: db.rejections })

  access.permit(tx.role, :decide)
  insider = access.insider(tx.role)
  still_there = seen.value.filter(reference => {
    db.rejections.get(reference.text_id) is some(row) and insider.open(row).stamp == reference.stamp
  })

  seen.check_unchanged(still_there, message: "That rejection has changed since you saw it.")
  for reference in seen.value { db.rejections.remove(reference.text_id) }
}
