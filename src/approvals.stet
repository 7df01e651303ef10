// An elder approves sentences, one by one or a whole pattern at once. Either way, each sentence
// gets an approval of its own, so there's none for a word that's added later to fall under.
import calls { Seen }
import server/backend { Tx }
import server/private_rows { Private }
import ../share/sentences { Sentence }
import ../share/standing { Audience }
import ./access
import ./ids
import ./review { Entry, Sheet, Version }
import ./state { Approval, Holder, State }

const changed = "This has changed since you saw it. Please look again before you decide."

// Opening a pattern to everyone doesn't open a sentence that was kept for class by itself, or with
// another pattern, since she may not have read that one.
export mutation approve_pattern(
  edit db: State,
  edit tx: Tx,
  seen: Seen<Version>,
  audience: Audience,
) {
  access.permit(tx.role, :decide)
  sheet = review.sheet_of(db, access.insider(tx.role), seen.value.id)
  seen.check_unchanged(sheet.version, message: changed)

  holder = Holder.pattern(sheet.version.id)
  for line in sheet.lines {
    if line.entry.standing is :rejected { continue }
    sentence = line.entry.sentence
    save_approval(edit db, tx, sheet.version.id, sentence, audience)
    set_hold(edit db, sentence, holder, is_held: audience is :classroom)
  }

  db.hand_backs.remove(sheet.version.id)
}

// She has read these very sentences, so opening one to everyone ends every hold on its text.
export mutation approve(
  edit db: State,
  edit tx: Tx,
  pattern_id: Text,
  seen: Seen<List<Entry>>,
  audience: Audience,
) {
  access.permit(tx.role, :decide)
  sheet = review.sheet_of(db, access.insider(tx.role), pattern_id)
  for sentence in unchanged_sentences(sheet, seen) {
    save_approval(edit db, tx, pattern_id, sentence, audience)
    match audience {
      :classroom => set_hold(edit db, sentence, :by_itself, is_held: true)
      :everyone => db.holds.remove(ids.text_id(sentence))
    }
  }
}

// Puts sentences back to waiting. Their holds stay, so this can't make anything public.
export mutation withdraw(edit db: State, edit tx: Tx, pattern_id: Text, seen: Seen<List<Entry>>) {
  access.permit(tx.role, :decide)
  sheet = review.sheet_of(db, access.insider(tx.role), pattern_id)
  for sentence in unchanged_sentences(sheet, seen) {
    db.approvals.remove(ids.approval_key(pattern_id, sentence))
  }
}

// Refuses unless the pattern still makes each sentence that she saw, and it stands as it did.
fn unchanged_sentences(sheet: Sheet, seen: Seen<List<Entry>>) -> List<Sentence> {
  entries = Set.of(sheet.lines.map(line => line.entry))
  seen.check_unchanged(seen.value.filter(entry => entries.has(entry)), message: changed)
  seen.value.map(entry => entry.sentence)
}

fn save_approval(edit db: State, tx: Tx, pattern_id: Str, sentence: Sentence, audience: Audience) {
  key = ids.approval_key(pattern_id, sentence)
  if db.rejections.has(key.0) {
    fail calls.invalid("“{sentence.spelling.english}” has been rejected. Take that back first.")
  }

  db.approvals.put(key, Private(tx.user_id, Approval { sentence, audience, given_at: tx.now }))
}

fn set_hold(edit db: State, sentence: Sentence, holder: Holder, is_held: Bool = true) {
  text = ids.text_id(sentence)
  var holders = (db.holds.get(text) else []).filter(other => other != holder)
  if is_held { holders.push(holder) }
  if holders.is_empty() { db.holds.remove(text) } else { db.holds.put(text, holders) }
}
