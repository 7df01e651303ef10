// The parts of `State.rules` and `State.invariants` that look inside private rows. main.stet's
// claim stops any other code from calling them.
import server/backend { Tx }
import server/private_rows { Private }
import ../share/problems { problems_of }
import ../share/sentences { Sentence, sentences_of }
import ./access { approval_at }
import ./effects { is_approved_now }
import ./ids { ApprovalKey }
import ./keeps
import ./state { Approval, State }

pub inline fn patterns_are_sound(before: State, after: State) -> Bool {
  after.patterns.all_changes(before.patterns, (_, _, new_row) => {
    row = new_row else return true
    problems_of(inside(row).wording).is_empty()
  })
}

pub inline fn approvals_are_current(before: State, after: State) -> Bool {
  after.approvals.all_changes(before.approvals, (key, old_row, new_row) => {
    row = new_row else return true
    has_same_sentence(old_row, row) or made_by(after, key.1).has(inside(row).sentence)
  })
}

pub inline fn approvals_are_filed(before: State, after: State) -> Bool {
  after.approvals.all_changes(before.approvals, (key, old_row, new_row) => {
    row = new_row else return true
    has_same_sentence(old_row, row) or key == ids.approval_key(key.1, inside(row).sentence)
  })
}

// If so, its sentence was checked when the earlier row was saved.
fn has_same_sentence(old_row: Private<Approval>?, row: Private<Approval>) -> Bool {
  old_row is some(earlier) and inside(earlier).sentence == inside(row).sentence
}

pub inline fn class_approvals_are_held(before: State, after: State) -> Bool {
  after.approvals.all_changes(before.approvals, (key, _, new_row) => {
    row = new_row else return true
    inside(row).audience is :everyone
      or after.holds.has(key.0)
      or is_only_lowered(before, key, row)
      or is_kept_beside_another(before, key, inside(row).sentence)
  })
}

// It was kept already, and she has since approved another sentence with its text.
fn is_kept_beside_another(db: State, key: ApprovalKey, sentence: Sentence) -> Bool {
  claim result
    == (db.approvals.count_in(:under(key.0)) > 0 and keeps.is_kept_at(db, key.1, sentence))

  row = db.patterns.get(key.1) else return false
  db.approvals.count_under(key.0) > 0
    and keeps.kept_in(db, key.1, inside(row).wording).has(sentence)
}

// Whether this row is the earlier one, saved as the "Class only" that a hold already made it.
pub fn is_only_lowered(before: State, key: ApprovalKey, row: Private<Approval>) -> Bool {
  old_row = before.approvals.get(key) else return false
  before.holds.has(key.0)
    and row.owner == old_row.owner
    and inside(row) == Approval { ..inside(old_row), audience: :classroom }
}

pub inline fn holds_end_by_approval(before: State, after: State, tx: Tx) -> Bool {
  after.holds.all_changes(before.holds, (text_id, old_row, new_row) => {
    old_holders = old_row else return true
    has_ended_none = new_row is some(holders) and old_holders.all(holder => holders.has(holder))
    has_ended_none or has_just_opened(after, tx, text_id)
  })
}

// An approval from before this change doesn't count.
fn has_just_opened(db: State, tx: Tx, text_id: Str) -> Bool {
  claim result == is_approved_now(db, tx, text_id, :everyone)

  db.approvals.keys_in(:under(text_id)).any(key => {
    row = db.approvals.get(key) else return false
    approval = inside(row)
    row.owner == tx.user_id and approval.audience is :everyone and approval.given_at == tx.now
  })
}

pub inline fn holds_release_nothing_else(before: State, after: State, tx: Tx) -> Bool {
  after.holds.all_changes(before.holds, (text_id, old_row, new_row) => {
    old_row is none or new_row is not none or has_no_earlier_opening(after, tx, text_id)
  })
}

fn has_no_earlier_opening(db: State, tx: Tx, text_id: Str) -> Bool {
  claim result == every key: ApprovalKey {
    if key.0 == text_id and approval_at(db, key) is some(approval) {
      approval.audience is :classroom or approval.given_at == tx.now
    }
  }

  db.approvals.keys_in(:under(text_id)).all(key => {
    row = db.approvals.get(key) else return true
    approval = inside(row)
    approval.audience is :classroom or approval.given_at == tx.now
  })
}

// A new pattern is left to `approvals_are_current`, since all of its approvals are new.
pub inline fn edits_leave_no_approvals(before: State, after: State) -> Bool {
  after.patterns.all_changes(before.patterns, (id, old_row, _) => {
    old_row is none or has_only_approvals_of(after, id, made_by(after, id))
  })
}

fn has_only_approvals_of(db: State, pattern_id: Str, made: [Sentence]) -> Bool {
  claim result == every key: ApprovalKey {
    if key.1 == pattern_id and approval_at(db, key) is some(approval) {
      made.has(approval.sentence)
    }
  }

  db.approvals.all_with_key(it => it.pattern, pattern_id).keys().all(key => {
    row = db.approvals.get(key) else return true
    made.has(inside(row).sentence)
  })
}

pub inline fn approvals_end_by_edits(before: State, after: State) -> Bool {
  after.approvals.all_changes(before.approvals, (key, old_row, new_row) => {
    row = old_row else return true
    new_row is not none or not is_made_by(after, key.1, inside(row).sentence)
  })
}

// A rename ends every approval in a topic, so this doesn't spell out a pattern for each of those.
fn is_made_by(db: State, pattern_id: Str, sentence: Sentence) -> Bool {
  claim result == made_by(db, pattern_id).has(sentence)

  row = db.patterns.get(pattern_id) else return false
  wording = inside(row).wording
  wording.topic == sentence.topic and sentences_of(wording).has(sentence)
}

fn made_by(db: State, pattern_id: Str) -> List<Sentence> {
  row = db.patterns.get(pattern_id) else return []
  sentences_of(inside(row).wording)
}

fn inside<T: Copy>(row: Private<T>) -> T {
  row.read(private_rows.read_as(row.owner)) else panic("a row's owner can read it")
}
