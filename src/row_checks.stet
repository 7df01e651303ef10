// The parts of `State.rules` that look inside private rows, as whoever is making the change.
import server/backend { Tx }
import ../share/problems { problems_of }
import ../share/sentences { Sentence, sentences_of }
import ./access { Insider }
import ./ids
import ./state { State }

pub fn patterns_are_sound(before: State, after: State, tx: Tx) -> Bool {
  after.patterns.all_changes(before.patterns, (_, _, new_row) => {
    row = new_row else return true
    insider = access.insider(tx.role) catch _ { return false }
    problems_of(insider.open(row).wording).is_empty()
  })
}

pub fn approvals_are_current(before: State, after: State, tx: Tx) -> Bool {
  after.approvals.all_changes(before.approvals, (key, _, new_row) => {
    row = new_row else return true
    insider = access.insider(tx.role) catch _ { return false }
    sentence = insider.open(row).sentence
    (_, pattern_id, _) = key
    key == ids.approval_key(pattern_id, sentence)
      and made_by(after, insider, pattern_id).has(sentence)
  })
}

pub fn class_approvals_are_held(before: State, after: State, tx: Tx) -> Bool {
  after.approvals.all_changes(before.approvals, ((text_id, _, _), _, new_row) => {
    row = new_row else return true
    insider = access.insider(tx.role) catch _ { return false }
    insider.open(row).audience is :everyone or after.holds.has(text_id)
  })
}

pub fn edits_leave_no_approvals(before: State, after: State, tx: Tx) -> Bool {
  after.patterns.all_changes(before.patterns, (id, _, _) => {
    insider = access.insider(tx.role) catch _ { return false }
    made = made_by(after, insider, id)
    approved = after.approvals.all_with_key(it => it.pattern, id).values()
    approved.all(row => made.has(insider.open(row).sentence))
  })
}

fn made_by(db: State, insider: Insider, pattern_id: Str) -> List<Sentence> {
  row = db.patterns.get(pattern_id) else return []
  sentences_of(insider.open(row).wording)
}
