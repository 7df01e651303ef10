// The parts of `State.rules` and `State.invariants` that look inside private rows. main.stet's
// claim stops any other code from calling them.
import server/private_rows { Private }
import ../share/problems { problems_of }
import ../share/sentences { Sentence, sentences_of }
import ./ids
import ./state { State }

pub fn patterns_are_sound(before: State, after: State) -> Bool {
  after.patterns.all_changes(before.patterns, (_, _, new_row) => {
    row = new_row else return true
    problems_of(inside(row).wording).is_empty()
  })
}

pub fn approvals_are_current(before: State, after: State) -> Bool {
  after.approvals.all_changes(before.approvals, (key, _, new_row) => {
    row = new_row else return true
    sentence = inside(row).sentence
    (_, pattern_id, _) = key
    key == ids.approval_key(pattern_id, sentence) and made_by(after, pattern_id).has(sentence)
  })
}

pub fn class_approvals_are_held(before: State, after: State) -> Bool {
  after.approvals.all_changes(before.approvals, ((text_id, _, _), _, new_row) => {
    row = new_row else return true
    inside(row).audience is :everyone or after.holds.has(text_id)
  })
}

pub fn edits_leave_no_approvals(before: State, after: State) -> Bool {
  after.patterns.all_changes(before.patterns, (id, _, _) => {
    made = made_by(after, id)
    approved = after.approvals.all_with_key(it => it.pattern, id).values()
    approved.all(row => made.has(inside(row).sentence))
  })
}

fn made_by(db: State, pattern_id: Str) -> List<Sentence> {
  row = db.patterns.get(pattern_id) else return []
  sentences_of(inside(row).wording)
}

fn inside<T: Copy>(row: Private<T>) -> T {
  row.read(private_rows.read_as(row.owner)) else panic("a row's owner can read it")
}
