// The patterns that apprentices write.
import calls
import server/backend { Tx, User }
import server/private_rows { Private }
import ../share/problems { problems_of }
import ../share/wording { Spelling, Wording }
import ./access
import ./account
import ./state { Pattern, State }

pub data Listed { key id: Text, topic: Text, frame: Spelling, author: Text }

// Gives the newest first.
export query list(user: User, db: State) -> List<Listed> {
  insider = access.insider(user.role)
  db.patterns.all().reversed().map(row => {
    Wording { topic, frame, .. } = insider.open(row.value()).wording
    Listed { id: row.key(), topic, frame, author: account.name_of(db, row.value().owner) }
  })
}

// Returns the new pattern's id.
export mutation add(edit db: State, edit tx: Tx, wording: Wording) -> Text {
  access.permit(tx.role, :write_patterns)
  id = tx.new_id()
  db.patterns.insert(id, Private(tx.user_id, Pattern {
    wording: checked(wording),
    changed_at: tx.now,
  }))

  id
}

// Refuses with a message for each field that's wrong.
fn checked(typed: Wording) -> Wording {
  wording = typed.trimmed()
  refusals =
    problems_of(wording).map(problem => calls.invalid(problem.message, field: problem.field))
  if not refusals.is_empty() { fail calls.invalid_fields(refusals) }
  wording
}
