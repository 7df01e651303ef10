// Calls the mutations and the store's rules on a plain State, with no server. That's quick enough
// for long histories, and lets a test start from rows that this release would never save.
import calls { Seen }
import tasks
import server/saved_state { Tx }
import ../share/standing { Audience }
import ../share/wording { Wording }
import ./access { Insider }
import ./approvals
import ./patterns
import ./review { Sheet }
import ./roles { Role }
import ./state { State }
import ./topics { Plan }

pub table Person | role: Role {
  edna           | :elder
  ola            | :elder
  ann            | :apprentice
  bo             | :apprentice
  cora           | :coordinator
  lee            | :learner
}

// Whether the rules let whoever has this Tx make this change.
pub fn obeys_rules(before: State, after: State, take tx: Tx) -> Bool {
  saved_state.run_rules(before, after, edit tx)
  tx.broken_rule is none
}

// Returns whether the call was accepted. As on the server, one that's refused saves nothing, and
// the rules run after any other.
pub fn save<E>(edit db: State, person: Person, change: fn(edit State, edit Tx) fails E) -> Bool {
  _ = tasks.sleep(1s)  // A fake Tx makes its ids from the time.
  var after = copy db, tx = saved_state.fake_tx(person.name, Clock.now(), person.role.rank())
  change(edit after, edit tx) catch _ { return false }
  expect obeys_rules(db, after, tx)
  db = after
  true
}

// ## What an elder's page would be sent

pub fn as_elder() -> Insider { access.insider(Role.elder.rank()) }
pub fn sheet_of(db: State, id: Str) -> Sheet { review.sheet_of(db, as_elder(), id) }

pub fn plan_of(db: State, from: Str, to: Str) -> Plan { topics.plan_for(db, as_elder(), from, to) }

// ## Calls that have to be accepted

// Returns the new pattern's id.
pub fn add(edit db: State, wording: Wording) -> Text {
  var id = ""
  expect save(edit db, :ann, (draft, tx) => { id = patterns.add(edit draft, edit tx, wording) })
  id
}

pub fn approve(edit db: State, id: Text, position: Int, audience: Audience) {
  seen = Seen.of([sheet_of(db, id).lines[position].entry()].list())
  expect save(edit db, :edna, (draft, tx) => {
    approvals.approve(edit draft, edit tx, id, seen, audience)
  })
}

pub fn approve_pattern(edit db: State, id: Str, audience: Audience) {
  seen = Seen.of(sheet_of(db, id).version)
  expect save(edit db, :edna, (draft, tx) => {
    approvals.approve_pattern(edit draft, edit tx, seen, audience)
  })
}

pub fn rename(edit db: State, person: Person, from: Str, to: Str) {
  seen = Seen.of(plan_of(db, from, to))
  expect save(edit db, person, (draft, tx) => topics.rename(edit draft, edit tx, seen))
}
