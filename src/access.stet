// Who may see and do what. Queries and mutations get their rows from these functions, and don't
// test the user themselves.
import calls
import server/private_rows { Private }
import ./roles { Role }
import ./state { Pattern, State }

pub type Action = see_class | write_patterns | edit_any_pattern | decide | manage_people

// The first row that matches wins.
table role_may(role: Role, action: Action) -> Bool {
  :elder       | :decide                       => true
  :coordinator | :manage_people                => true
  _            | :decide or :manage_people     => false
  :elder       | _                             => true
  :coordinator | _                             => true
  :apprentice  | :see_class or :write_patterns => true
  :learner     | :see_class                    => true
  _            | _                             => false
}

table refusal(action: Action) -> Str {
  :see_class        => "That's only for the class."
  :write_patterns   => "Patterns are only for apprentices and elders."
  :edit_any_pattern => "That's someone else's pattern. Only they or an elder can change it."
  :decide           => "Only an elder can decide that."
  :manage_people    => "Only a coordinator can do that."
}

pub fn may(rank: Int, action: Action) -> Bool { role_may(roles.with_rank(rank), action) }

pub fn permit(rank: Int, action: Action) {
  claim succeeds == may(rank, action)

  if not may(rank, action) { fail calls.forbidden(refusal(action)) }
}

// ## Behind the scenes

// Someone who may see every row, approved or not. Only `insider` makes one.
pub check Insider { rank: Int }

pub fn insider(rank: Int) -> Insider {
  claim succeeds == (roles.with_rank(rank) is :apprentice | :elder | :coordinator)

  permit(rank, :write_patterns)
  Insider { rank }
}

pub fn Insider.open<T: Copy>(self, stored: Private<T>) -> T {
  stored.read(private_rows.read_as(stored.owner)) else panic("a row's owner can read it")
}

// Returns the id of its author too.
pub fn Insider.pattern(self, db: State, id: Str) -> (Text, Pattern) {
  stored = db.patterns.get(id) else fail calls.not_found("That pattern has been deleted.")
  (stored.owner, @open(stored))
}

pub fn Insider.may_edit(self, user_id: Str, author_id: Str) -> Bool {
  author_id == user_id or may(@rank, :edit_any_pattern)
}

pub fn Insider.pattern_to_edit(self, db: State, user_id: Str, id: Str) -> (Text, Pattern) {
  (author_id, pattern) = @pattern(db, id)
  if not @may_edit(user_id, author_id) { fail calls.forbidden(refusal(:edit_any_pattern)) }
  (author_id, pattern)
}
