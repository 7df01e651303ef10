// Who may see and do what. Queries and mutations get their rows from these functions, and don't
// test the user themselves.
import calls
import server/backend { User }
import server/private_rows { Private }
import ../share/sentences { Sentence }
import ../share/standing { standing_of }
import ./ids { ApprovalKey }
import ./roles { Role }
import ./state { Approval, Pattern, State }

pub type Action = see_class | write_patterns | edit_any_pattern | decide | manage_people

// The first row that matches wins.
table role_may(role: Role, action: Action) -> Bool {
  :elder       | :decide                       => true
  :coordinator | :manage_people                => true
  _            | :decide or :manage_people     => false
  :elder       | _                             => true
  :coordinator | _                             => true
  :apprentice  | :see_class or :write_patterns => true
  :learner     | :see_class                    => true
  _            | _                             => false
}

table refusal(action: Action) -> Str {
  :see_class        => "That's only for the class."
  :write_patterns   => "Patterns are only for apprentices and elders."
  :edit_any_pattern => "That's someone else's pattern. Only they or an elder can change it."
  :decide           => "Only an elder can decide that."
  :manage_people    => "Only a coordinator can do that."
}

pub fn may(rank: Int, action: Action) -> Bool { role_may(roles.with_rank(rank), action) }

claim every role: Role { role_may(role, :decide) == (role is :elder) }

pub fn permit(rank: Int, action: Action) {
  claim succeeds == may(rank, action)

  if not may(rank, action) { fail calls.forbidden(refusal(action)) }
}

// A visitor may see just what a newcomer may.
pub fn rank_of(user: User?) -> Int {
  claim if user is none { not may(result, :see_class) }

  user?.role else Role.newcomer.rank()
}

// ## The collection

pub data Approved { key: ApprovalKey, sentence: Sentence, is_public: Bool }

// This is all that a learner or a visitor is ever shown of the saved sentences.
pub fn approved_sentences(db: State, rank: Int) -> List<Approved> {
  claim every shown in result { is_fit_to_show(db, rank, shown) }

  var visible = List<Approved>()
  for key in db.approvals.all().keys() {
    if approved_sentence(db, rank, key) is some(approved) { visible.push(approved) }
  }

  visible
}

fn approved_sentence(db: State, rank: Int, key: ApprovalKey) -> Approved? {
  claim if result is some(shown) { is_fit_to_show(db, rank, shown) }

  // Nothing is held back without a reason.
  claim if db.approvals.row(key) is some(row) and not db.rejections.has(key.0) {
    (result is not none) == (is_in_class(rank) or is_open_to_all(db, key, row))
  }

  row = try db.approvals.get(key)
  approval = try row.read(private_rows.read_as(row.owner))
  (text_id, _, _) = key
  is_public = match standing_of(
    db.rejections.has(text_id),
    approval.audience,
    db.holds.has(text_id),
  ) {
    :for_public => true
    :for_class if may(rank, :see_class) => false
    else => return none
  }

  Approved { key, sentence: approval.sentence, is_public }
}

// An elder approved just these words, she hasn't rejected them, and they aren't for a class that
// this person isn't in.
spec fn is_fit_to_show(db: State, rank: Int, shown: Approved) -> Bool {
  db.approvals.row(shown.key) is some(row)
    and contents(row)?.sentence == shown.sentence
    and not db.rejections.has(shown.key.0)
    and shown.is_public == is_open_to_all(db, shown.key, row)
    and (shown.is_public or is_in_class(rank))
}

spec fn is_open_to_all(db: State, key: ApprovalKey, row: Private<Approval>) -> Bool {
  contents(row)?.audience == some(:everyone) and not db.holds.has(key.0)
}

spec fn is_in_class(rank: Int) -> Bool { roles.with_rank(rank) is not :newcomer }

spec fn contents(row: Private<Approval>) -> Approval? { row.read(private_rows.read_as(row.owner)) }

// ## Behind the scenes

// Someone who may see every row, approved or not. Only `insider` makes one.
pub check Insider { rank: Int }

pub fn insider(rank: Int) -> Insider {
  claim succeeds == (roles.with_rank(rank) is :apprentice | :elder | :coordinator)

  permit(rank, :write_patterns)
  Insider { rank }
}

pub fn Insider.open<T: Copy>(self, stored: Private<T>) -> T {
  stored.read(private_rows.read_as(stored.owner)) else panic("a row's owner can read it")
}

// Returns the id of its author too.
pub fn Insider.pattern(self, db: State, id: Str) -> (Text, Pattern) {
  stored = db.patterns.get(id) else fail calls.not_found("That pattern has been deleted.")
  (stored.owner, @open(stored))
}

pub fn Insider.may_edit(self, user_id: Str, author_id: Str) -> Bool {
  author_id == user_id or may(@rank, :edit_any_pattern)
}

pub fn Insider.pattern_to_edit(self, db: State, user_id: Str, id: Str) -> (Text, Pattern) {
  (author_id, pattern) = @pattern(db, id)
  if not @may_edit(user_id, author_id) { fail calls.forbidden(refusal(:edit_any_pattern)) }
  (author_id, pattern)
}
