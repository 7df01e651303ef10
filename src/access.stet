// Who may see and do what. Queries and mutations get their rows from these functions, and don't
// test the user themselves.
import calls
import server/backend { Tx, User }
import server/private_rows { Private }
import ../share/sentences { Sentence, sentences_of }
import ../share/standing { standing_of }
import ./ids { ApprovalKey }
import ./roles { Role }
import ./state { Approval, HandBack, Pattern, Rejection, State }

pub type Action =
  | see_class
  | write_patterns
  | edit_any_pattern
  | rename_topics
  | decide
  | manage_people

// The first row that matches wins.
table role_may(role: Role, action: Action) -> Bool {
  :elder       | :decide                       => true
  :coordinator | :manage_people                => true
  _            | :decide or :manage_people     => false
  :elder       | _                             => true
  :coordinator | _                             => true
  :apprentice  | :see_class or :write_patterns => true
  :learner     | :see_class                    => true
  _            | _                             => false
}

table refusal(action: Action) -> Str {
  :see_class        => "That's only for the class."
  :write_patterns   => "Patterns are only for apprentices and elders."
  :edit_any_pattern => "That's someone else's pattern. Only they or an elder can change it."
  :rename_topics    => "Only an elder or a coordinator can rename a topic."
  :decide           => "Only an elder can decide that."
  :manage_people    => "Only a coordinator can do that."
}

pub fn may(rank: Int, action: Action) -> Bool { role_may(roles.with_rank(rank), action) }

claim every role: Role { role_may(role, :decide) == (role is :elder) }

pub fn permit(rank: Int, action: Action) {
  claim succeeds == may(rank, action)

  if not may(rank, action) { fail calls.forbidden(refusal(action)) }
}

// A visitor may see just what a newcomer may.
pub fn rank_of(user: User?) -> Int {
  claim if user is none { not may(result, :see_class) }
  claim if user is some(member) { result == member.role }

  user?.role else Role.newcomer.rank()
}

// ## The collection

pub data Approved { key: ApprovalKey, sentence: Sentence, is_public: Bool }

// This is all that a learner or a visitor is ever shown of the saved sentences.
pub fn approved_sentences(db: State, rank: Int) -> List<Approved> {
  claim every shown in result { is_fit_to_show(db, is_in_class(rank), shown) }
  claim every key: ApprovalKey {
    if is_due(db, is_in_class(rank), key) {
      any shown in result { shown.key == key }
    }
  }

  // So their order says nothing of those that were left out.
  claim result.strictly_sorted((a, b) => a.key < b.key)

  keys = db.approvals.keys_in(:all)
  var visible = List<Approved>()
  for done, key in keys {
    invariant every i in 0..done {
      if is_due(db, is_in_class(rank), keys[i]) {
        any shown in visible { shown.key == keys[i] }
      }
    }

    invariant every shown in visible {
      every i in done..keys.size { shown.key < keys[i] }
    }

    if approved_sentence(db, rank, key) is some(approved) { visible.push(approved) }
  }

  visible
}

fn approved_sentence(db: State, rank: Int, key: ApprovalKey) -> Approved? {
  claim if result is some(shown) {
    shown.key == key and is_fit_to_show(db, is_in_class(rank), shown)
  }

  // Nothing is held back without a reason.
  claim (result is not none) == is_due(db, is_in_class(rank), key)

  row = try db.approvals.get(key)
  approval = try row.read(private_rows.read_as(row.owner))
  (text_id, _, _) = key
  is_public = match standing_of(
    db.rejections.has(text_id),
    approval.audience,
    db.holds.has(text_id),
  ) {
    :for_public => true
    :for_class if may(rank, :see_class) => false
    else => return none
  }

  Approved { key, sentence: approval.sentence, is_public }
}

// There's an approval under this key, its text hasn't been rejected, and it isn't for a class that
// this person isn't in.
pub spec fn is_due(db: State, in_class: Bool, key: ApprovalKey) -> Bool {
  db.approvals.has(key) and not db.rejections.has(key.0) and (in_class or is_open_to_all(db, key))
}

// It's due, and an elder approved just these words.
pub spec fn is_fit_to_show(db: State, in_class: Bool, shown: Approved) -> Bool {
  is_due(db, in_class, shown.key)
    and approval_at(db, shown.key)?.sentence == shown.sentence
    and shown.is_public == is_open_to_all(db, shown.key)
}

pub spec fn is_open_to_all(db: State, key: ApprovalKey) -> Bool {
  approval_at(db, key)?.audience == some(:everyone) and not db.holds.has(key.0)
}

pub spec fn is_in_class(rank: Int) -> Bool { roles.with_rank(rank) is not :newcomer }

pub spec fn is_elder(rank: Int) -> Bool { roles.with_rank(rank) is :elder }

pub spec fn is_let_in(user: User?) -> Bool { user is some(member) and is_in_class(member.role) }

pub spec fn approval_at(db: State, key: ApprovalKey) -> Approval? {
  row = try db.approvals.row(key)
  row.read(private_rows.read_as(row.owner))
}

// ## Behind the scenes

pub spec fn is_insider(rank: Int) -> Bool {
  roles.with_rank(rank) is :apprentice | :elder | :coordinator
}

pub spec fn may_change(db: State, tx: Tx, pattern_id: Str) -> Bool {
  role = roles.with_rank(tx.role)
  db.patterns.row(pattern_id) is some(row)
    and (role is :elder | :coordinator or (role is :apprentice and row.owner == tx.user_id))
}

pub spec fn pattern_at(db: State, id: Str) -> Pattern? {
  row = try db.patterns.row(id)
  row.read(private_rows.read_as(row.owner))
}

pub spec fn rejection_at(db: State, text_id: Str) -> Rejection? {
  row = try db.rejections.row(text_id)
  row.read(private_rows.read_as(row.owner))
}

pub spec fn hand_back_at(db: State, pattern_id: Str) -> HandBack? {
  row = try db.hand_backs.row(pattern_id)
  row.read(private_rows.read_as(row.owner))
}

// Whether this pattern, as it's now worded, makes just this sentence.
pub spec fn makes(db: State, pattern_id: Str, sentence: Sentence) -> Bool {
  pattern_at(db, pattern_id) is some(pattern) and sentences_of(pattern.wording).has(sentence)
}

// Someone who may see every row, approved or not. Only `insider` makes one.
pub check Insider { rank: Int }

pub fn insider(rank: Int) -> Insider {
  claim succeeds == is_insider(rank)

  permit(rank, :write_patterns)
  Insider { rank }
}

pub fn Insider.open<T: Copy>(self, stored: Private<T>) -> T {
  stored.read(private_rows.read_as(stored.owner)) else panic("a row's owner can read it")
}

// Returns the id of its author too.
pub fn Insider.pattern(self, db: State, id: Str) -> (Text, Pattern) {
  stored = db.patterns.get(id) else fail calls.not_found("That pattern has been deleted.")
  (stored.owner, @open(stored))
}

pub fn Insider.may_edit(self, user_id: Str, author_id: Str) -> Bool {
  author_id == user_id or may(@rank, :edit_any_pattern)
}

pub fn Insider.pattern_to_edit(self, db: State, user_id: Str, id: Str) -> (Text, Pattern) {
  (author_id, pattern) = @pattern(db, id)
  if not @may_edit(user_id, author_id) { fail calls.forbidden(refusal(:edit_any_pattern)) }
  (author_id, pattern)
}
