// These tests break each rule in `State.rules` on purpose. The mutations never do, so nothing else
// would notice if a rule were weakened or removed.
import ../share/examples { bear, cat, dog, horse, seeing }
import ../share/sentences { sentences_of }
import ./direct { obeys_rules }
import ./ids
import ./keeps
import ./lineage

fn pattern_by(author: Str, wording: Wording = seeing()) -> Private<Pattern> {
  Private(author, Pattern { wording, changed_at: Moment.epoch() })
}

const sees_dog = sentences_of(seeing([dog]))[0]
const sees_cat = sentences_of(seeing([cat]))[0]
const sees_horse = sentences_of(seeing([horse]))[0]
const sees_bear = sentences_of(seeing([bear]))[0]

fn approve(
  edit db: State,
  elder: Str,
  sentence: Sentence,
  audience: Audience,
  pattern_id: Str = "1",
  given_at: Moment = Moment.epoch(),
) {
  approval = Approval { sentence, audience, given_at }
  db.approvals.put(ids.approval_key(pattern_id, sentence), Private(elder, approval))
}

fn reject(edit db: State, elder: Str, sentence: Sentence) {
  rejection = Rejection {
    spelling: sentence.spelling,
    reason: "",
    stamp: "1",
    made_at: Moment.epoch(),
  }

  db.rejections.put(ids.text_id(sentence), Private(elder, rejection))
}

// Ann has written a pattern under each of these ids.
fn with_patterns(pattern_ids: [Str]) -> State {
  var db = State {}
  for id in pattern_ids { db.patterns.insert(id, pattern_by("ann")) }
  db
}

const later = Moment.epoch() + 1s

// Returns whether the rules let someone make this edit.
fn is_allowed_from(
  before: State,
  user_id: Str,
  role: Role,
  make_edit: fn(edit State),
  now: Moment = Moment.epoch(),
) -> Bool {
  var after = copy before
  make_edit(edit after)
  obeys_rules(before, after, saved_state.fake_tx(user_id, now, role.rank()))
}

// The same, where Ann has one pattern, and Edna has kept its first sentence for class and rejected
// another.
fn is_allowed(user_id: Str, role: Role, make_edit: fn(edit State)) -> Bool {
  var before = with_patterns(["1"])
  approve(edit before, "edna", sees_dog, :classroom)
  before.holds.insert(ids.text_id(sees_dog), [:by_itself])
  keeps.set(edit before, "1", [sees_dog], are_kept: true)
  reject(edit before, "edna", sees_bear)
  is_allowed_from(before, user_id, role, make_edit)
}

test "only a coordinator can set someone else's name" {
  expect is_allowed("ann", :newcomer, db => db.names.put("ann", "Ann"))
  expect not is_allowed("bo", :elder, db => db.names.put("ann", "Ann"))
  expect is_allowed("bo", :coordinator, db => db.names.put("ann", "Ann"))
}

test "a pattern keeps its author, and only they, an elder or a coordinator can change it" {
  edited = pattern_by("ann", seeing([dog, bear]))
  expect is_allowed("ann", :apprentice, db => db.patterns.put("1", edited))
  expect is_allowed("bo", each(:elder, :coordinator), db => db.patterns.put("1", edited))
  expect not is_allowed("ann", :learner, db => db.patterns.put(each("1", "2"), edited))
  expect not is_allowed("bo", :apprentice, db => db.patterns.put(each("1", "2"), edited))
  for user_id in ["ann", "bo"] {
    is_deleted = is_allowed(user_id, :apprentice, db => {
      db.patterns.remove("1")
      db.approvals.remove(ids.approval_key("1", sees_dog))
    })

    expect is_deleted == (user_id == "ann")
  }

  expect not is_allowed("bo", :elder, db => db.patterns.put("1", pattern_by("bo")))
}

test "a saved pattern has no problems" {
  expect not is_allowed(
    "ann",
    :apprentice,
    db => db.patterns.put("2", pattern_by("ann", seeing([]))),
  )
}

test "only an elder approves, and only in her own name" {
  sentence = each(sees_dog, sees_cat)
  expect is_allowed("ola", :elder, db => approve(edit db, "ola", sentence, :everyone))
  expect not is_allowed("ola", :elder, db => approve(edit db, "edna", sentence, :everyone))
  role = each(Role.apprentice, Role.coordinator)
  expect not is_allowed("ann", role, db => approve(edit db, "ann", sentence, :everyone))
}

test "only an elder holds a text, or lets it out" {
  role = each(Role.elder, Role.coordinator)
  expect is_allowed("ola", role, db => db.holds.put(ids.text_id(sees_cat), [:by_itself]))
    == (role is :elder)
  expect not is_allowed("ann", :coordinator, db => db.holds.remove(ids.text_id(sees_dog)))
}

test "only an elder opens a sentence that's kept" {
  role = each(Role.apprentice, Role.elder, Role.coordinator)
  expect is_allowed("ann", role, db => keeps.set(edit db, "1", [sees_dog], are_kept: false))
    == (role is :elder)
}

test "only those who may edit a pattern change what it remembers" {
  (user_id, role) = (each("ann", "bo"), each(Role.apprentice, Role.elder, Role.coordinator))
  expect is_allowed(user_id, role, db => lineage.note_edit(edit db, "1", seeing(), seeing([dog])))
    == (user_id == "ann" or role is not :apprentice)
}

test "a hold only ends as an elder approves its text for the public" {
  is_replaced = each(false, true)
  (sentence, audience) = each(
    (sees_dog, Audience.everyone),
    (sees_dog, Audience.classroom),
    (sees_cat, Audience.everyone),
  )
  expect not is_allowed("ola", :elder, db => end_hold(edit db, is_replaced))
  expect (sentence == sees_dog and audience is :everyone) == is_allowed("ola", :elder, db => {
    approve(edit db, "ola", sentence, audience)
    end_hold(edit db, is_replaced)
  })
}

fn end_hold(edit db: State, is_replaced: Bool) {
  db.holds.remove(ids.text_id(sees_dog))
  if is_replaced { db.holds.put(ids.text_id(sees_dog), [:pattern("1")]) }
}

test "an earlier approval for the public doesn't let a hold end" {
  var before = with_patterns(["1"])
  approve(edit before, "edna", sees_dog, :everyone)
  before.holds.insert(ids.text_id(sees_dog), [:pattern("2")])
  expect not is_allowed_from(before, "edna", :elder, db => end_hold(edit db, false), now: later)
}

test "the end of a hold only opens the sentences that she's approving" {
  var before = with_patterns(["1", "2"])
  earlier = each(Audience.classroom, Audience.everyone)
  approve(edit before, "edna", sees_dog, earlier, pattern_id: "2")
  before.holds.insert(ids.text_id(sees_dog), [:by_itself])
  expect (earlier is :classroom) == is_allowed_from(before, "edna", :elder, now: later, db => {
    approve(edit db, "edna", sees_dog, :everyone, given_at: later)
    end_hold(edit db, false)
  })
}

test "another's approval can only be changed to the \"Class only\" that a hold had made it" {
  (role, is_held, owner) =
    (each(Role.elder, Role.coordinator), each(true, false), each("edna", "mae"))
  var before = with_patterns(["1"])
  approve(edit before, "edna", sees_dog, :everyone)
  if is_held { before.holds.insert(ids.text_id(sees_dog), [:pattern("2")]) }
  expect is_allowed_from(before, "ola", role, db => approve(edit db, owner, sees_dog, :classroom))
    == (role is :elder and is_held and owner == "edna")
}

test "only an elder rejects, or takes a rejection back" {
  role = each(Role.apprentice, Role.elder, Role.coordinator)
  expect is_allowed("ann", role, db => reject(edit db, "ann", sees_cat)) == (role is :elder)
  expect is_allowed("ann", role, db => db.rejections.remove(ids.text_id(sees_bear)))
    == (role is :elder)
}

test "only an elder changes the note on a pattern" {
  note = Private("edna", HandBack { note: "Check this", revision: 1 })
  role = each(Role.apprentice, Role.elder)
  expect is_allowed("ann", role, db => db.hand_backs.put("1", note)) == (role is :elder)
}

test "an approval is for a sentence that its pattern makes" {
  expect not is_allowed("ola", :elder, db => approve(edit db, "ola", sees_horse, :everyone))
  expect not is_allowed(
    "ola",
    :elder,
    db => approve(edit db, "ola", sees_cat, :everyone, pattern_id: "2"),
  )
}

test "a rejected text can't be approved, in any pattern" {
  for sentence in [sees_cat, sees_bear] {
    is_approved = is_allowed("ola", :elder, db => {
      db.patterns.put("2", pattern_by("ola", seeing([cat, bear])))
      approve(edit db, "ola", sentence, :everyone, pattern_id: "2")
    })

    expect is_approved == (sentence == sees_cat)
  }
}

test "a rejection removes every approval of its text" {
  expect not is_allowed("ola", :elder, db => reject(edit db, "ola", sees_dog))
}

test "approving a sentence for class holds its text" {
  is_held = each(true, false)
  expect is_held == is_allowed("ola", :elder, db => {
    approve(edit db, "ola", sees_cat, :classroom)
    if is_held { db.holds.put(ids.text_id(sees_cat), [:by_itself]) }
  })
}

test "only a kept sentence goes back to class with no hold, and only beside another's approval" {
  (is_kept, has_other) = (each(true, false), each(true, false))
  var before = with_patterns(["1", "2"])
  keeps.set(edit before, "1", [sees_dog], is_kept)
  if has_other {
    approve(edit before, "edna", sees_dog, :everyone, pattern_id: "2")
  }

  expect is_allowed_from(
    before,
    "edna",
    :elder,
    db => approve(edit db, "edna", sees_dog, :classroom),
  ) == (is_kept and has_other)
}

test "an approval ends when its sentence leaves the pattern" {
  expect not is_allowed("ann", :apprentice, db => db.patterns.put("1", pattern_by("ann", seeing([
    cat,
  ]))))
  expect not is_allowed("ann", :apprentice, db => db.patterns.remove("1"))
}

test "only an elder ends the approval of a sentence that's still made" {
  role = each(Role.apprentice, Role.elder, Role.coordinator)
  expect is_allowed("ann", role, db => db.approvals.remove(ids.approval_key("1", sees_dog)))
    == (role is :elder)
  expect is_allowed("ann", role, db => {
    db.patterns.put("1", pattern_by("ann", seeing([cat])))
    db.approvals.remove(ids.approval_key("1", sees_dog))
  })
}

test "an approval is filed under its own text and sentence" {
  (own, other) = (ids.approval_key("1", sees_cat), ids.approval_key("1", sees_horse))
  key = each(copy own, (other.0, "1", own.2), (own.0, "1", other.2))
  approval = Approval { sentence: sees_cat, audience: :everyone, given_at: Moment.epoch() }
  expect is_allowed("ola", :elder, db => db.approvals.put(key, Private("ola", approval)))
    == (key == own)
}
