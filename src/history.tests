// Plays histories of edits and decisions, by people in every role, from screens that may be behind.
// After each step it compares the app with record.tests: whether the call was accepted, where each
// sentence stands, and what learners and visitors are shown.
import calls { Edit, Seen }
import random { Rng }
import tasks
import server/saved_state
import ../share/examples { cat, dog, horse, seeing, who_sees }
import ../share/sentences { Sentence }
import ../share/standing { Audience }
import ../share/wording { Pair, Spelling, Wording }
import ./approvals
import ./collection
import ./direct { Person, plan_of, save, sheet_of }
import ./hand_backs
import ./patterns
import ./record { Record, Written }
import ./rejections
import ./review { Sheet }
import ./roles { Role }
import ./state { State }
import ./topics

type Slot = Int where 0 <= it <= 2
type Position = Int where 0 <= it <= 3
type Frame = plain | exclaimed | corrected | two_blanks

table Topic  | text: Str {
  animals    | "Animals"
  lower_case | "animals"
  seeing     | "Seeing"
}

// `approve`, `withdraw`, `reject` and `take_back` are about the sentences at some positions.
// `toggle` ticks or unticks one pair, and `rename` is of the pattern's whole topic.
type Action =
  | write(Frame, Bool, Bool)
  | toggle(Position)
  | delete
  | approve_all(Audience)
  | approve(List<Position>, Audience)
  | withdraw(List<Position>)
  | reject(List<Position>)
  | take_back(List<Position>)
  | hand_back
  | rename(Topic)

// `lag` is how many changes have been saved since the person's screen was drawn.
data Step { person: Person, slot: Slot, action: Action, lag: u8 = 0 }

test "the app agrees with the record, whatever anyone does" (steps: List<Step>) {
  set_time_limit(120s)
  var past = [opening()].list()
  for step in steps { _ = take_step(edit past, step) }
}

// Most of the steps above are refused, so these histories are weighted to get further.
test "the app agrees with the record through long histories" (seed: u32) {
  set_time_limit(120s)
  var past = [opening()].list(), rng = random.new(seed)
  for _ in 0..60 { _ = take_step(edit past, likely_step(edit rng)) }
  expect past.size > 10
}

test "the app agrees with the record, whichever two changes an elder's screen has missed" {
  set_time_limit(120s)
  var start = [opening()].list()
  expect take_step(edit start, Step { person: :edna, slot: 0, action: :reject([0]) })
  expect take_step(edit start, Step { person: :edna, slot: 1, action: :approve([2], :classroom) })
  missed: List<(Slot, Action)> = [
    (0, :take_back([0])),
    (0, :reject([1])),
    (0, :approve([1], :classroom)),
    (0, :withdraw([1])),
    (0, :write(:plain, true, false)),
    (0, :write(:plain, true, true)),
    (0, :write(:corrected, true, true)),
    (0, :delete),
    (0, :hand_back),
    (0, :rename(:seeing)),
    (1, :approve([2], :everyone)),
    (1, :approve_all(:classroom)),
  ]

  for first in missed {
    for second in missed {
      var past = copy start
      for (slot, action) in [first, second] {
        _ = take_step(edit past, Step { person: :edna, slot, action })
      }

      lag = u8(past.size - start.size)
      for action in [
        Action.approve_all(:everyone),
        :approve([1], :everyone),
        :take_back([0]),
        :rename(:seeing),
      ] {
        var tried = copy past
        _ = take_step(edit tried, Step { person: :ola, slot: 0, action, lag })
      }
    }
  }
}

test "the app agrees with the record, whichever pairs have changed since an elder looked" {
  set_time_limit(120s)
  var start = [opening()].list()
  decided: Action =
    each(:hand_back, :approve_all(:classroom), :approve_all(:everyone), :reject([0]))
  expect take_step(edit start, Step { person: :edna, slot: 1, action: :toggle(3) })
  expect take_step(edit start, Step { person: :edna, slot: 1, action: decided })
  for first in Position(0)..=3 {
    for second in Position(0)..=3 {
      var past = copy start
      for position in [first, second] {
        _ = take_step(edit past, Step { person: :bo, slot: 1, action: :toggle(position) })
      }

      for lag in [0, u8(past.size - start.size)] {
        for action in [
          Action.approve_all(:everyone),
          :approve([0], :everyone),
          :reject([0, 1, 2]),
        ] {
          var tried = copy past
          _ = take_step(edit tried, Step { person: :ola, slot: 1, action, lag })
        }
      }
    }
  }
}

// ## One step

// `ids` has the app's id for each pattern of the record, and `slots` says which ones steps act on.
data World {
  db: State = State {},
  record: Record = Record {},
  ids: List<Text> = [],
  slots: List<Int>,
}

fn opening() -> World {
  var world = World { slots: [0, 0, 0] }
  expect add(edit world, :ann, 0, seeing())
  expect add(edit world, :bo, 1, who_sees([dog, cat]))
  expect add(edit world, :edna, 2, wording_for(:exclaimed, true, false))
  world
}

// Returns whether the call was accepted.
fn take_step(edit past: List<World>, step: Step) -> Bool {
  screen = copy past[max(0, past.size - 1 - step.lag)]
  var world = copy past[past.size - 1]
  pattern = screen.slots[step.slot]
  if screen.record.patterns[pattern].wording is none {
    :write(frame, has_dog, has_cat) = step.action else return false
    if not add(edit world, step.person, step.slot, wording_for(frame, has_dog, has_cat)) {
      return false
    }
  } else {
    sheet = sheet_of(screen.db, screen.ids[pattern])
    is_accepted = save(
      edit world.db,
      step.person,
      (db, tx) => call(edit db, edit tx, screen, sheet, step.action),
    )
    expect is_accepted == should_accept(world.record, screen.record, pattern, step)
    if not is_accepted { return false }
    write_down(edit world.record, screen.record, pattern, step)
    if step.action is :approve_all(:everyone) { check_what_stayed(world, screen.record, pattern) }
  }

  compare(world)
  past.push(world)
  true
}

fn add(edit world: World, person: Person, slot: Slot, wording: Wording) -> Bool {
  var id = ""
  is_accepted =
    save(edit world.db, person, (db, tx) => { id = patterns.add(edit db, edit tx, wording) })
  expect is_accepted == (person.role is not :learner)
  if not is_accepted { return false }
  world.slots[slot] = world.ids.size
  world.ids.push(id)
  world.record.patterns.push(Written { author: person.name, wording })
  true
}

fn compare(world: World) {
  for pattern, written in world.record.patterns {
    expect world.db.patterns.get(world.ids[pattern])?.owner
      == written.wording.map(_ => copy written.author)
    if written.wording is none { continue }
    sheet = sheet_of(world.db, world.ids[pattern])
    expect sheet.version.wording == written.wording
    expect sheet.version.note.map(note => (note.text, note.is_answered))
      == written.note.map(((text, edits)) => (copy text, edits != written.edits))
    expect sheet.lines.map(line => (line.sentence, line.status.standing, line.stays_in_class))
      == world.record.overview(pattern)
    expect sheet.lines.all(
      line => (line.status.is_kept, line.status.is_correction)
        == world.record.marks(pattern, line.sentence)
    )
  }

  public = world.record.shown(is_in_class: false)
  for role in [Role.newcomer, Role.learner] {
    cards = collection.cards_for(world.db, role.rank())
    allowed = world.record.shown(is_in_class: role is :learner)
    expect Set.of(cards.map(card => card.sentence)) == allowed and cards.size == allowed.size
    expect cards.all(card => card.is_public == public.has(card.sentence))
  }
}

// Just the sentences that her screen said would stay in class have done so.
fn check_what_stayed(world: World, seen: Record, pattern: Int) {
  for i, line in sheet_of(world.db, world.ids[pattern]).lines {
    (_, standing, would_stay) = seen.overview(pattern)[i]
    if standing is :rejected { continue }
    if standing is :waiting and seen.is_correction(pattern, line.sentence) {
      expect line.status.standing is :waiting
      continue
    }

    expect line.status.standing == if would_stay { :for_class } else { :for_public }
  }
}

// ## What the page would send

fn call(edit db: State, edit tx: saved_state.Tx, screen: World, sheet: Sheet, action: Action) {
  (id, version) = (sheet.version.id, Seen.of(sheet.version))
  lines = chosen(sheet.lines, action)
  entries = Seen.of(lines.map(line => line.entry()))
  match action {
    :write(frame, has_dog, has_cat) => {
      change = Edit.of(sheet.version.wording, wording_for(frame, has_dog, has_cat))
      _ = patterns.update(edit db, edit tx, id, change)
    }
    :toggle(position) => {
      change = Edit.of(sheet.version.wording, toggled(sheet.version.wording, position))
      _ = patterns.update(edit db, edit tx, id, change)
    }
    :delete => patterns.delete(edit db, edit tx, version)
    :approve_all(audience) => approvals.approve_pattern(edit db, edit tx, version, audience)
    :approve(_, audience) => approvals.approve(edit db, edit tx, id, entries, audience)
    :withdraw(_) => approvals.withdraw(edit db, edit tx, id, entries)
    :reject(_) => rejections.reject(edit db, edit tx, lines.map(line => line.sentence), "")
    :take_back(_) =>
      rejections.take_back(edit db, edit tx, Seen.of(lines.filter_map(line => line.rejection)))
    :hand_back => hand_backs.hand_back(edit db, edit tx, version, "From {tx.user_id}")
    :rename(to) => topics.rename(
      edit db,
      edit tx,
      Seen.of(plan_of(screen.db, sheet.version.wording.topic, to.text)),
    )
  }
}

fn chosen<T: Copy>(all: [T], action: Action) -> List<T> {
  positions = match action {
    :approve(some_of, _) | :withdraw(some_of) | :reject(some_of) | :take_back(some_of) => some_of
    else => return all
  }

  positions[..min(3, positions.size)].map(position => all[position % all.size])
}

// ## What should happen

fn should_accept(now: Record, seen: Record, pattern: Int, step: Step) -> Bool {
  (written, role) = (now.patterns[pattern], step.person.role)
  may_edit = role is :elder | :coordinator or written.author == step.person.name
  is_all_as_seen = written == seen.patterns[pattern]
    and now.overview(pattern) == seen.overview(pattern)
    and now.unheld(pattern) == seen.unheld(pattern)
    and seen.sentences(pattern).all(it => now.marks(pattern, it) == seen.marks(pattern, it))
  sentences = chosen(seen.sentences(pattern), step.action)
  are_as_seen = written.wording is not none and sentences.all(sentence => {
    now.sentences(pattern).has(sentence)
      and now.standing(pattern, sentence) == seen.standing(pattern, sentence)
      and now.holders(sentence).is_empty() == seen.holders(sentence).is_empty()
      and now.marks(pattern, sentence) == seen.marks(pattern, sentence)
  })

  rejected = sentences.filter(sentence => seen.rejection(sentence) is not none)
  match step.action {
    :write(_, _, _) => may_edit and written.wording == seen.patterns[pattern].wording
    :toggle(position) => may_edit
      and written.wording == seen.patterns[pattern].wording
      and written.wording is some(wording)
      and has_no_lone_word(toggled(wording, position))
    :delete => may_edit and is_all_as_seen
    :rename(to) => role is :elder | :coordinator
      and now.told(seen.topic(pattern), to.text) == seen.told(seen.topic(pattern), to.text)
    _ if role is not :elder => false
    :approve_all(_) | :hand_back => is_all_as_seen
    :approve(_, _) => are_as_seen and rejected.is_empty()
    :withdraw(_) => are_as_seen
    :reject(_) => true
    :take_back(_) => rejected.all(sentence => now.rejection(sentence) == seen.rejection(sentence))
  }
}

fn has_no_lone_word(wording: Wording) -> Bool {
  ticked = wording.pairs else return true
  wording.first_words.all(word => ticked.any(pair => pair.first == word.id))
    and wording.second_words.all(word => ticked.any(pair => pair.second == word.id))
}

// A decision is about the sentences on the person's screen, and about no others.
fn write_down(edit record: Record, seen: Record, pattern: Int, step: Step) {
  sentences = chosen(seen.sentences(pattern), step.action)
  rejected = sentences.filter(sentence => seen.rejection(sentence) is not none)
  left = sentences.filter(it => not rejected.has(it) and not seen.is_correction(pattern, it))
  match step.action {
    :write(frame, has_dog, has_cat) => record.rewrite(pattern, wording_for(frame, has_dog, has_cat))
    :toggle(position) =>
      record.rewrite(pattern, seen.patterns[pattern].wording.map(it => toggled(it, position)))
    :delete => record.rewrite(pattern, none)
    :rename(to) => record.rename(seen.topic(pattern), to.text)
    :approve_all(audience) => {
      record.patterns[pattern].note = none
      if audience is :everyone { return write_down_opening(edit record, seen, pattern, left) }
      record.note(pattern, left, :approved(audience, true))
    }
    :approve(_, audience) => record.note(pattern, sentences, :approved(audience, false))
    :withdraw(_) => record.note(pattern, sentences, :ended)
    :reject(_) => record.note(pattern, sentences, :rejected)
    :take_back(_) => record.note(pattern, rejected, :taken_back)
    :hand_back =>
      record.patterns[pattern].note = ("From {step.person.name}", seen.patterns[pattern].edits)
  }
}

fn write_down_opening(edit record: Record, seen: Record, pattern: Int, left: [Sentence]) {
  before = copy record
  kept = left.filter(it => seen.is_kept(pattern, it))
  staying = seen.unheld(pattern).filter(it => seen.standing(pattern, it) is :for_class)
  opened = left.filter(it => not staying.has(it) and not kept.has(it))
  record.note(pattern, opened, :approved(:everyone, true))
  for sentence in kept.filter(it => seen.standing(pattern, it) is :waiting) {
    record.note(pattern, [sentence], :left_in_class(not before.has_approved(sentence)))
  }
}

// ## What's tried

fn likely_step(edit rng: Rng) -> Step {
  audience = Audience.all[rng.below(2)]
  positions = List.filled_by(1 + rng.below(2), _ => Position(rng.below(4)))
  action: Action = match rng.below(26) {
    0..=3 => :write(Frame.all[rng.below(4)], rng.chance(0.7), rng.chance(0.7))
    4 => :delete
    5..=8 => :approve_all(audience)
    9..=12 => :approve(positions, audience)
    13 => :withdraw(positions)
    14..=15 => :reject(positions)
    16..=18 => :take_back(positions)
    19..=22 => :toggle(positions[0])
    23..=24 => :rename(Topic.all[rng.below(3)])
    else => :hand_back
  }

  is_an_elder =
    action is not :write(_, _, _) | :toggle(_) | :delete | :rename(_) and rng.chance(0.8)
  Step {
    person: Person.all[rng.below(if is_an_elder { 2 } else { Person.all.size })],
    slot: Slot(rng.below(3)),
    action,
    lag: if rng.chance(0.6) { 0 } else { u8(1 + rng.below(4)) },
  }
}

fn wording_for(frame: Frame, has_dog: Bool, has_cat: Bool) -> Wording {
  var animals = List<Spelling>()
  if has_dog { animals.push(dog) }
  if has_cat { animals.push(cat) }
  if animals.is_empty() { animals.push(horse) }
  exclaimed = Spelling {
    syllabary: "[1]  ᏥᎪᏩᏘᎭ!",
    phonetics: "[1] tsigowatiha!",
    english: "A [1]!",
  }

  corrected = Spelling {
    ..seeing().frame,
    syllabary: "[1] ᏥᎪᏩᏘᎭᎢ.",
    phonetics: "[1] tsigowatihai.",
  }

  match frame {
    :plain => seeing(animals)
    :exclaimed => Wording { ..seeing(animals), frame: exclaimed }
    :corrected => Wording { ..seeing(animals), frame: corrected }
    :two_blanks => who_sees(animals)
  }
}

// A word's id is its position in these patterns.
fn toggled(wording: Wording, position: Position) -> Wording {
  width = wording.second_words.size
  count = wording.first_words.size * width
  var ticked = List<Pair>()
  for n in 0..count {
    pair = Pair { first: n / width, second: n % width }
    was_ticked = wording.pairs?.has(pair) else true
    if was_ticked != (n == position) { ticked.push(pair) }
  }

  Wording { ..wording, pairs: if ticked.size == count { none } else { ticked } }
}
