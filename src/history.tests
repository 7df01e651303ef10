// Plays generated histories of edits and decisions, and compares what learners and visitors are
// shown with an answer that's worked out from the history alone. In these examples two sentences
// have the same Cherokee text just when they have the same phonetics, apart from the final mark.
import calls { Edit, Seen }
import server/backend { Tx }
import server/saved_state
import ../share/examples { cat, dog, horse, seeing, who_sees }
import ../share/sentences { Sentence }
import ../share/standing { Audience }
import ../share/wording { Spelling, Wording }
import ./access
import ./approvals
import ./collection
import ./patterns
import ./rejections
import ./review { Line, Sheet }
import ./roles { Role }
import ./state { State }

type Slot = Int where 0 <= it <= 1
type Position = Int where 0 <= it <= 3
type Frame = plain | exclaimed | two_blanks

type Step =
  | rewrite(Frame, Bool, Bool)
  | approve_all(Audience)
  | approve(Position, Audience)
  | withdraw(Position)
  | reject(Position)
  | take_back(Position)

// What happened to one sentence of one pattern. An approval says whether it was of the whole
// pattern.
type Outcome = approved(Audience, Bool) | ended | rejected
data Event { slot: Slot, sentence: Sentence, outcome: Outcome }

test "learners and visitors see just what the history allows" (steps: List<(Slot, Step)>) {
  set_time_limit(120s)
  var db = State {}, history = List<Event>()
  var tx = saved_state.fake_tx("edna", Moment.epoch(), Role.elder.rank())
  ids = [patterns.add(edit db, edit tx, seeing()), patterns.add(edit db, edit tx, who_sees([dog]))]

  for (slot, step) in steps {
    before = copy db
    for (sentence, outcome) in take_step(edit db, edit tx, ids[slot], step) {
      history.push(Event { slot, sentence, outcome })
    }

    saved_state.run_rules(before, db, edit tx)
    expect tx.broken_rule is none
    for role in [Role.newcomer, Role.learner] {
      shown = collection.cards_for(db, role.rank()).map(card => card.sentence)
      expect Set.of(shown) == allowed_by(history, is_in_class: role is :learner)
    }
  }
}

// ## The answer

fn allowed_by(history: [Event], is_in_class: Bool) -> Set<Sentence> {
  var allowed = Set<Sentence>()
  for i, event in history {
    :approved(audience, _) = event.outcome else continue
    if history[i + 1..].any(later => replaces(later, event)) { continue }
    if is_in_class or (audience is :everyone and not is_kept_for_class(history, event)) {
      allowed.add(event.sentence)
    }
  }

  allowed
}

fn replaces(later: Event, event: Event) -> Bool {
  (later.slot == event.slot and later.sentence == event.sentence)
    or (later.outcome is :rejected and is_same_text(later, event))
}

fn is_kept_for_class(history: [Event], event: Event) -> Bool {
  about_text = history.filter(other => is_same_text(other, event))
  for i, kept in about_text {
    :approved(:classroom, was_whole) = kept.outcome else continue
    is_opened = about_text[i + 1..].any(later => match later.outcome {
      :approved(:everyone, is_whole) => not is_whole or (was_whole and later.slot == kept.slot)
      else => false
    })

    if not is_opened { return true }
  }

  false
}

fn is_same_text(a: Event, b: Event) -> Bool {
  a.sentence.spelling.phonetics.replace("!", ".") == b.sentence.spelling.phonetics.replace("!", ".")
}

// ## The steps

fn take_step(edit db: State, edit tx: Tx, id: Text, step: Step) -> List<(Sentence, Outcome)> {
  sheet = sheet_of(db, id)
  match step {
    :rewrite(frame, has_dog, has_cat) => {
      change = Edit.of(sheet.wording, wording_for(frame, has_dog, has_cat))
      _ = patterns.update(edit db, edit tx, id, change)
      kept = sheet_of(db, id).lines.map(line => line.entry.sentence)
      outcomes(sheet.lines.filter(line => not kept.has(line.entry.sentence)), :ended)
    }
    :approve_all(audience) => {
      approvals.approve_pattern(edit db, edit tx, Seen.of(sheet.version), audience)
      outcomes(sheet.lines.filter(line => line.rejection is none), :approved(audience, true))
    }
    :approve(position, audience) => {
      line = line_at(sheet, position)
      if line.rejection is not none { return [] }
      approvals.approve(edit db, edit tx, id, Seen.of([line.entry]), audience)
      outcomes([line], :approved(audience, false))
    }
    :withdraw(position) => {
      approvals.withdraw(edit db, edit tx, id, Seen.of([line_at(sheet, position).entry]))
      outcomes([line_at(sheet, position)], :ended)
    }
    :reject(position) => {
      rejections.reject(edit db, edit tx, [line_at(sheet, position).entry.sentence], "")
      outcomes([line_at(sheet, position)], :rejected)
    }
    :take_back(position) => {
      rejection = line_at(sheet, position).rejection else return []
      rejections.take_back(edit db, edit tx, Seen.of([rejection]))
      []
    }
  }
}

fn wording_for(frame: Frame, has_dog: Bool, has_cat: Bool) -> Wording {
  var animals = List<Spelling>()
  if has_dog { animals.push(dog) }
  if has_cat { animals.push(cat) }
  if animals.is_empty() { animals.push(horse) }
  exclaimed = Spelling {
    syllabary: "[1]  ᏥᎪᏩᏘᎭ!",
    phonetics: "[1] tsigowatiha!",
    english: "A [1]!",
  }

  match frame {
    :plain => seeing(animals)
    :exclaimed => Wording { ..seeing(animals), frame: exclaimed }
    :two_blanks => who_sees(animals)
  }
}

fn sheet_of(db: State, id: Str) -> Sheet {
  review.sheet_of(db, access.insider(Role.elder.rank()), id)
}

fn line_at(sheet: Sheet, position: Position) -> Line { sheet.lines[position % sheet.lines.size] }

fn outcomes(lines: [Line], outcome: Outcome) -> List<(Sentence, Outcome)> {
  lines.map(line => (line.entry.sentence, outcome))
}
