// Plays histories against the harm that must never happen. It knows a sentence as two words of a
// pattern, as the elder does, and nothing of holds or how the app remembers.
import calls { Edit, Seen }
import random { Rng }
import ../share/examples { cat, dog, he_sees, she_sees }
import ../share/sentences { Sentence }
import ../share/standing { Audience }
import ../share/wording { Pair, Spelling, Word, Wording }
import ./approvals
import ./collection
import ./direct { save, sheet_of }
import ./ids
import ./patterns
import ./rejections { Reference }
import ./roles { Role }
import ./state { State }

// The first two are for blank 1.
const stems: List<Spelling> = [dog, cat, he_sees, she_sees]

// A word that's typed again gets a new `id`.
data Typed { id: Int, spelling: Spelling, is_listed: Bool = true }

// Two positions in `stems`.
type Words = (Int, Int)

// `kept` has those that she has marked "Class only", and hasn't marked "Public" since. `spelled`
// has each line of syllabary that two words have made since she last did either.
data Written {
  id: Text = "",
  topic: Text,
  frame: Spelling = Spelling { syllabary: "[1] [2].", phonetics: "[1] [2].", english: "[2] [1]." },
  typed: List<Typed> = List.filled_by(4, id => Typed { id, spelling: stems[id] }),
  unticked: Words? = none,
  kept: Set<Words> = Set(),
  spelled: Set<(Words, Text)> = Set(),
}

// The rejections that stand, by their line of syllabary.
type Rejected = Map<Text, Reference>

fn Written.made(self) -> List<Words> {
  all: List<Words> = [(0, 2), (0, 3), (1, 2), (1, 3)]
  all.filter(it => @typed[it.0].is_listed and @typed[it.1].is_listed and @unticked != it)
}

fn Written.wording(self) -> Wording {
  Wording {
    topic: @topic,
    frame: @frame,
    first_words: listed(@typed[..2]),
    second_words: listed(@typed[2..]),
    pairs: @made().map(it => Pair { first: @typed[it.0].id, second: @typed[it.1].id }),
  }
}

fn listed(typed: [Typed]) -> List<Word> {
  typed.filter(it => it.is_listed).map(it => Word { id: it.id, spelling: it.spelling })
}

test "approving a whole pattern never undoes what she decided on one sentence" (seed: u32) {
  set_time_limit(120s)
  var db = State {}, rng = random.new(seed), rejected: Rejected = Map()
  var both: List<Written> = [Written { topic: "Anmals" }, Written { topic: "Seeing" }]
  for edit written in both { written.id = direct.add(edit db, written.wording()) }

  for _ in 0..50 {
    edit written = both[if rng.chance(0.75) { 0 } else { 1 }]
    for i, line in sheet_of(db, written.id).lines {
      _ = written.spelled.add((written.made()[i], line.sentence.spelling.syllabary))
    }

    audience: Audience = if rng.chance(0.7) { :everyone } else { :classroom }
    match rng.below(16) {
      0..=2 => decide_on_one(edit db, edit written, edit rng)
      3..=6 => approve_all(edit db, written, rejected, audience)
      7..=8 => reject_or_take_back(edit db, written, edit rejected, edit rng)
      else => change(edit db, edit written, edit rng)
    }

    for checked in both {
      for i, line in sheet_of(db, checked.id).lines {
        expect not (checked.kept.has(checked.made()[i]) and line.status.standing is :for_public)
      }
    }
  }
}

fn decide_on_one(edit db: State, edit written: Written, edit rng: Rng) {
  position = rng.below(written.made().size)
  (words, line) = (written.made()[position], sheet_of(db, written.id).lines[position])
  if line.status.standing is :rejected { return }
  (id, seen) = (copy written.id, Seen.of([line.entry()].list()))
  audience: Audience? = if rng.chance(0.2) { none } else { Audience.all[rng.below(2)] }
  expect save(edit db, :edna, (draft, tx) => match audience {
    some(chosen) => approvals.approve(edit draft, edit tx, id, seen, chosen)
    none => approvals.withdraw(edit draft, edit tx, id, seen)
  })

  if audience is some(:classroom) { _ = written.kept.add(words) }
  if audience is some(:everyone) { _ = written.kept.swap_remove(words) }
  if audience is not none { written.spelled.retain(it => it.0 != words) }
}

// She may reject a sentence from a screen that's behind, however far.
fn reject_or_take_back(edit db: State, written: Written, edit rejected: Rejected, edit rng: Rng) {
  syllabary = written.spelled.keys()[rng.below(written.spelled.size)].1
  sentence = Sentence { topic: "", spelling: Spelling { ..dog, syllabary } }
  standing = rejected.swap_remove(syllabary)
  expect save(edit db, :edna, (draft, tx) => match standing {
    some(reference) => rejections.take_back(edit draft, edit tx, Seen.of([reference].list()))
    none => rejections.reject(edit draft, edit tx, [sentence], "")
  })

  text_id = ids.text_id(sentence)
  if db.rejections.get(text_id) is some(row) {
    stamp = direct.as_elder().open(row).stamp
    rejected[syllabary] = Reference { text_id, stamp }
  }
}

fn approve_all(edit db: State, written: Written, rejected: Rejected, audience: Audience) {
  (told, public) = (sheet_of(db, written.id), collection.cards_for(db, Role.newcomer.rank()))
  direct.approve_pattern(edit db, written.id, audience)

  // A rejected sentence and its corrections reach nobody new. Of the rest, just those that she was
  // told of stay in class.
  for i, line in sheet_of(db, written.id).lines {
    was = told.lines[i].status.standing
    is_out = written.spelled.keys().any(it => it.0 == written.made()[i] and rejected.has(it.1))
    is_for_class = audience is :classroom or told.lines[i].stays_in_class
    if is_out and was is not :for_public { expect line.status.standing == was }
    if not is_out or was.is_approved() {
      expect line.status.standing == if is_for_class { :for_class } else { :for_public }
    }
  }

  // Keeping a sentence back takes no other from visitors.
  if audience is :everyone {
    still_public = collection.cards_for(db, Role.newcomer.rank()).map(card => card.sentence)
    expect public.all(card => still_public.has(card.sentence))
  }
}

fn change(edit db: State, edit written: Written, edit rng: Rng) {
  var edited = copy written
  word = rng.below(4)
  match rng.below(9) {
    0 => return rename(edit db, edit written, "Topic {rng.below(1 << 30)}")
    1 => edited.unticked = if written.unticked is none { (word % 2, 2 + word / 2) } else { none }
    2..=3 => {
      edited.typed[word].is_listed = not written.typed[word].is_listed
      edited.typed[word].id = rng.below(1 << 50)
    }
    4 => edited.frame.english = toggled(written.frame.english, "!")
    5..=6 => {
      line = written.frame.syllabary.strip_suffix(".") else panic("the line ends with a full stop")
      edited.frame.syllabary = "{toggled(line, "Ꭲ")}."
    }
    _ if not written.typed[word].is_listed => return
    7 => edited.typed[word].spelling.syllabary =
      toggled(written.typed[word].spelling.syllabary, "Ꮝ")
    else => edited.typed[word].spelling.english = toggled(written.typed[word].spelling.english, "x")
  }

  // It's refused if that leaves a word with no pair.
  saving = Edit.of(sheet_of(db, written.id).version.wording, edited.wording())
  is_saved = save(edit db, :ann, (draft, tx) => {
    _ = patterns.update(edit draft, edit tx, edited.id, saving)
  })

  if is_saved { written = edited }
}

// Adds this ending once or twice, and then takes it off, so that an earlier spelling comes back.
fn toggled(text: Str, ending: Str) -> Text {
  text.strip_suffix(ending.repeat(2)) else "{text}{ending}"
}

fn rename(edit db: State, edit written: Written, to: Str) {
  direct.rename(edit db, :cora, written.topic, to)
  written.topic = to
}
