// A pattern as apprentices and elders see it, with where each of its sentences stands.
import server/backend { User }
import ../share/sentences { Pick, Sentence, are_all_picks, picks_of, sentence_for, sentences_of }
import ../share/standing { Standing, Status, Tally, standing_of }
import ../share/wording { Wording }
import ./access { Insider, is_due, makes, pattern_at }
import ./account
import ./hand_backs { Note, note_at }
import ./holds { holders_at }
import ./ids
import ./keeps
import ./lineage
import ./rejections { Reference }
import ./state { State }

// A sentence as an elder saw it when she decided on it.
pub data Entry { sentence: Sentence, status: Status }

// A pattern as an elder saw it when she decided on all of it. It has each line's `status` and
// `stays_in_class`, since two can trade standings and leave the tally as it was.
pub data Version {
  id: Text,
  revision: Int,
  wording: Wording,
  statuses: List<Status>,
  staying: List<Bool>,
  tally: Tally,
  note: Note?,
}

// `stays_in_class` says that approving the whole pattern for everyone wouldn't open the sentence.
// `decided_by` is an elder's name, and `reason` is why she rejected it.
pub data Line {
  pick: Pick,
  sentence: Sentence,
  status: Status,
  stays_in_class: Bool,
  decided_by: Text?,
  rejection: Reference?,
  reason: Text,
}

pub fn Line.entry(self) -> Entry { Entry { sentence: @sentence, status: @status } }

pub data Sheet {
  version: Version,
  author_id: Text,
  author: Text,
  changed_at: Moment,
  lines: List<Line>,
}

export query sheet(user: User, db: State, id: Text) -> Sheet {
  sheet_of(db, access.insider(user.role), id)
}

export query may_edit(user: User, db: State, id: Text) -> Bool {
  insider = access.insider(user.role)
  insider.may_edit(user.id, insider.pattern(db, id).0)
}

pub fn sheet_of(db: State, insider: Insider, id: Str) -> Sheet {
  claim succeeds == db.patterns.has(id)
  claim if succeeds { is_current(db, result.version) and result.version.id == id }
  claim if succeeds {
    are_all_picks(result.version.wording, result.lines.map(line => line.pick))
  }

  claim if succeeds {
    result.lines.map(line => line.sentence) == sentences_of(result.version.wording)
  }

  claim if succeeds {
    every line in result.lines {
      is_line_of(db, id, result.version.wording, line) and is_current_entry(db, id, line.entry())
    }
  }

  (author_id, pattern) = insider.pattern(db, id)
  lines = lines_of(db, insider, id, pattern.wording)
  statuses = lines.map(line => line.status)
  version = Version {
    id,
    revision: pattern.revision,
    wording: pattern.wording,
    statuses,
    staying: lines.map(line => line.stays_in_class),
    tally: Tally.of(statuses.map(status => status.standing)),
    note: hand_backs.note_on(db, insider, id, pattern.revision),
  }

  author = account.name_of(db, author_id)
  Sheet { version, author_id, author, changed_at: pattern.changed_at, lines }
}

fn lines_of(db: State, insider: Insider, id: Str, wording: Wording) -> List<Line> {
  claim result.map(line => line.pick) == picks_of(wording)
  claim result.map(line => line.sentence) == sentences_of(wording)
  claim every line in result { sentences_of(wording).has(line.sentence) }
  claim every line in result { is_line_of(db, id, wording, line) }

  context = Context.of(db, insider, id, wording)
  (picks, sentences) = (picks_of(wording), sentences_of(wording))
  List.filled_by(picks.size, i => line_for(db, context, picks[i], sentences[i]))
}

// What all of a pattern's lines need, so that it's only worked out once.
data Context {
  insider: Insider,
  id: Str,
  wording: read Wording,
  kept: List<Sentence>,
  corrections: List<Sentence>,
  texts_to_hold: List<Text>,
}

fn Context.of(db: State, insider: Insider, id: Str, wording: Wording) -> Context {
  claim result.id == id and identical(result.wording, wording) and is_true_of(db, result)

  (kept, corrections) = (keeps.kept_in(db, id, wording), lineage.corrections_in(db, id, wording))
  going_back = kept.filter(it => not corrections.has(it) and not db.rejections.has(ids.text_id(it)))
  texts_to_hold = holds.texts_to_hold(db, going_back.map(ids.text_id))
  Context { insider, id, wording, kept, corrections, texts_to_hold }
}

fn line_for(db: State, context: Context, pick: Pick, sentence: Sentence) -> Line {
  proved require is_true_of(db, context) and sentence == sentence_for(context.wording, pick)
  claim result.pick == pick and result.sentence == sentence
  claim is_line_of(db, context.id, context.wording, result)

  insider = context.insider
  key = ids.approval_key(context.id, sentence)
  text_id = key.0
  approval = db.approvals.get(key)
  rejection = db.rejections.get(text_id)
  holders = db.holds.get(text_id)
  is_held = holders is not none
  standing =
    standing_of(rejection is not none, approval.map(row => insider.open(row).audience), is_held)
  is_kept = standing is :waiting | :for_class and context.kept.has(sentence)
  is_correction = standing is :waiting | :for_class and context.corrections.has(sentence)
  elder_id = if rejection is some(row) { row.owner } else { approval?.owner }
  Line {
    pick,
    sentence,
    status: Status { standing, is_held, is_kept, is_correction },
    stays_in_class: (holders else []).any(holder => holder != :pattern(context.id))
      or (standing is :for_class and (is_correction or not is_held))
      or is_kept
      or context.texts_to_hold.has(text_id),
    decided_by: elder_id.map(elder => account.name_of(db, elder)),
    rejection: rejection.map(row => Reference { text_id, stamp: insider.open(row).stamp }),
    reason: rejection.map(row => insider.open(row).reason) else "",
  }
}

// ## What a sheet should say

// The pattern has just this wording and note, and each of its sentences stands as this says.
pub spec fn is_current(db: State, version: Version) -> Bool {
  (id, wording) = (version.id, version.wording)
  pattern_at(db, id) is some(pattern)
    and pattern.wording == wording
    and pattern.revision == version.revision
    and version.note == note_at(db, id, pattern.revision)
    and version.statuses == sentences_of(wording).map(it => status_in(db, id, wording, it))
    and version.staying == sentences_of(wording).map(it => stays_in_class(db, id, wording, it))
    and version.tally == Tally.of(version.statuses.map(status => status.standing))
}

// The pattern makes this sentence, and it stands as the entry says.
pub spec fn is_current_entry(db: State, id: Str, entry: Entry) -> Bool {
  makes(db, id, entry.sentence)
    and pattern_at(db, id) is some(pattern)
    and entry.status == status_in(db, id, pattern.wording, entry.sentence)
}

spec fn is_line_of(db: State, id: Str, wording: Wording, line: Line) -> Bool {
  line.sentence == sentence_for(wording, line.pick)
    and line.status == status_in(db, id, wording, line.sentence)
    and line.stays_in_class == stays_in_class(db, id, wording, line.sentence)
}

// One that's public or rejected has no mark, since approving its pattern can't take it further.
pub spec fn status_in(db: State, id: Str, wording: Wording, sentence: Sentence) -> Status {
  opaque

  standing = standing_in(db, id, sentence)
  may_be_marked = standing is :waiting | :for_class
  Status {
    standing,
    is_held: db.holds.has(ids.text_id(sentence)),
    is_kept: may_be_marked and keeps.is_kept(db, id, wording, sentence),
    is_correction: may_be_marked and lineage.is_correction(db, id, wording, sentence),
  }
}

// Where learners and visitors find the sentence.
spec fn standing_in(db: State, id: Str, sentence: Sentence) -> Standing {
  if db.rejections.has(ids.text_id(sentence)) { return :rejected }
  key = ids.approval_key(id, sentence)
  if is_due(db, false, key) { return :for_public }
  if is_due(db, true, key) { :for_class } else { :waiting }
}

// Ending this pattern's own hold wouldn't be enough to open the sentence.
spec fn stays_in_class(db: State, id: Str, wording: Wording, sentence: Sentence) -> Bool {
  opaque

  (text_id, status) = (ids.text_id(sentence), status_in(db, id, wording, sentence))
  (any holder in holders_at(db, text_id) { holder != :pattern(id) })
    or (status.standing is :for_class and (not status.is_held or status.is_correction))
    or status.is_kept
    or is_about_to_be_held(db, id, wording, text_id)
}

// Opening the pattern would put a kept sentence with this text back in class, and hold the text.
spec fn is_about_to_be_held(db: State, id: Str, wording: Wording, text_id: Text) -> Bool {
  opaque

  db.approvals.count_in(:under(text_id)) == 0
    and not db.rejections.has(text_id)
    and any sentence: Sentence {
      keeps.is_kept(db, id, wording, sentence)
        and not lineage.is_correction(db, id, wording, sentence)
        and ids.text_id(sentence) == text_id
    }
}

spec fn is_true_of(db: State, context: Context) -> Bool {
  opaque

  (id, wording) = (context.id, context.wording)
  (every sentence: Sentence {
    context.kept.has(sentence) == keeps.is_kept(db, id, wording, sentence)
      and context.corrections.has(sentence) == lineage.is_correction(db, id, wording, sentence)
  })
    and every text_id: Text {
      context.texts_to_hold.has(text_id) == is_about_to_be_held(db, id, wording, text_id)
    }
}
