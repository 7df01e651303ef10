// A pattern as apprentices and elders see it, with where each of its sentences stands.
import server/backend { User }
import ../share/sentences { Pick, Sentence, are_all_picks, picks_of, sentence_for, sentences_of }
import ../share/standing { Standing, Tally, standing_of }
import ../share/wording { Wording }
import ./access { Insider, is_due, makes, pattern_at }
import ./account
import ./hand_backs { Note, note_at }
import ./ids
import ./keeps
import ./lineage
import ./rejections { Reference }
import ./state { Holder, State }

// A sentence as an elder saw it when she decided on it. `is_held` says that its text is held,
// by this pattern or another, and `is_kept` that she kept this very sentence by itself.
// `is_correction` says that what it was before an edit stands rejected.
pub data Entry {
  sentence: Sentence,
  standing: Standing,
  is_held: Bool,
  is_kept: Bool,
  is_correction: Bool,
}

// A pattern as an elder saw it when she decided on all of it. It has a mark for each sentence,
// since two can trade standings and leave the tally as it was.
pub data Version {
  id: Text,
  revision: Int,
  wording: Wording,
  marks: List<Mark>,
  tally: Tally,
  note: Note?,
}

// The parts of a Line that say what approving the whole pattern would do with its sentence.
pub data Mark {
  pick: Pick,
  standing: Standing,
  is_held: Bool,
  is_kept: Bool,
  is_correction: Bool,
  stays_in_class: Bool,
}

// `stays_in_class` says that approving this whole pattern for everyone would leave the sentence in
// class. `decided_by` is an elder's name, and `reason` is why she rejected it.
pub data Line {
  pick: Pick,
  entry: Entry,
  stays_in_class: Bool,
  decided_by: Text?,
  rejection: Reference?,
  reason: Text,
}

pub data Sheet {
  version: Version,
  wording: Wording,
  author_id: Text,
  author: Text,
  changed_at: Moment,
  lines: List<Line>,
}

export query sheet(user: User, db: State, id: Text) -> Sheet {
  sheet_of(db, access.insider(user.role), id)
}

export query may_edit(user: User, db: State, id: Text) -> Bool {
  insider = access.insider(user.role)
  insider.may_edit(user.id, insider.pattern(db, id).0)
}

pub fn sheet_of(db: State, insider: Insider, id: Str) -> Sheet {
  claim succeeds == db.patterns.has(id)
  claim if succeeds { is_current(db, result.version) and result.version.id == id }
  claim if succeeds {
    result.wording == result.version.wording and result.version.marks == result.lines.map(mark_of)
  }

  claim if succeeds {
    are_all_picks(result.wording, result.lines.map(line => line.pick))
  }

  claim if succeeds {
    every line in result.lines {
      line.entry.sentence == sentence_for(result.wording, line.pick)
        and is_current_entry(db, id, line.entry)
    }
  }

  claim if succeeds {
    result.lines.map(line => line.entry.sentence) == sentences_of(result.wording)
  }

  (author_id, pattern) = insider.pattern(db, id)
  lines = lines_of(db, insider, id, pattern.wording)
  marks = lines.map(mark_of)
  tally = Tally.of(marks.map(mark => mark.standing))
  note = hand_backs.note_on(db, insider, id, pattern.revision)
  Sheet {
    version: Version {
      id,
      revision: pattern.revision,
      wording: pattern.wording,
      marks,
      tally,
      note,
    },
    wording: pattern.wording,
    author_id,
    author: account.name_of(db, author_id),
    changed_at: pattern.changed_at,
    lines,
  }
}

// The pattern has just this wording and note, and each of its sentences stands as it's marked.
pub spec fn is_current(db: State, version: Version) -> Bool {
  pattern_at(db, version.id) is some(pattern)
    and pattern.wording == version.wording
    and pattern.revision == version.revision
    and version.note == note_at(db, version.id, pattern.revision)
    and version.marks.map(mark => mark.pick) == picks_of(version.wording)
    and version.tally == Tally.of(version.marks.map(mark => mark.standing))
    and every mark in version.marks {
      sentence = sentence_for(version.wording, mark.pick)
      mark.standing == standing_in(db, version.id, sentence)
        and mark.is_held == db.holds.has(ids.text_id(sentence))
        and mark.is_kept == is_marked_kept(db, version.id, version.wording, sentence)
        and mark.is_correction == is_marked_correction(db, version.id, version.wording, sentence)
        and mark.stays_in_class == stays_in_class(db, version.id, version.wording, sentence)
    }
}

// The pattern makes this sentence, and it stands as the entry says.
pub spec fn is_current_entry(db: State, pattern_id: Str, entry: Entry) -> Bool {
  makes(db, pattern_id, entry.sentence)
    and entry.standing == standing_in(db, pattern_id, entry.sentence)
    and entry.is_held == db.holds.has(ids.text_id(entry.sentence))
    and pattern_at(db, pattern_id) is some(pattern)
    and entry.is_kept == is_marked_kept(db, pattern_id, pattern.wording, entry.sentence)
    and entry.is_correction == is_marked_correction(db, pattern_id, pattern.wording, entry.sentence)
}

// One that's public or rejected has no mark, since approving its pattern can't take it further.
pub spec fn is_marked_kept(db: State, id: Str, wording: Wording, sentence: Sentence) -> Bool {
  opaque

  standing_in(db, id, sentence) is :waiting | :for_class
    and keeps.is_kept(db, id, wording, sentence)
}

pub spec fn is_marked_correction(db: State, id: Str, wording: Wording, sentence: Sentence) -> Bool {
  opaque

  standing_in(db, id, sentence) is :waiting | :for_class
    and lineage.is_correction(db, id, wording, sentence)
}

// Where learners and visitors find the sentence.
pub spec fn standing_in(db: State, pattern_id: Str, sentence: Sentence) -> Standing {
  if db.rejections.has(ids.text_id(sentence)) { return :rejected }
  key = ids.approval_key(pattern_id, sentence)
  if is_due(db, false, key) { return :for_public }
  if is_due(db, true, key) { :for_class } else { :waiting }
}

// Something other than this pattern's own hold would leave the sentence in class.
pub spec fn stays_in_class(
  db: State,
  pattern_id: Str,
  wording: Wording,
  sentence: Sentence,
) -> Bool {
  text_id = ids.text_id(sentence)
  (any holder in holders_at(db, text_id) { holder != :pattern(pattern_id) })
    or (standing_in(db, pattern_id, sentence) is :for_class
      and (not db.holds.has(text_id) or lineage.is_correction(db, pattern_id, wording, sentence)))
    or is_marked_kept(db, pattern_id, wording, sentence)
    or is_about_to_be_held(db, pattern_id, wording, text_id)
}

// Opening the pattern would put a kept sentence with this text back in class, and hold the text.
spec fn is_about_to_be_held(db: State, id: Str, wording: Wording, text_id: Text) -> Bool {
  opaque

  db.approvals.count_in(:under(text_id)) == 0
    and not db.rejections.has(text_id)
    and any sentence: Sentence {
      keeps.is_kept(db, id, wording, sentence)
        and not lineage.is_correction(db, id, wording, sentence)
        and ids.text_id(sentence) == text_id
    }
}

pub spec fn holders_at(db: State, text_id: Str) -> List<Holder> { db.holds.row(text_id) else [] }

pub fn mark_of(line: Line) -> Mark {
  Mark {
    pick: line.pick,
    standing: line.entry.standing,
    is_held: line.entry.is_held,
    is_kept: line.entry.is_kept,
    is_correction: line.entry.is_correction,
    stays_in_class: line.stays_in_class,
  }
}

// What she decided on a pattern's sentences before, which outlasts their approvals.
data Past { kept: List<Sentence>, corrections: List<Sentence>, texts_to_hold: List<Text> }

fn past_of(db: State, id: Str, wording: Wording) -> Past {
  claim is_past_of(db, id, wording, result)

  (kept, corrections) = (keeps.kept_in(db, id, wording), lineage.corrections_in(db, id, wording))
  left = kept.filter(it => not corrections.has(it) and not db.rejections.has(ids.text_id(it)))
  Past { texts_to_hold: keeps.texts_to_hold(db, left.map(ids.text_id)), kept, corrections }
}

spec fn is_past_of(db: State, id: Str, wording: Wording, past: Past) -> Bool {
  opaque

  (every sentence: Sentence {
    past.kept.has(sentence) == keeps.is_kept(db, id, wording, sentence)
      and past.corrections.has(sentence) == lineage.is_correction(db, id, wording, sentence)
  })
    and every text_id: Text {
      past.texts_to_hold.has(text_id) == is_about_to_be_held(db, id, wording, text_id)
    }
}

fn lines_of(db: State, insider: Insider, id: Str, wording: Wording) -> List<Line> {
  claim result.map(line => line.pick) == picks_of(wording)
  claim result.map(line => line.entry.sentence) == sentences_of(wording)
  claim every line in result { sentences_of(wording).has(line.entry.sentence) }
  claim every line in result { is_line_of(db, id, wording, line) }

  past = past_of(db, id, wording)
  (picks, sentences) = (picks_of(wording), sentences_of(wording))
  List.filled_by(picks.size, i => line_for(db, insider, id, wording, past, picks[i], sentences[i]))
}

spec fn is_line_of(db: State, id: Str, wording: Wording, line: Line) -> Bool {
  opaque

  sentence = line.entry.sentence
  sentence == sentence_for(wording, line.pick)
    and line.entry.standing == standing_in(db, id, sentence)
    and line.entry.is_held == db.holds.has(ids.text_id(sentence))
    and line.entry.is_kept == is_marked_kept(db, id, wording, sentence)
    and line.entry.is_correction == is_marked_correction(db, id, wording, sentence)
    and line.stays_in_class == stays_in_class(db, id, wording, sentence)
}

fn line_for(
  db: State,
  insider: Insider,
  id: Str,
  wording: Wording,
  past: Past,
  pick: Pick,
  sentence: Sentence,
) -> Line {
  proved require sentence == sentence_for(wording, pick)
  proved require is_past_of(db, id, wording, past)
  claim result.pick == pick and result.entry.sentence == sentence
  claim is_line_of(db, id, wording, result)

  key = ids.approval_key(id, sentence)
  text_id = key.0
  approval = db.approvals.get(key)
  rejection = db.rejections.get(text_id)
  holders = db.holds.get(text_id)
  is_held = holders is not none
  standing =
    standing_of(rejection is not none, approval.map(row => insider.open(row).audience), is_held)
  is_kept = standing is :waiting | :for_class and past.kept.has(sentence)
  is_correction = standing is :waiting | :for_class and past.corrections.has(sentence)
  elder_id = if rejection is some(row) { row.owner } else { approval?.owner }
  Line {
    pick,
    entry: Entry { sentence, standing, is_held, is_kept, is_correction },
    stays_in_class: (holders else []).any(holder => holder != :pattern(id))
      or (standing is :for_class and (is_correction or not is_held))
      or is_kept
      or past.texts_to_hold.has(text_id),
    decided_by: elder_id.map(elder => account.name_of(db, elder)),
    rejection: rejection.map(row => Reference { text_id, stamp: insider.open(row).stamp }),
    reason: rejection.map(row => insider.open(row).reason) else "",
  }
}
