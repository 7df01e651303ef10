// Which sentences an approval of a whole pattern takes in.
import ../share/sentences { Sentence, sentences_of }
import ../share/standing { Audience, Status }
import ./approving { Decision }
import ./review { Sheet, Version, status_in }
import ./state { State }

// A class sentence whose text has been opened elsewhere is left as it is, since no hold is left to
// stop a new approval of it from being public.
pub fn decision_on(sheet: Sheet, audience: Audience) -> Decision {
  claim (result.pattern_id, result.audience) == (sheet.version.id, audience)
  claim result.sentences
    == sheet.lines.filter(it => is_taken_in(it.status, audience)).map(it => it.sentence)
  claim result.kept
    == sheet.lines.filter(it => goes_back(it.status, audience)).map(it => it.sentence)

  var sentences = List<Sentence>(), kept = List<Sentence>()
  for line in sheet.lines {
    Status { standing, is_held, is_kept, is_correction } = line.status
    if standing is :rejected or is_correction { continue }
    if audience is :classroom {
      sentences.push(line.sentence)
    } else if is_kept {
      if standing is :waiting { kept.push(line.sentence) }
    } else if is_held or standing is not :for_class {
      sentences.push(line.sentence)
    }
  }

  Decision { pattern_id: sheet.version.id, audience, sentences, kept }
}

// What that should be, going by the saved rows. This checks the code above, so don't merge them.
pub spec fn expected(db: State, version: Version, audience: Audience) -> Decision {
  (id, wording) = (version.id, version.wording)
  made = sentences_of(wording)
  Decision {
    pattern_id: id,
    audience,
    sentences: made.filter(it => is_taken_in(status_in(db, id, wording, it), audience)),
    kept: made.filter(it => goes_back(status_in(db, id, wording, it), audience)),
  }
}

spec fn is_taken_in(status: Status, audience: Audience) -> Bool {
  is_left_in_class = status.is_kept or (status.standing is :for_class and not status.is_held)
  status.standing is not :rejected
    and not status.is_correction
    and not (audience is :everyone and is_left_in_class)
}

spec fn goes_back(status: Status, audience: Audience) -> Bool {
  (audience, status.standing, status.is_kept, status.is_correction)
    == (:everyone, :waiting, true, false)
}
