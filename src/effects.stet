// What a change does to the saved rows, for the mutations' claims. None of this is run.
import server/backend { Tx }
import ../share/problems { problems_of }
import ../share/sentences { Pick, Sentence, is_made, sentence_for, sentences_of }
import ../share/standing { Audience }
import ../share/wording { Wording }
import ./access { approval_at, is_open_to_all, makes, pattern_at }
import ./approving { Decision, texts_of }
import ./holds { holders_at }
import ./ids { ApprovalKey }
import ./keeps
import ./review { status_in }
import ./state { Approval, Holder, State }

// Each of the decision's sentences now has her approval for its audience, and each kept one for
// class. No other approval has changed, but the public ones of its held texts have been lowered.
pub spec fn approves_just(before: State, after: State, tx: Tx, decision: Decision) -> Bool {
  Decision { pattern_id, audience, sentences, kept } = decision
  are_kept_saved = every sentence in kept {
    key = ids.approval_key(pattern_id, sentence)
    ids.approval_key(pattern_id, sentence) returns _
      and (is_saved(after, tx, key, :classroom)
        or is_given(after, tx, key, pattern_id, sentences, audience))
  }

  are_all_saved(after, tx, pattern_id, sentences, audience)
    and are_kept_saved
    and every key: ApprovalKey {
      is_to_be_lowered = before.holds.has(key.0)
        and approval_at(before, key)?.audience == some(:everyone)
        and any sentence in sentences { ids.text_id(sentence) == key.0 }
      is_given(after, tx, key, pattern_id, sentences, audience)
        or is_given(after, tx, key, pattern_id, kept, :classroom)
        or is_lowered(before, after, key)
        or (identical(after.approvals.row(key), before.approvals.row(key)) and not is_to_be_lowered)
    }
}

pub spec fn are_all_saved(
  db: State,
  tx: Tx,
  pattern_id: Str,
  sentences: [Sentence],
  audience: Audience,
) -> Bool {
  every sentence in sentences {
    key = ids.approval_key(pattern_id, sentence)
    ids.approval_key(pattern_id, sentence) returns _ and is_saved(db, tx, key, audience)
  }
}

// Whoever is making this change has just saved the approval under this key, for this audience.
spec fn is_saved(db: State, tx: Tx, key: ApprovalKey, audience: Audience) -> Bool {
  approval_at(db, key) is some(approval)
    and (approval.audience, approval.given_at) == (audience, tx.now)
    and db.approvals.row(key)?.owner == tx.user_id
}

// The same, and it's of one of these sentences, whose text isn't rejected.
pub spec fn is_given(
  db: State,
  tx: Tx,
  key: ApprovalKey,
  pattern_id: Str,
  sentences: [Sentence],
  audience: Audience,
) -> Bool {
  is_saved(db, tx, key, audience)
    and approval_at(db, key) is some(approval)
    and sentences.has(approval.sentence)
    and key.1 == pattern_id
    and key == ids.approval_key(pattern_id, approval.sentence)
    and not db.rejections.has(key.0)
}

// Each approval that's new is of a sentence that its pattern makes.
pub spec fn approves_only_made(before: State, after: State) -> Bool {
  every key: ApprovalKey {
    if approval_at(after, key) is some(approval) {
      approval_at(before, key)?.sentence == approval.sentence
        or makes(after, key.1, approval.sentence)
    }
  }
}

// Each approval that's new is of a pair that's ticked in this wording.
pub spec fn approves_only_ticked(before: State, after: State, wording: Wording) -> Bool {
  every key: ApprovalKey {
    if not before.approvals.has(key) and approval_at(after, key) is some(approval) {
      is_of_ticked_pair(wording, approval.sentence)
    }
  }
}

pub spec fn is_of_ticked_pair(wording: Wording, sentence: Sentence) -> Bool {
  any pick: Pick {
    is_made(wording, pick) and sentence == sentence_for(wording, pick)
  }
}

// A public approval of a text that was held has become one for class, and is otherwise as it was.
pub spec fn is_lowered(before: State, after: State, key: ApprovalKey) -> Bool {
  before.holds.has(key.0)
    and after.approvals.row(key)?.owner == before.approvals.row(key)?.owner
    and approval_at(before, key) is some(approval)
    and approval.audience is :everyone
    and approval_at(after, key) == some(Approval { ..approval, audience: :classroom })
}

// Whoever is making this change has just approved a sentence with this text, for this audience.
pub spec fn is_approved_now(db: State, tx: Tx, text_id: Str, audience: Audience) -> Bool {
  any key: ApprovalKey {
    key.0 == text_id
      and db.approvals.row(key)?.owner == tx.user_id
      and approval_at(db, key) is some(approval)
      and (approval.audience, approval.given_at) == (audience, tx.now)
  }
}

// The pattern's own hold has begun or ended on the text of each of the decision's sentences. A kept
// one's text is held too, unless it had an approval. No other hold has changed.
pub spec fn holds_with_pattern(before: State, after: State, decision: Decision) -> Bool {
  own = holds.on(texts_of(decision.sentences), :pattern(decision.pattern_id))
  by_itself = holds.on(holds.texts_to_hold(before, texts_of(decision.kept)), :by_itself)
  match decision.audience {
    :classroom => holds.changes_just(before, after, own, [])
    :everyone => holds.changes_just(before, after, by_itself, own)
  }
}

// Visitors get no sentence that they didn't before, apart from those that she has just approved.
pub spec fn opens_only(before: State, after: State, tx: Tx, decision: Decision) -> Bool {
  every key: ApprovalKey {
    if is_opened(before, after, key) {
      key.1 == decision.pattern_id
        and approval_at(after, key) is some(approval)
        and decision.sentences.has(approval.sentence)
        and approval.given_at == tx.now
    }
  }
}

// A sentence that was in class only goes public if this pattern's own hold was all that hid it.
pub spec fn opens_only_its_own(before: State, after: State, pattern_id: Text) -> Bool {
  every key: ApprovalKey {
    if is_opened(before, after, key) {
      (every holder: Holder {
        holder == :pattern(pattern_id) or not holders_at(before, key.0).has(holder)
      }) and (before.holds.has(key.0) or not before.approvals.has(key))
    }
  }
}

// Visitors get no sentence that was kept. Neither they nor learners get a correction.
pub spec fn passes_over_marks(before: State, after: State, id: Str, wording: Wording) -> Bool {
  every key: ApprovalKey {
    if approval_at(after, key) is some(approval) {
      status = status_in(before, id, wording, approval.sentence)
      (if is_opened(before, after, key) { not status.is_kept and not status.is_correction })
        and if not before.approvals.has(key) { not status.is_correction }
    }
  }
}

pub spec fn is_opened(before: State, after: State, key: ApprovalKey) -> Bool {
  is_open_to_all(after, key) and not is_open_to_all(before, key)
}

// The pattern's approvals of sentences that aren't `still_made` have gone, and no other approval
// has changed.
pub spec fn ends_unmade(
  before: State,
  after: State,
  pattern_id: Str,
  still_made: [Sentence],
) -> Bool {
  every key: ApprovalKey {
    is_ended = key.1 == pattern_id
      and approval_at(before, key) is some(approval)
      and not still_made.has(approval.sentence)
    identical(after.approvals.row(key), if is_ended { none } else { before.approvals.row(key) })
  }
}

// These patterns have this topic and no problems, were changed just now, and are otherwise as they
// were, down to their authors. No other pattern has changed.
pub spec fn renames_just(
  before: State,
  after: State,
  moved: [Text],
  topic: Text,
  now: Moment,
) -> Bool {
  every id: Text {
    if moved.has(id) {
      after.patterns.row(id)?.owner == before.patterns.row(id)?.owner
        and pattern_at(before, id) is some(saved)
        and pattern_at(after, id) is some(renamed)
        and identical(renamed.wording, Wording { ..saved.wording, topic })
        and problems_of(renamed.wording).is_empty()
        and (renamed.revision, renamed.changed_at) == (saved.revision, now)
    } else {
      identical(after.patterns.row(id), before.patterns.row(id))
    }
  }
}

// These patterns have lost each approval that isn't of a sentence that they make under this topic.
// No other approval has changed.
pub spec fn ends_renamed(before: State, after: State, moved: [Text], topic: Text) -> Bool {
  every key: ApprovalKey {
    is_ended = moved.has(key.1)
      and pattern_at(before, key.1) is some(saved)
      and approval_at(before, key) is some(approval)
      and not sentences_of(Wording { ..saved.wording, topic }).has(approval.sentence)
    identical(after.approvals.row(key), if is_ended { none } else { before.approvals.row(key) })
  }
}
