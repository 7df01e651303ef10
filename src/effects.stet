// What a change does to the saved rows, for the mutations' claims. None of this is run.
import server/backend { Tx }
import ../share/problems { problems_of }
import ../share/sentences { Pick, Sentence, is_made, sentence_for, sentences_of }
import ../share/standing { Audience }
import ../share/wording { Wording }
import ./access { approval_at, is_open_to_all, makes, pattern_at }
import ./holds { holders_at }
import ./ids { ApprovalKey }
import ./state { Approval, State }

// Each of these sentences now has her approval for this audience. No other approval has changed,
// unless it has been lowered.
pub spec fn approves_just(
  before: State,
  after: State,
  tx: Tx,
  pattern_id: Str,
  sentences: [Sentence],
  audience: Audience,
) -> Bool {
  are_all_saved(after, tx, pattern_id, sentences, audience) and every key: ApprovalKey {
    identical(after.approvals.row(key), before.approvals.row(key))
      or is_lowered(before, after, key)
      or is_approval_of(after, key, pattern_id, sentences)
  }
}

// The same, and each of the kept sentences has her approval for class.
pub spec fn approves_beside_kept(
  before: State,
  after: State,
  tx: Tx,
  pattern_id: Str,
  chosen: [Sentence],
  audience: Audience,
  kept: [Sentence],
) -> Bool {
  are_kept_saved = every sentence in kept {
    key = ids.approval_key(pattern_id, sentence)
    is_saved(after, tx, key, :classroom) or is_approval_of(after, key, pattern_id, chosen)
  }

  are_all_saved(after, tx, pattern_id, chosen, audience)
    and are_kept_saved
    and every key: ApprovalKey {
      identical(after.approvals.row(key), before.approvals.row(key))
        or is_lowered(before, after, key)
        or is_approval_of(after, key, pattern_id, chosen)
        or is_approval_of(after, key, pattern_id, kept)
    }
}

spec fn are_all_saved(
  db: State,
  tx: Tx,
  pattern_id: Str,
  sentences: [Sentence],
  audience: Audience,
) -> Bool {
  every sentence in sentences {
    is_saved(db, tx, ids.approval_key(pattern_id, sentence), audience)
  }
}

pub spec fn is_saved(db: State, tx: Tx, key: ApprovalKey, audience: Audience) -> Bool {
  approval_at(db, key) is some(approval)
    and (approval.audience, approval.given_at) == (audience, tx.now)
    and db.approvals.row(key)?.owner == tx.user_id
}

pub spec fn is_approval_of(
  db: State,
  key: ApprovalKey,
  pattern_id: Str,
  sentences: [Sentence],
) -> Bool {
  approval_at(db, key) is some(approval)
    and sentences.has(approval.sentence)
    and key.1 == pattern_id
    and key == ids.approval_key(pattern_id, approval.sentence)
    and not db.rejections.has(key.0)
}

// Each approval that's new is of a sentence that its pattern makes.
pub spec fn approves_only_made(before: State, after: State) -> Bool {
  every key: ApprovalKey {
    if approval_at(after, key) is some(approval) {
      approval_at(before, key)?.sentence == approval.sentence
        or makes(after, key.1, approval.sentence)
    }
  }
}

// Each approval that's new is of a pair that's ticked in this wording.
pub spec fn approves_only_ticked(before: State, after: State, wording: Wording) -> Bool {
  every key: ApprovalKey {
    if not before.approvals.has(key) and approval_at(after, key) is some(approval) {
      is_of_ticked_pair(wording, approval.sentence)
    }
  }
}

pub spec fn is_of_ticked_pair(wording: Wording, sentence: Sentence) -> Bool {
  any pick: Pick {
    is_made(wording, pick) and sentence == sentence_for(wording, pick)
  }
}

// A public approval of a text that was held has become one for class, and is otherwise as it was.
pub spec fn is_lowered(before: State, after: State, key: ApprovalKey) -> Bool {
  before.holds.has(key.0)
    and after.approvals.row(key)?.owner == before.approvals.row(key)?.owner
    and approval_at(before, key) is some(approval)
    and approval.audience is :everyone
    and approval_at(after, key) == some(Approval { ..approval, audience: :classroom })
}

// Each of these texts now has her approval for this audience, and so does any that has changed.
pub spec fn are_texts_approved(
  before: State,
  after: State,
  tx: Tx,
  text_ids: [Text],
  audience: Audience,
) -> Bool {
  (every text_id in text_ids { is_approved_now(after, tx, text_id, audience) })
    and every key: ApprovalKey {
      identical(after.approvals.row(key), before.approvals.row(key))
        or (text_ids.has(key.0) and approval_at(after, key)?.audience == some(audience))
    }
}

// Whoever is making this change has just approved a sentence with this text, for this audience.
pub spec fn is_approved_now(db: State, tx: Tx, text_id: Str, audience: Audience) -> Bool {
  any key: ApprovalKey {
    key.0 == text_id
      and db.approvals.row(key)?.owner == tx.user_id
      and approval_at(db, key) is some(approval)
      and (approval.audience, approval.given_at) == (audience, tx.now)
  }
}

// A text that's approved for class is held, unless that's as one of the `kept` sentences and it had
// another approval. A hold only ends if its text is approved for everyone.
pub spec fn holds_follow(before: State, after: State, tx: Tx, kept: [Sentence]) -> Bool {
  are_held = every key: ApprovalKey {
    identical(after.approvals.row(key), before.approvals.row(key))
      or approval_at(after, key)?.audience == some(:everyone)
      or after.holds.has(key.0)
      or is_lowered(before, after, key)
      or (approval_at(after, key) is some(approval)
        and kept.has(approval.sentence)
        and before.approvals.count_in(:under(key.0)) > 0)
  }

  are_held and every text_id: Text {
    is_approved_now(after, tx, text_id, :everyone)
      or if before.holds.row(text_id) is some(holders) {
        after.holds.has(text_id)
          and every holder in holders { holders_at(after, text_id).has(holder) }
      }
  }
}

// Visitors get no sentence that they didn't before, apart from these, which she has just approved.
pub spec fn opens_only(
  before: State,
  after: State,
  tx: Tx,
  pattern_id: Str,
  chosen: [Sentence],
) -> Bool {
  every key: ApprovalKey {
    if is_open_to_all(after, key) and not is_open_to_all(before, key) {
      key.1 == pattern_id
        and approval_at(after, key) is some(approval)
        and chosen.has(approval.sentence)
        and approval.given_at == tx.now
    }
  }
}

// The pattern's approvals of sentences that aren't `still_made` have gone, and no other approval
// has changed.
pub spec fn ends_unmade(
  before: State,
  after: State,
  pattern_id: Str,
  still_made: [Sentence],
) -> Bool {
  every key: ApprovalKey {
    is_ended = key.1 == pattern_id
      and approval_at(before, key) is some(approval)
      and not still_made.has(approval.sentence)
    identical(after.approvals.row(key), if is_ended { none } else { before.approvals.row(key) })
  }
}

// These patterns have this topic and no problems, were changed just now, and are otherwise as they
// were, down to their authors. No other pattern has changed.
pub spec fn renames_just(
  before: State,
  after: State,
  moved: [Text],
  topic: Text,
  now: Moment,
) -> Bool {
  every id: Text {
    if moved.has(id) {
      after.patterns.row(id)?.owner == before.patterns.row(id)?.owner
        and pattern_at(before, id) is some(saved)
        and pattern_at(after, id) is some(renamed)
        and identical(renamed.wording, Wording { ..saved.wording, topic })
        and problems_of(renamed.wording).is_empty()
        and (renamed.revision, renamed.changed_at) == (saved.revision, now)
    } else {
      identical(after.patterns.row(id), before.patterns.row(id))
    }
  }
}

// These patterns have lost each approval that isn't of a sentence that they make under this topic.
// No other approval has changed.
pub spec fn ends_renamed(before: State, after: State, moved: [Text], topic: Text) -> Bool {
  every key: ApprovalKey {
    is_ended = moved.has(key.1)
      and pattern_at(before, key.1) is some(saved)
      and approval_at(before, key) is some(approval)
      and not sentences_of(Wording { ..saved.wording, topic }).has(approval.sentence)
    identical(after.approvals.row(key), if is_ended { none } else { before.approvals.row(key) })
  }
}
