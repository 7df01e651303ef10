// Shows that the app's rules follow from what an approval saves. None of this is a rule itself, and
// none of it is run.
import server/backend { Tx }
import ./access { approval_at, is_open_to_all, makes }
import ./approving { Decision, texts_of }
import ./effects {
  approves_just, approves_only_made, approves_only_ticked, holds_with_pattern, is_approved_now,
  is_given, is_lowered, is_opened, opens_only, opens_only_its_own, passes_over_marks,
}
import ./holds { holders_at }
import ./ids { ApprovalKey }
import ./keeps
import ./review { Version, is_current, status_in }
import ./state { Holder, State }
import ./whole_pattern

// A text that's approved for class is held, unless that's as a kept sentence and it had another
// approval. A hold only ends if its text is approved for everyone.
pub spec fn holds_follow(before: State, after: State, tx: Tx) -> Bool {
  are_held = every key: ApprovalKey {
    identical(after.approvals.row(key), before.approvals.row(key))
      or approval_at(after, key)?.audience == some(:everyone)
      or after.holds.has(key.0)
      or is_lowered(before, after, key)
      or (approval_at(after, key) is some(approval)
        and keeps.is_kept_at(before, key.1, approval.sentence)
        and before.approvals.count_in(:under(key.0)) > 0)
  }

  are_held and every text_id: Text {
    is_approved_now(after, tx, text_id, :everyone) or loses_no_hold(before, after, text_id)
  }
}

spec fn loses_no_hold(before: State, after: State, text_id: Text) -> Bool {
  if before.holds.row(text_id) is some(holders) {
    after.holds.has(text_id) and every holder in holders { holders_at(after, text_id).has(holder) }
  }
}

// This is for single sentences and for a whole pattern alike.
pub proof fn of_any_approval(before: State, after: State, tx: Tx, decision: Decision) {
  spec (id, audience) = (decision.pattern_id, decision.audience)
  spec texts = texts_of(decision.sentences)

  require texts_of(decision.sentences) returns _, approves_just(before, after, tx, decision)
  require if audience is :classroom {
    every text_id in texts { after.holds.has(text_id) }
  }

  require every sentence in decision.kept {
    text_id = ids.text_id(sentence)
    keeps.is_kept_at(before, id, sentence)
      and (after.holds.has(text_id) or before.approvals.count_in(:under(text_id)) > 0)
  }

  require every text_id: Text {
    loses_no_hold(before, after, text_id) or (audience is :everyone and texts.has(text_id))
  }

  claim every key: ApprovalKey {
    if is_opened(before, after, key) {
      audience is :everyone and is_given(after, tx, key, id, decision.sentences, audience)
    }
  }

  claim opens_only(before, after, tx, decision) and holds_follow(before, after, tx)

  prove every text_id in texts { is_approved_now(after, tx, text_id, audience) }
}

pub proof fn of_a_whole_pattern(
  before: State,
  after: State,
  tx: Tx,
  version: Version,
  decision: Decision,
) {
  spec (id, wording, audience) = (version.id, version.wording, decision.audience)
  spec (texts, kept_texts) = (texts_of(decision.sentences), texts_of(decision.kept))

  require is_current(before, version), identical(after.patterns, before.patterns)
  require decision == whole_pattern.expected(before, version, audience)
  require texts_of(decision.sentences) returns _, texts_of(decision.kept) returns _
  require holds.texts_to_hold(before, kept_texts) returns _
  require approves_just(before, after, tx, decision), holds_with_pattern(before, after, decision)

  claim approves_only_made(before, after) and approves_only_ticked(before, after, wording)
  claim opens_only(before, after, tx, decision) and opens_only_its_own(before, after, id)
  claim passes_over_marks(before, after, id, wording)
  claim holds_follow(before, after, tx)

  prove every sentence in decision.kept {
    audience is :everyone
      and keeps.is_kept_at(before, id, sentence)
      and not status_in(before, id, wording, sentence).is_correction
  }

  prove every sentence in decision.sentences {
    status = status_in(before, id, wording, sentence)
    not status.is_correction and (audience is :classroom or not status.is_kept)
  }

  prove if audience is :everyone {
    every sentence in decision.sentences {
      if ids.approval_key(id, sentence) returns key {
        is_open_to_all(before, key) or before.holds.has(key.0) or not before.approvals.has(key)
      }
    }
  }

  prove if audience is :everyone {
    every text_id in holds.texts_to_hold(before, kept_texts) {
      holders_at(after, text_id).has(:by_itself)
    }
  }

  prove every sentence in decision.kept { kept_texts.has(ids.text_id(sentence)) }
  prove every text_id: Text {
    every holder in holders_at(before, text_id) {
      holders_at(after, text_id).has(holder)
        or (holder == :pattern(id) and audience is :everyone and texts.has(text_id))
    }
  }

  of_any_approval(before, after, tx, decision)
}
