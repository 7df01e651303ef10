// An elder approves sentences, one by one or a whole pattern at once. Either way, each sentence
// gets an approval of its own, so there's none for a later word or pair to fall under.
import calls { Seen }
import server/backend { Tx }
import server/private_rows { Private }
import ../share/sentences { Sentence, sentences_of }
import ../share/standing { Audience, Status }
import ./access { Insider, approval_at, is_elder, is_open_to_all, makes, pattern_at }
import ./effects {
  approves_beside_kept, approves_just, approves_only_made, approves_only_ticked, are_texts_approved,
  holds_follow, is_approval_of, is_approved_now, is_of_ticked_pair, is_saved, opens_only,
  is_lowered,
}
import ./holds { Hold, holders_at }
import ./ids { ApprovalKey }
import ./keeps
import ./lineage
import ./review { Entry, Sheet, Version, is_current, is_current_entry, status_in }
import ./state { Approval, Holder, State }

const changed = "This has changed since you saw it. Please look again before you decide."

// Opening a pattern to everyone doesn't open a sentence that was kept for class by itself, or with
// another pattern, since she may not have read that one.
export mutation approve_pattern(
  edit db: State,
  edit tx: Tx,
  seen: Seen<Version>,
  audience: Audience,
) {
  spec chosen = taken_in(old db, seen.value, audience)
  spec staying = going_back(old db, seen.value, audience)
  claim succeeds == (is_elder(tx.role) and is_current(old db, seen.value))
  claim if succeeds {
    approves_beside_kept(old db, db, tx, seen.value.id, chosen, audience, staying)
  }

  claim if succeeds { opens_only(old db, db, tx, seen.value.id, chosen) }
  claim if succeeds { approves_only_made(old db, db) }
  claim if succeeds { approves_only_ticked(old db, db, seen.value.wording) }

  // It sets or ends this pattern's own hold on each of those texts, and ends no other hold.
  claim if succeeds {
    own = holds.on(texts_of(chosen), :pattern(seen.value.id))
    by_itself = holds.on(holds.texts_to_hold(old db, texts_of(staying)), :by_itself)
    match audience {
      :classroom => holds.changes_just(old db, db, own, [])
      :everyone => holds.changes_just(old db, db, by_itself, own)
    }
  }

  claim if succeeds { opens_only_its_own(old db, db, seen.value.id) }

  // Visitors get no sentence that she kept for class by itself, and no correction of a rejected
  // one.
  claim if succeeds {
    every key: ApprovalKey {
      if is_open_to_all(db, key)
          and not is_open_to_all(old db, key)
          and approval_at(db, key) is some(approval) {
        not status_in(old db, seen.value.id, seen.value.wording, approval.sentence).is_kept
          and not status_in(
            old db,
            seen.value.id,
            seen.value.wording,
            approval.sentence,
          ).is_correction
      }
    }
  }

  // Nor do learners get such a correction.
  claim if succeeds {
    every key: ApprovalKey {
      if not (old db).approvals.has(key) and approval_at(db, key) is some(approval) {
        not status_in(old db, seen.value.id, seen.value.wording, approval.sentence).is_correction
      }
    }
  }

  claim if succeeds { holds_follow(old db, db, tx, staying) }
  claim if succeeds {
    every key: ApprovalKey {
      if approval_at(db, key) is some(approval) and staying.has(approval.sentence) {
        identical(db.approvals.row(key), (old db).approvals.row(key))
          or is_lowered(old db, db, key)
          or keeps.is_kept_at(old db, key.1, approval.sentence)
      }
    }
  }

  claim identical(db, State {
    ..old db,
    approvals: db.approvals,
    holds: db.holds,
    hand_backs: db.hand_backs,
  })

  claim if succeeds {
    (every sentence in chosen { makes(db, seen.value.id, sentence) })
      and every sentence in staying { makes(db, seen.value.id, sentence) }
  }

  access.permit(tx.role, :decide)
  insider = access.insider(tx.role)
  sheet = review.sheet_of(db, insider, seen.value.id)
  seen.check_unchanged(sheet.version, message: changed)

  sentences = sentences_to_approve(sheet, audience)
  kept = kept_to_approve(sheet, audience)
  proof follow_from_statuses(db, seen.value, audience, sentences, kept)
  save_with_pattern(edit db, tx, insider, seen.value.id, sentences, audience, kept)
  db.hand_backs.remove(seen.value.id)
}

// What the statuses on her screen say of the saved rows.
proof fn follow_from_statuses(
  db: State,
  version: Version,
  audience: Audience,
  sentences: [Sentence],
  kept: [Sentence],
) {
  require is_current(db, version)
  require sentences == taken_in(db, version, audience), kept == going_back(db, version, audience)
  claim every sentence in sentences { may_be_approved(db, version, sentence) }
  claim every sentence in kept {
    may_be_approved(db, version, sentence) and keeps.is_kept_at(db, version.id, sentence)
  }

  claim if audience is :everyone {
    every sentence in sentences {
      not status_in(db, version.id, version.wording, sentence).is_kept
    }
  }

  claim if audience is :everyone {
    every sentence in sentences {
      if ids.approval_key(version.id, sentence) returns key { is_held_if_in_class(db, key) }
    }
  }
}

spec fn may_be_approved(db: State, version: Version, sentence: Sentence) -> Bool {
  makes(db, version.id, sentence)
    and is_of_ticked_pair(version.wording, sentence)
    and not db.rejections.has(ids.text_id(sentence))
    and not status_in(db, version.id, version.wording, sentence).is_correction
}

spec fn is_held_if_in_class(db: State, key: ApprovalKey) -> Bool {
  is_open_to_all(db, key) or db.holds.has(key.0) or not db.approvals.has(key)
}

// A sentence that was in class only goes public if this pattern's own hold was all that kept it.
spec fn opens_only_its_own(before: State, after: State, pattern_id: Text) -> Bool {
  every key: ApprovalKey {
    if is_open_to_all(after, key) and not is_open_to_all(before, key) {
      (every holder: Holder {
        holder == :pattern(pattern_id) or not holders_at(before, key.0).has(holder)
      }) and (before.holds.has(key.0) or not before.approvals.has(key))
    }
  }
}

// Approves these sentences as their pattern's, and the kept ones for class.
fn save_with_pattern(
  edit db: State,
  tx: Tx,
  insider: Insider,
  pattern_id: Text,
  sentences: [Sentence],
  audience: Audience,
  kept: [Sentence],
) {
  proved require if audience is :everyone {
    every sentence in sentences {
      if ids.approval_key(pattern_id, sentence) returns key { is_held_if_in_class(db, key) }
    }
  }

  claim if (every sentence in sentences { not db.rejections.has(ids.text_id(sentence)) })
      and every sentence in kept { not db.rejections.has(ids.text_id(sentence)) } {
    succeeds
  }

  claim if succeeds {
    approves_beside_kept(old db, db, tx, pattern_id, sentences, audience, kept)
  }

  claim if succeeds { opens_only(old db, db, tx, pattern_id, sentences) }
  claim if succeeds { holds_follow(old db, db, tx, kept) }
  claim if succeeds {
    own = holds.on(texts_of(sentences), :pattern(pattern_id))
    by_itself = holds.on(holds.texts_to_hold(old db, texts_of(kept)), :by_itself)
    match audience {
      :classroom => holds.changes_just(old db, db, own, [])
      :everyone => holds.changes_just(old db, db, by_itself, own)
    }
  }

  claim if succeeds { opens_only_its_own(old db, db, pattern_id) }

  claim if succeeds and audience is :classroom {
    every key: ApprovalKey {
      if is_open_to_all(db, key) { is_open_to_all(old db, key) }
    }
  }

  claim if succeeds {
    every key: ApprovalKey {
      if approval_at(db, key) is some(approval) {
        approval_at(old db, key)?.sentence == approval.sentence
          or (key.1 == pattern_id
            and (sentences.has(approval.sentence) or kept.has(approval.sentence)))
      }
    }
  }

  (text_ids, kept_ids) = (texts_of(sentences), texts_of(kept))
  own = holds.on(text_ids, :pattern(pattern_id))
  by_itself = holds.on(holds.texts_to_hold(db, kept_ids), :by_itself)
  save_beside_kept(edit db, tx, insider, pattern_id, sentences, audience, kept)
  match audience {
    :classroom => holds.change(edit db, begun: own)
    :everyone => holds.change(edit db, begun: by_itself, ended: own)
  }

  prove every key: ApprovalKey {
    if is_open_to_all(db, key) and not is_open_to_all(old db, key) {
      is_approval_of(db, key, pattern_id, sentences) and audience is :everyone
    }
  }

  prove every text_id in text_ids { is_approved_now(db, tx, text_id, audience) }
  prove every text_id in kept_ids {
    db.holds.has(text_id) or (old db).approvals.count_in(:under(text_id)) > 0
  }

  prove if audience is :classroom {
    every text_id in text_ids { db.holds.has(text_id) }
  }

  prove every text_id: Text {
    if (old db).holds.has(text_id) and not db.holds.has(text_id) {
      text_ids.has(text_id) and audience is :everyone
    }
  }
}

// The approvals' half of that.
fn save_beside_kept(
  edit db: State,
  tx: Tx,
  insider: Insider,
  pattern_id: Text,
  sentences: [Sentence],
  audience: Audience,
  kept: [Sentence],
) {
  claim if (every text_id in texts_of(sentences) { not db.rejections.has(text_id) })
      and every text_id in texts_of(kept) { not db.rejections.has(text_id) } {
    succeeds
  }

  claim if succeeds {
    approves_beside_kept(old db, db, tx, pattern_id, sentences, audience, kept)
  }

  claim if succeeds {
    every text_id in texts_of(sentences) { is_approved_now(db, tx, text_id, audience) }
  }

  claim if succeeds {
    every key: ApprovalKey {
      has_text = texts_of(sentences).has(key.0)
      was_held_back =
        has_text and db.holds.has(key.0) and approval_at(old db, key)?.audience == some(:everyone)
      (is_approval_of(db, key, pattern_id, sentences)
          and is_saved(db, tx, key, audience)
          and has_text)
        or (is_approval_of(db, key, pattern_id, kept)
          and is_saved(db, tx, key, :classroom)
          and texts_of(kept).has(key.0))
        or is_lowered(old db, db, key)
        or (identical(db.approvals.row(key), (old db).approvals.row(key)) and not was_held_back)
    }
  }

  claim if succeeds {
    every sentence in sentences { ids.approval_key(pattern_id, sentence) returns _ }
  }

  lower_held_approvals(edit db, insider, texts_of(sentences))
  _ = save_approvals(edit db, tx, pattern_id, kept, :classroom)
  _ = save_approvals(edit db, tx, pattern_id, sentences, audience)
}

// She has read these very sentences, so opening one to everyone ends every hold on its text.
export mutation approve(
  edit db: State,
  edit tx: Tx,
  pattern_id: Text,
  seen: Seen<List<Entry>>,
  audience: Audience,
) {
  spec chosen = seen.value.map(entry => entry.sentence)
  claim if succeeds {
    is_elder(tx.role) and every entry in seen.value { is_current_entry(old db, pattern_id, entry) }
  }

  claim if is_elder(tx.role)
      and review.sheet_of(old db, access.insider(tx.role), pattern_id) returns sheet {
    succeeds
      == (are_on(sheet, seen.value)
        and seen.value.all(entry => entry.status.standing is not :rejected))
  }

  claim if succeeds { approves_just(old db, db, tx, pattern_id, chosen, audience) }
  claim if succeeds { opens_only(old db, db, tx, pattern_id, chosen) }
  claim if succeeds { approves_only_made(old db, db) }

  claim if succeeds and audience is :classroom {
    holds.changes_just(old db, db, holds.on(texts_of(chosen), :by_itself), [])
  }

  claim if succeeds and audience is :everyone { holds.ends_just(old db, db, texts_of(chosen)) }
  claim if succeeds { holds_follow(old db, db, tx, []) }
  claim if succeeds {
    keeps.are_set(old db, db, pattern_id, chosen, audience is :classroom)
  }

  claim if succeeds {
    pattern_at(old db, pattern_id) is some(pattern)
      and lineage.forgets_just(old db, db, pattern_id, pattern.wording, chosen)
  }

  claim identical(db.rejections, old db.rejections)

  access.permit(tx.role, :decide)
  insider = access.insider(tx.role)
  sheet = review.sheet_of(db, insider, pattern_id)
  sentences = unchanged_sentences(sheet, seen)
  lower_held_approvals(edit db, insider, texts_of(sentences))
  text_ids = save_approvals(edit db, tx, pattern_id, sentences, audience)
  match audience {
    :classroom => holds.change(edit db, begun: holds.on(text_ids, :by_itself))
    :everyone => holds.end_all(edit db, text_ids)
  }

  keeps.set(edit db, pattern_id, sentences, are_kept: audience is :classroom)
  lineage.forget(edit db, pattern_id, sheet.version.wording, sentences)
}

// Puts sentences back to waiting. Their holds stay, so this can't make anything public.
export mutation withdraw(edit db: State, edit tx: Tx, pattern_id: Text, seen: Seen<List<Entry>>) {
  claim if succeeds {
    is_elder(tx.role) and every entry in seen.value { is_current_entry(old db, pattern_id, entry) }
  }

  claim if is_elder(tx.role)
      and review.sheet_of(old db, access.insider(tx.role), pattern_id) returns sheet {
    succeeds == are_on(sheet, seen.value)
  }

  claim if succeeds {
    every key: ApprovalKey {
      is_chosen = any entry in seen.value { key == ids.approval_key(pattern_id, entry.sentence) }
      identical(db.approvals.row(key), if is_chosen { none } else { (old db).approvals.row(key) })
    }
  }

  claim identical(db, State { ..old db, approvals: db.approvals })

  access.permit(tx.role, :decide)
  sheet = review.sheet_of(db, access.insider(tx.role), pattern_id)
  for sentence in unchanged_sentences(sheet, seen) {
    db.approvals.remove(ids.approval_key(pattern_id, sentence))
  }
}

// Leaves out what her screen showed as rejected, or as the correction of that. A class sentence
// whose text has been opened elsewhere keeps its approval too, since it has no hold left to keep it
// in class.
fn sentences_to_approve(sheet: Sheet, audience: Audience) -> List<Sentence> {
  lines = sheet.lines.filter(line => match line.status.standing {
    :rejected => false
    _ if line.status.is_correction => false
    _ if audience is :classroom => true
    :for_class => line.status.is_held and not line.status.is_kept
    :waiting | :for_public => not line.status.is_kept
  })

  lines.map(line => line.sentence)
}

// Those that go back to the class while the rest are opened, since she kept them by themselves.
fn kept_to_approve(sheet: Sheet, audience: Audience) -> List<Sentence> {
  lines = sheet.lines.filter(line => {
    Status { standing, is_kept, is_correction, .. } = line.status
    audience is :everyone and standing is :waiting and is_kept and not is_correction
  })

  lines.map(line => line.sentence)
}

spec fn taken_in(db: State, version: Version, audience: Audience) -> List<Sentence> {
  sentences_of(version.wording).filter(sentence => {
    status = status_in(db, version.id, version.wording, sentence)
    is_left_alone = status.is_kept or (status.standing is :for_class and not status.is_held)
    status.standing is not :rejected
      and not status.is_correction
      and not (audience is :everyone and is_left_alone)
  })
}

spec fn going_back(db: State, version: Version, audience: Audience) -> List<Sentence> {
  sentences_of(version.wording).filter(sentence => {
    status = status_in(db, version.id, version.wording, sentence)
    (audience, status.standing, status.is_kept, status.is_correction)
      == (:everyone, :waiting, true, false)
  })
}

// Refuses unless the pattern still makes each sentence that she saw, and it stands as it did.
fn unchanged_sentences(sheet: Sheet, seen: Seen<List<Entry>>) -> List<Sentence> {
  claim succeeds == are_on(sheet, seen.value)
  claim if succeeds { result == seen.value.map(entry => entry.sentence) }

  entries = Set.of(sheet.lines.map(line => line.entry()))
  seen.check_unchanged(seen.value.filter(entry => entries.has(entry)), message: changed)
  seen.value.map(entry => entry.sentence)
}

spec fn are_on(sheet: Sheet, entries: [Entry]) -> Bool {
  every entry in entries {
    any line in sheet.lines { line.entry() == entry }
  }
}

// While a text is held, even its public approvals stand as "Class only". This saves them as that,
// so that they don't go public with another sentence when the hold ends.
fn lower_held_approvals(edit db: State, insider: Insider, text_ids: [Text]) {
  claim every key: ApprovalKey {
    identical(db.approvals.row(key), (old db).approvals.row(key)) or is_lowered(old db, db, key)
  }

  claim every key: ApprovalKey {
    if text_ids.has(key.0) and db.holds.has(key.0) {
      approval_at(db, key)?.audience != some(:everyone)
    }
  }

  keys = held_approvals(db, text_ids)
  for done, key in keys {
    invariant every other: ApprovalKey {
      identical(db.approvals.row(other), (old db).approvals.row(other))
        or is_lowered(old db, db, other)
    }

    invariant every other in keys[..done] { approval_at(db, other)?.audience != some(:everyone) }

    row = db.approvals.get(key) else panic("its key was just listed")
    approval = insider.open(row)
    if approval.audience is :classroom { continue }
    db.approvals.put(key, Private(row.owner, Approval { ..approval, audience: :classroom }))
  }
}

fn held_approvals(db: State, text_ids: [Text]) -> List<ApprovalKey> {
  claim every key: ApprovalKey {
    result.has(key) == (db.approvals.has(key) and text_ids.has(key.0) and db.holds.has(key.0))
  }

  var keys = List<ApprovalKey>()
  for done, text_id in text_ids {
    invariant every key: ApprovalKey {
      keys.has(key)
        == (db.approvals.has(key) and text_ids[..done].has(key.0) and db.holds.has(key.0))
    }

    if db.holds.has(text_id) { keys.append(db.approvals.keys_in(:under(text_id))) }
  }

  keys
}

// Returns the ids of their texts.
fn save_approvals(
  edit db: State,
  tx: Tx,
  pattern_id: Str,
  sentences: [Sentence],
  audience: Audience,
) -> List<Text> {
  claim succeeds == every sentence in sentences { not db.rejections.has(ids.text_id(sentence)) }
  claim if succeeds {
    approves_just(old db, db, tx, pattern_id, sentences, audience)
  }

  claim if succeeds {
    every key: ApprovalKey {
      identical(db.approvals.row(key), (old db).approvals.row(key))
        or (is_approval_of(db, key, pattern_id, sentences) and is_saved(db, tx, key, audience))
    }
  }

  claim if succeeds {
    every sentence in sentences { ids.approval_key(pattern_id, sentence) returns _ }
  }

  claim if succeeds { result == texts_of(sentences) }
  claim if succeeds { are_texts_approved(old db, db, tx, result, audience) }

  var text_ids = List<Text>()
  for done, sentence in sentences {
    invariant approves_just(old db, db, tx, pattern_id, sentences[..done], audience)
    invariant every key: ApprovalKey {
      identical(db.approvals.row(key), (old db).approvals.row(key))
        or (is_approval_of(db, key, pattern_id, sentences) and is_saved(db, tx, key, audience))
    }

    invariant every earlier in sentences[..done] { ids.approval_key(pattern_id, earlier) returns _ }
    invariant are_texts_approved(old db, db, tx, text_ids, audience)

    key = ids.approval_key(pattern_id, sentence)
    if db.rejections.has(key.0) {
      fail calls.invalid("“{sentence.spelling.english}” has been rejected. Take that back first.")
    }

    db.approvals.put(key, Private(tx.user_id, Approval { sentence, audience, given_at: tx.now }))
    text_ids.push(key.0)
  }

  text_ids
}

fn texts_of(sentences: [Sentence]) -> List<Text> { sentences.map(ids.text_id) }
