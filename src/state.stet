// What the server saves, and the rules that it follows. Rows are held in memory, and each change is
// synced to a log on disk before the reply is sent.
//
// A *sentence* is a topic and three lines. Its *text* is just its syllabary letters, so several
// sentences can share one. An elder's decisions leave these behind:
//
// - An *approval* is of one sentence in one pattern, for class or for everyone, and is all that
//   shows it to anyone. It ends when she undoes it, or the pattern stops making that sentence.
// - A *hold* is on a text, in every pattern, and hides its approved sentences from visitors.
//   Approving for class begins one. It outlasts the approval, and ends when she opens the pattern
//   that holds it, or any one sentence with that text.
// - A *keep* is on a sentence that she approved for class by itself. It hides nothing, but stops
//   that sentence from being opened with its whole pattern. It follows the sentence through edits,
//   and ends only when she opens that very one.
// - A *rejection* is of a text. It removes that text's approvals, and refuses new ones.
// - A *correction* is a sentence that had a rejected text before an edit. It isn't saved, but is
//   worked out from `earlier`. Approving its whole pattern passes it over.
//
// A *mark* is only the note by which her screen shows a keep or a correction. The screens say "kept
// for class" of a hold too, but the names in the code tell the two apart.
import server/members
import server/private_rows { Private }
import server/saved_state
import server/store
import ../share/sentences { Sentence }
import ../share/standing { Audience }
import ../share/wording { Spelling, Wording }
import ./ids { ApprovalKey }
import ./row_checks
import ./roles { Role }

// A form shows the message that follows each `where`.
pub type UserName = Text
  where not it.is_blank() and it.char_count() <= 100, "Enter a name of up to 100 characters."

pub type Remark = Text where it.char_count() <= 500, "Keep this to 500 characters."

// `revision` goes up with each edit.
pub data Pattern { wording: Wording, revision: Int = 1, changed_at: Moment }

// An approval has its own copy of the sentence, which is what learners are shown.
pub data Approval { sentence: Sentence, audience: Audience, given_at: Moment }

pub data ApprovalIndexes { pattern: store.Index<Text> }

pub ApprovalIndexes is store.Indexes<ApprovalKey, Private<Approval>> {
  fn add_keys(edit self, key: ApprovalKey, _row: Private<Approval>) { @pattern.add(key.1) }
}

// `spelling` is the one that the elder read. `stamp` tells this from an earlier rejection of the
// same text.
pub data Rejection { spelling: Spelling, reason: Remark, stamp: Text, made_at: Moment }

// An elder's note on this revision of a pattern.
pub data HandBack { note: Remark, revision: Int }

// What an elder approved for class, to begin a hold: one sentence, or the pattern with this id.
pub type Holder = by_itself | pattern(Text)

// The ids.spelling_id of a sentence's words, as they were last spelled. With one blank, the second
// is "".
pub type WordIds = (Text, Text)

// A sentence that these words made before an edit.
pub data Earlier { words: WordIds, text_id: Text, spelling_id: Text }

// Only access.stet can look inside a private row.
pub type State {
  // By user id. Show these to others, and not email addresses.
  pub names: store.Table<Text, UserName> = store.Table(),

  // By id. A pattern's owner is its author.
  pub patterns: store.Table<Text, Private<Pattern>> = store.Table(),

  // By ids.approval_key. An approval's owner is the elder who gave it.
  pub approvals: store.Table<ApprovalKey, Private<Approval>, store.InMemory, ApprovalIndexes> =
    store.Table(),

  // By ids.text_id. While a text is here, no pattern's sentence with that text is public.
  pub holds: store.Table<Text, List<Holder>> = store.Table(),

  // By ids.spelling_id, and the pattern's id.
  pub keeps: store.Table<(Text, Text), ()> = store.Table(),

  // False until upgrade.stet has added the keeps that older data lacks.
  pub has_keeps: Bool = false,

  // By the pattern's id. A sentence's entries go when an elder approves it by itself.
  pub earlier: store.Table<Text, List<Earlier>> = store.Table(),

  // By ids.text_id. A rejection's owner is the elder who made it.
  pub rejections: store.Table<Text, Private<Rejection>> = store.Table(),

  // By the pattern's id. A note's owner is the elder who wrote it.
  pub hand_backs: store.Table<Text, Private<HandBack>> = store.Table(),
}

pub State is store.Tables

pub const database = saved_state.Database<State>.new()

// Users sign in with an email address that they've shown is theirs. Their session is in a cookie.
pub const store_options: saved_state.Options = saved_state.Options {
  members: members.Options {
    token_transport: :cookie,
    names: :confirmed_emails,
    // So that a coordinator who leaves can be removed by another.
    top_role: Role.coordinator.rank(),
  },
}

pub State is saved_state.Stored {
  keeps_members = true
  keeps_jobs = true
  staff_role = Role.coordinator.rank()  // The lowest rank for an export that takes `Staff`.

  // This runs after every change, whichever mutation, job or sign-up made it. If a rule is broken,
  // nothing is saved. Each `proved require` shows that no mutation can break its rule.
  fn rules(before: State, after: State, edit tx: saved_state.Tx) {
    State {
      names,
      patterns,
      approvals,
      holds,
      keeps,
      has_keeps: _,
      earlier,
      rejections,
      hand_backs,
    } = after

    role = roles.with_rank(tx.role)

    only_own_name = names.all_changes(before.names, (member_id, _, _) => member_id == tx.user_id)
    tx.guard_rule(
      "only a coordinator can set someone else's name",
      only_own_name or role is :coordinator,
    )

    by_author = patterns.all_changes(before.patterns, (_, old_row, new_row) => {
      author = old_row?.owner else tx.user_id
      may_write = role is :elder | :coordinator or (role is :apprentice and author == tx.user_id)
      may_write and (new_row?.owner else author) == author
    })

    author_rule = tx.keeps_rule(
      "a pattern keeps its author, and only they, an elder or a coordinator can change it",
      by_author,
    )
    proved require author_rule

    // Others may remove an approval, as they do by removing its word. One that's only lowered
    // to class still has the name of the elder who read it.
    by_elder = approvals.all_changes(before.approvals, (key, _, new_row) => {
      row = new_row else return true
      role is :elder and (row.owner == tx.user_id or row_checks.is_only_lowered(before, key, row))
    })

    approver_rule = tx.keeps_rule("only an elder approves, and only in her own name", by_elder)
    proved require approver_rule

    held_by_elder = holds.all_changes(before.holds, (_, _, _) => role is :elder)
    holds_rule = tx.keeps_rule("only an elder holds a text, or lets it out", held_by_elder)
    proved require holds_rule

    opened_by_elder =
      keeps.all_changes(before.keeps, (_, _, new_row) => { new_row is not none or role is :elder })

    opener_rule = tx.keeps_rule("only an elder opens a sentence that's kept", opened_by_elder)
    proved require opener_rule

    by_insider = earlier.all_changes(before.earlier, (id, _, _) => {
      role is :elder | :coordinator or before.patterns.get(id)?.owner == tx.user_id
    })

    earlier_rule =
      tx.keeps_rule("only those who may edit a pattern change what it remembers", by_insider)
    proved require earlier_rule

    rejected_by_elder = rejections.all_changes(before.rejections, (_, _, _) => role is :elder)
    rejections_rule =
      tx.keeps_rule("only an elder rejects, or takes a rejection back", rejected_by_elder)
    proved require rejections_rule

    noted_by_elder = hand_backs.all_changes(
      before.hand_backs,
      (id, _, _) => role is :elder or not patterns.has(id),
    )
    notes_rule = tx.keeps_rule("only an elder changes the note on a pattern", noted_by_elder)
    proved require notes_rule

    are_sound = row_checks.patterns_are_sound(before, after)
    sound_rule = tx.keeps_rule("a saved pattern has no problems", are_sound)
    proved require sound_rule

    are_current = row_checks.approvals_are_current(before, after)
    current_rule =
      tx.keeps_rule("an approval is for a sentence that its pattern makes", are_current)
    proved require current_rule

    are_held = row_checks.class_approvals_are_held(before, after)
    held_rule = tx.keeps_rule("approving a sentence for class holds its text", are_held)
    proved require held_rule

    are_opened = row_checks.holds_end_by_approval(before, after, tx)
    opened_rule =
      tx.keeps_rule("a hold only ends as an elder approves its text for the public", are_opened)
    proved require opened_rule

    are_chosen = row_checks.holds_release_nothing_else(before, after, tx)
    chosen_rule =
      tx.keeps_rule("the end of a hold only opens the sentences that she's approving", are_chosen)
    proved require chosen_rule

    none_left_over = row_checks.edits_leave_no_approvals(before, after)
    left_over_rule =
      tx.keeps_rule("an approval ends when its sentence leaves the pattern", none_left_over)
    proved require left_over_rule

    none_withdrawn = role is :elder or row_checks.approvals_end_by_edits(before, after)
    withdrawn_rule = tx.keeps_rule(
      "only an elder ends the approval of a sentence that's still made",
      none_withdrawn,
    )
    proved require withdrawn_rule
  }

  // These are proved too, and a release tests them on the rows that it starts with.
  fn invariants(before: State, after: State, edit checks: saved_state.Checks) {
    State { approvals, rejections, .. } = after

    // An approval that was already there is left to the next rule.
    stays_out = approvals.all_changes(before.approvals, ((text_id, _, _), old_row, new_row) => {
      new_row is none or old_row is not none or not rejections.has(text_id)
    })

    stays_out_rule =
      checks.keeps_rule("a rejected text can't be approved, in any pattern", stays_out)
    proved require stays_out_rule

    is_removed = rejections.all_changes(before.rejections, (text_id, _, new_row) => {
      new_row is none or approvals.count_under(text_id) == 0
    })

    removed_rule = checks.keeps_rule("a rejection removes every approval of its text", is_removed)
    proved require removed_rule

    are_filed = row_checks.approvals_are_filed(before, after)
    filed_rule =
      checks.keeps_rule("an approval is filed under its own text and sentence", are_filed)
    proved require filed_rule
  }
}
