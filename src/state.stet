// What the server saves, and the rules that it follows. Rows are held in memory, and each change is
// synced to a log on disk before the reply is sent.
import server/members
import server/private_rows { Private }
import server/saved_state
import server/store
import ../share/sentences { Sentence }
import ../share/standing { Audience }
import ../share/wording { Spelling, Wording }
import ./ids { ApprovalKey }
import ./row_checks
import ./roles { Role }

// A form shows the message that follows each `where`.
pub type UserName = Text
  where not it.is_blank() and it.char_count() <= 100, "Enter a name of up to 100 characters."

pub type Remark = Text where it.char_count() <= 500, "Keep this to 500 characters."

// `revision` goes up with each edit.
pub data Pattern { wording: Wording, revision: Int = 1, changed_at: Moment }

// An approval has its own copy of the sentence, which is what learners are shown.
pub data Approval { sentence: Sentence, audience: Audience, given_at: Moment }

pub data ApprovalIndexes { pattern: store.Index<Text> }

pub ApprovalIndexes is store.Indexes<ApprovalKey, Private<Approval>> {
  fn add_keys(edit self, key: ApprovalKey, _row: Private<Approval>) { @pattern.add(key.1) }
}

// `spelling` is the one that the elder read. `stamp` tells this from an earlier rejection of the
// same text.
pub data Rejection { spelling: Spelling, reason: Remark, stamp: Text, made_at: Moment }

// An elder's note on this revision of a pattern.
pub data HandBack { note: Remark, revision: Int }

// How an elder kept a text for class.
pub type Holder = by_itself | pattern(Text)

// The ids.spelling_id of a sentence's words, as they were last spelled. With one blank, the second
// is "".
pub type WordIds = (Text, Text)

// A sentence that these words made before an edit.
pub data Earlier { words: WordIds, text_id: Text, spelling_id: Text }

// Only access.stet can look inside a private row.
pub type State {
  // By user id. Show these to others, and not email addresses.
  pub names: store.Table<Text, UserName> = store.Table(),

  // By id. A pattern's owner is its author.
  pub patterns: store.Table<Text, Private<Pattern>> = store.Table(),

  // By ids.approval_key. An approval's owner is the elder who gave it.
  pub approvals: store.Table<ApprovalKey, Private<Approval>, store.InMemory, ApprovalIndexes> =
    store.Table(),

  // By ids.text_id. While a text is here, no pattern's sentence with that text is public.
  pub holds: store.Table<Text, List<Holder>> = store.Table(),

  // By ids.spelling_id, and the pattern's id. keeps.stet says how these differ from holds.
  pub keeps: store.Table<(Text, Text), ()> = store.Table(),

  // False until upgrade.stet has added the keeps that older data lacks.
  pub has_keeps: Bool = false,

  // By the pattern's id. A sentence's entries go when an elder approves it by itself.
  pub earlier: store.Table<Text, List<Earlier>> = store.Table(),

  // By ids.text_id. A rejection's owner is the elder who made it.
  pub rejections: store.Table<Text, Private<Rejection>> = store.Table(),

  // By the pattern's id. A note's owner is the elder who wrote it.
  pub hand_backs: store.Table<Text, Private<HandBack>> = store.Table(),
}

pub State is store.Tables

pub const database = saved_state.Database<State>.new()

// Users sign in with an email address that they've shown is theirs. Their session is in a cookie.
pub const store_options: saved_state.Options = saved_state.Options {
  members: members.Options {
    token_transport: :cookie,
    names: :confirmed_emails,
    // So that a coordinator who leaves can be removed by another.
    top_role: Role.coordinator.rank(),
  },
}

pub State is saved_state.Stored {
  keeps_members = true
  keeps_jobs = true
  staff_role = Role.coordinator.rank()  // The lowest rank for an export that takes `Staff`.

  // This runs after every change, whichever mutation, job or sign-up made it. If a rule is broken,
  // nothing is saved. Each `proved require` shows that no mutation can break its rule.
  fn rules(before: State, after: State, edit tx: saved_state.Tx) {
    State {
      names,
      patterns,
      approvals,
      holds,
      keeps,
      has_keeps: _,
      earlier,
      rejections,
      hand_backs,
    } = after

    role = roles.with_rank(tx.role)

    only_own_name = names.all_changes(before.names, (member_id, _, _) => member_id == tx.user_id)
    tx.guard_rule(
      "only a coordinator can set someone else's name",
      only_own_name or role is :coordinator,
    )

    by_author = patterns.all_changes(before.patterns, (_, old_row, new_row) => {
      author = old_row?.owner else tx.user_id
      may_write = role is :elder | :coordinator or (role is :apprentice and author == tx.user_id)
      may_write and (new_row?.owner else author) == author
    })

    kept_by_author = tx.keeps_rule(
      "a pattern keeps its author, and only they, an elder or a coordinator can change it",
      by_author,
    )
    proved require kept_by_author

    // Others may remove an approval, as they do by removing its word. One that's only saved as
    // staying in class keeps the name of the elder who read it.
    by_elder = approvals.all_changes(before.approvals, (key, _, new_row) => {
      row = new_row else return true
      role is :elder
        and (row.owner == tx.user_id or row_checks.only_stays_in_class(before, key, row))
    })

    kept_by_elder = tx.keeps_rule("only an elder approves, and only in her own name", by_elder)
    proved require kept_by_elder

    held_by_elder = holds.all_changes(before.holds, (_, _, _) => role is :elder)
    kept_holds =
      tx.keeps_rule("only an elder keeps a text for class, or lets it out", held_by_elder)
    proved require kept_holds

    opened_by_elder =
      keeps.all_changes(before.keeps, (_, _, new_row) => { new_row is not none or role is :elder })

    kept_keeps = tx.keeps_rule("only an elder opens a sentence that's kept", opened_by_elder)
    proved require kept_keeps

    by_insider = earlier.all_changes(before.earlier, (id, _, _) => {
      role is :elder | :coordinator or before.patterns.get(id)?.owner == tx.user_id
    })

    kept_earlier =
      tx.keeps_rule("only those who may edit a pattern change what it remembers", by_insider)
    proved require kept_earlier

    rejected_by_elder = rejections.all_changes(before.rejections, (_, _, _) => role is :elder)
    kept_rejections =
      tx.keeps_rule("only an elder rejects, or takes a rejection back", rejected_by_elder)
    proved require kept_rejections

    noted_by_elder = hand_backs.all_changes(
      before.hand_backs,
      (id, _, _) => role is :elder or not patterns.has(id),
    )
    kept_notes = tx.keeps_rule("only an elder changes the note on a pattern", noted_by_elder)
    proved require kept_notes

    are_sound = row_checks.patterns_are_sound(before, after)
    kept_sound = tx.keeps_rule("a saved pattern has no problems", are_sound)
    proved require kept_sound

    are_current = row_checks.approvals_are_current(before, after)
    kept_current =
      tx.keeps_rule("an approval is for a sentence that its pattern makes", are_current)
    proved require kept_current

    are_held = row_checks.class_approvals_are_held(before, after)
    kept_held =
      tx.keeps_rule("approving a sentence for class keeps its text in class everywhere", are_held)
    proved require kept_held

    are_opened = row_checks.holds_end_by_approval(before, after, tx)
    kept_opened =
      tx.keeps_rule("a hold only ends as an elder approves its text for the public", are_opened)
    proved require kept_opened

    are_chosen = row_checks.holds_release_nothing_else(before, after, tx)
    kept_chosen =
      tx.keeps_rule("the end of a hold only opens the sentences that she's approving", are_chosen)
    proved require kept_chosen

    none_left_over = row_checks.edits_leave_no_approvals(before, after)
    kept_none_left =
      tx.keeps_rule("an approval ends when its sentence leaves the pattern", none_left_over)
    proved require kept_none_left

    none_withdrawn = role is :elder or row_checks.approvals_end_by_edits(before, after)
    kept_given = tx.keeps_rule(
      "only an elder ends the approval of a sentence that's still made",
      none_withdrawn,
    )
    proved require kept_given
  }

  // These are proved too, and a release tests them on the rows that it starts with.
  fn invariants(before: State, after: State, edit checks: saved_state.Checks) {
    State { approvals, rejections, .. } = after

    // An approval that was already there is left to the next rule.
    stays_out = approvals.all_changes(before.approvals, ((text_id, _, _), old_row, new_row) => {
      new_row is none or old_row is not none or not rejections.has(text_id)
    })

    kept_out = checks.keeps_rule("a rejected text can't be approved, in any pattern", stays_out)
    proved require kept_out

    is_removed = rejections.all_changes(before.rejections, (text_id, _, new_row) => {
      new_row is none or approvals.count_under(text_id) == 0
    })

    kept_removed = checks.keeps_rule("a rejection removes every approval of its text", is_removed)
    proved require kept_removed

    are_filed = row_checks.approvals_are_filed(before, after)
    kept_filed =
      checks.keeps_rule("an approval is filed under its own text and sentence", are_filed)
    proved require kept_filed
  }
}
