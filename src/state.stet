// What the server saves, and the rules that it follows. Rows are held in memory, and each change is
// synced to a log on disk before the reply is sent.
import server/members
import server/private_rows { Private }
import server/saved_state
import server/store
import ../share/sentences { Sentence }
import ../share/standing { Audience }
import ../share/wording { Wording }
import ./row_checks
import ./roles { Role }

// A form shows the message that follows each `where`.
pub type UserName = Text
  where not it.is_blank() and it.char_count() <= 100, "Enter a name of up to 100 characters."

// `revision` goes up with each edit.
pub data Pattern { wording: Wording, revision: Int = 1, changed_at: Moment }

// An approval has its own copy of the sentence, which is what learners are shown.
pub data Approval { sentence: Sentence, audience: Audience, given_at: Moment }

// How an elder kept a text for class.
pub type Holder = by_itself | pattern(Text)

// Only access.stet can look inside a private row.
pub type State {
  // By user id. Show these to others, and not email addresses.
  pub names: store.Table<Text, UserName> = store.Table(),

  // By id. A pattern's owner is its author.
  pub patterns: store.Table<Text, Private<Pattern>> = store.Table(),

  // By the pattern's id and ids.sentence_id. An approval's owner is the elder who gave it.
  pub approvals: store.Table<(Text, Text), Private<Approval>> = store.Table(),

  // By ids.text_id. While a text is here, no pattern's sentence with that text is public.
  pub holds: store.Table<Text, List<Holder>> = store.Table(),
}

pub State is store.Tables

pub const database = saved_state.Database<State>.new()

// Users sign in with an email address that they've shown is theirs. Their session is in a cookie.
pub const store_options: saved_state.Options = saved_state.Options {
  members: members.Options {
    token_transport: :cookie,
    names: :confirmed_emails,
    // So that a coordinator who leaves can be removed by another.
    top_role: Role.coordinator.rank(),
  },
}

pub State is saved_state.Stored {
  keeps_members = true
  keeps_jobs = true
  staff_role = Role.coordinator.rank()  // The lowest rank for an export that takes `Staff`.

  // This runs after every change, whichever mutation, job or sign-up made it. If a rule is broken,
  // nothing is saved. Each `proved require` shows that no mutation can break its rule.
  fn rules(before: State, after: State, edit tx: saved_state.Tx) {
    State { names, patterns, approvals, holds } = after
    role = roles.with_rank(tx.role)

    only_own_name = names.all_changes(before.names, (member_id, _, _) => member_id == tx.user_id)
    tx.guard_rule(
      "only a coordinator can set someone else's name",
      only_own_name or role is :coordinator,
    )

    by_author = patterns.all_changes(before.patterns, (_, old_row, new_row) => {
      author = old_row?.owner else tx.user_id
      may_write = role is :elder | :coordinator or (role is :apprentice and author == tx.user_id)
      may_write and (new_row?.owner else author) == author
    })

    kept_by_author = tx.keeps_rule(
      "a pattern keeps its author, and only they, an elder or a coordinator can change it",
      by_author,
    )
    proved require kept_by_author

    // Others may remove an approval, as they do by removing its word.
    by_elder = approvals.all_changes(before.approvals, (_, _, new_row) => {
      new_row is none or (role is :elder and new_row?.owner == tx.user_id)
    })

    kept_by_elder = tx.keeps_rule("only an elder approves, and only in her own name", by_elder)
    proved require kept_by_elder

    held_by_elder = holds.all_changes(before.holds, (_, _, _) => role is :elder)
    kept_holds =
      tx.keeps_rule("only an elder keeps a text for class, or lets it out", held_by_elder)
    proved require kept_holds

    are_sound = row_checks.patterns_are_sound(before, after, tx)
    tx.guard_rule("a saved pattern has no problems", are_sound)

    are_current = row_checks.approvals_are_current(before, after, tx)
    tx.guard_rule("an approval is for a sentence that its pattern makes", are_current)
  }
}
