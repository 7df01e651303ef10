// Proves that browsing and practicing give away nothing but the sentences that someone may see: not
// by a count, a topic, a search or an order. Each of them claims that it's never refused, so a
// refusal can't either. Nothing calls this code.
import server/backend { User }
import ./access { approval_at, is_due, is_in_class, is_let_in, is_open_to_all }
import ./collection
import ./ids { ApprovalKey }
import ./practice { Seed }
import ./state { State }

// The two may differ in any pattern, rejection, name or note, and in any approval that this person
// may not see.
spec fn look_alike(one: State, other: State, in_class: Bool) -> Bool {
  every key: ApprovalKey {
    is_due(one, in_class, key) == is_due(other, in_class, key)
      and if is_due(one, in_class, key) {
        approval_at(one, key)?.sentence == approval_at(other, key)?.sentence
          and is_open_to_all(one, key) == is_open_to_all(other, key)
      }
  }
}

pub proof fn browsing_gives_nothing_away(
  one: State,
  other: State,
  user: User?,
  topic: Text,
  search: Text,
  page: Int,
) {
  require look_alike(one, other, is_let_in(user))
  claim if collection.browse(user, one, topic, search, page) returns reply
      and collection.browse(user, other, topic, search, page) returns other_reply {
    reply == other_reply
  }

  same_sentences(one, other, access.rank_of(user))
}

pub proof fn practicing_gives_nothing_away(
  one: State,
  other: State,
  user: User?,
  topic: Text,
  seed: Seed,
) {
  require look_alike(one, other, is_let_in(user))
  claim if practice.deck(user, one, topic, seed) returns reply
      and practice.deck(user, other, topic, seed) returns other_reply {
    reply == other_reply
  }

  same_sentences(one, other, access.rank_of(user))
}

proof fn same_sentences(one: State, other: State, rank: Int) {
  require look_alike(one, other, is_in_class(rank))
  claim identical(access.approved_sentences(one, rank), access.approved_sentences(other, rank))

  same_members_sorted(
    access.approved_sentences(one, rank),
    access.approved_sentences(other, rank),
    (a, b) => a.key < b.key,
  )
}
