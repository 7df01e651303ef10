// Deals flash cards from the sentences that someone may see.
import sha256
import server/backend { User }
import ./access { is_let_in }
import ./collection { Card, Topic, cards_for, is_fit_card }
import ./state { State }

// `topics` and `total` are about all that this person may see.
pub data Deck { seed: Text, cards: List<Card>, topics: List<Topic>, total: Int }

pub type Seed = Text where it.size <= 64

const deck_size = 10

// A seed always deals the same cards. So the page can follow changes, and a card that's rejected
// leaves a round without the rest being shuffled.
export query deck(user: User?, db: State, topic: Text, seed: Seed) -> Deck by anyone {
  // privacy.stet proves that the counts, the topics and the order give nothing else away.
  claim succeeds and every card in result.cards { is_fit_card(db, is_let_in(user), card) }

  // With no topic it deals ten of this person's cards, or all if there are fewer.
  claim succeeds and result.total == cards_for(db, access.rank_of(user)).size
  claim succeeds and if topic.is_empty() { result.cards.size == min(10, result.total) }

  dealt_from(cards_for(db, access.rank_of(user)), topic, seed)
}

fn dealt_from(visible: [Card], topic: Str, seed: Str) -> Deck {
  in_topic = visible.filter(card => collection.is_in_topic(card, topic))
  var places =
    List.filled_by(in_topic.size, i => (sha256.sha256("{seed} {in_topic[i].id}").be32(0) else 0, i))
  places.sort()
  places.truncate(deck_size)
  Deck {
    seed,
    cards: places.map(((_, i)) => in_topic[i]),
    topics: collection.topics_of(visible),
    total: visible.size,
  }
}
