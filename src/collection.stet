// The approved sentences, which learners and visitors browse.
import text_search
import unicode
import server/backend { User }
import ../share/sentences { Sentence }
import ../share/syllabary
import ../share/wording { Spelling }
import ./access { Approved, approval_at, is_due, is_in_class, is_let_in }
import ./ids { ApprovalKey }
import ./state { State }

// The same sentence has the same id, whichever pattern made it.
pub data Card { key id: Text, sentence: Sentence, is_public: Bool }

pub data Topic { key name: Text, count: Int }

// `topics` and `total` are about all that this person may see, and `found` is how many of those
// match. `cards` is one page of them.
pub data Results {
  topics: List<Topic>,
  total: Int,
  found: Int,
  cards: List<Card>,
  page: Size,
  page_count: Size,
}

const page_size = 24

// Anyone can search, so this limits the work that they can ask for.
const max_search_bytes = 120

// An empty topic stands for all of them. A page that's out of range gives the nearest one, since a
// rejection can shorten the list while someone is at its end.
export query browse(
  user: User?,
  db: State,
  topic: Text,
  search: Text,
  page: Int,
) -> Results by anyone {
  // privacy.stet proves that the counts, the topics and the order give nothing else away.
  claim succeeds and every card in result.cards { is_fit_card(db, is_let_in(user), card) }

  // With no topic or search it finds all of this person's cards, and the page has its share.
  claim succeeds and result.total == cards_for(db, access.rank_of(user)).size
  claim succeeds and if topic.is_empty() and search.is_empty() { result.found == result.total }
  claim succeeds and result.cards.size == min(24, result.found - 24 * (result.page - 1))
  claim succeeds and result.cards.is_empty() == (result.found == 0)

  results_from(cards_for(db, access.rank_of(user)), topic, search, page)
}

fn results_from(visible: [Card], topic: Str, search: Str, page: Int) -> Results {
  claim if topic.is_empty() and search.is_empty() { result.found == visible.size }

  wanted = Search.of(search)
  var found =
    visible.filter(card => is_in_topic(card, topic) and wanted.finds(card.sentence.spelling))
  found.sort_by(card => (card.sentence.topic[..], card.sentence.spelling.english[..]))

  page_count = max(1, found.size.ceil_div(page_size))
  shown_page = page.clamp(1, page_count)
  start = (shown_page - 1) * page_size
  Results {
    topics: topics_of(visible),
    total: visible.size,
    found: found.size,
    cards: found[start..min(start + page_size, found.size)],
    page: shown_page,
    page_count,
  }
}

// Has each sentence once, even if several patterns make it.
pub fn cards_for(db: State, rank: Int) -> List<Card> {
  claim every card in result { is_fit_card(db, is_in_class(rank), card) }
  claim every key: ApprovalKey {
    if is_due(db, is_in_class(rank), key) {
      any card in result { card.id == key.2 }
    }
  }

  // A rejected text is never shown, and one that's held is never shown outside the class. The
  // condition is one of `State.invariants`.
  claim if every key: ApprovalKey {
    if approval_at(db, key) is some(approval) { key.0 == ids.text_id(approval.sentence) }
  } {
    every card in result {
      if ids.text_id(card.sentence) returns text_id {
        not db.rejections.has(text_id) and (is_in_class(rank) or not db.holds.has(text_id))
      }
    }
  }

  cards_of(access.approved_sentences(db, rank))
}

fn cards_of(visible: [Approved]) -> List<Card> {
  claim every card in result {
    any approved in visible {
      approved.key.2 == card.id and approved.sentence == card.sentence
    }
  }

  claim every approved in visible {
    any card in result { card.id == approved.key.2 }
  }

  var cards = Map<Text, Card>()
  for approved in visible {
    invariant every id, card in cards { card.id == id }

    (_, _, id) = approved.key
    edit card = cards.get_or_insert(id, Card { id, sentence: approved.sentence, is_public: false })
    if approved.is_public { card.is_public = true }
  }

  cards.values()
}

// The card has the very words of an approval that this person may see.
pub spec fn is_fit_card(db: State, in_class: Bool, card: Card) -> Bool {
  any key: ApprovalKey {
    is_due(db, in_class, key)
      and key.2 == card.id
      and approval_at(db, key)?.sentence == card.sentence
  }
}

pub fn is_in_topic(card: Card, topic: Str) -> Bool {
  topic.is_empty() or card.sentence.topic == topic
}

pub fn topics_of(cards: [Card]) -> List<Topic> {
  var counts = Map<Text, Int>()
  for card in cards { counts.get_or_insert(card.sentence.topic, 0) += 1 }
  counts
    .map((name, count) => Topic { name, count })
    .sorted_by(topic => text_search.fold(topic.name))
}

// A search's words, in the form that they're compared in.
data Search { in_syllabary: List<Text> = [], in_latin: List<LatinWord> = [] }

data LatinWord { as_english: Text, as_phonetics: Text }

fn Search.of(typed: Str) -> Search {
  var search = Search {}
  if typed.is_empty() { return search }
  for word in unicode.words(typed.first_bytes(max_search_bytes)) {
    letters = syllabary.letters_of(word)
    if letters.is_empty() {
      search.in_latin.push(LatinWord {
        as_english: text_search.fold(word),
        as_phonetics: plain_phonetics(word),
      })
    } else {
      search.in_syllabary.push(letters)
    }
  }

  search
}

// Each word has to be in one of the sentence's lines. Preparing a line takes far longer than
// looking through it, so that's only done once.
fn Search.finds(self, spelling: Spelling) -> Bool {
  if not @in_syllabary.is_empty() {
    letters = syllabary.letters_of(spelling.syllabary)
    if not @in_syllabary.all(word => letters.contains(word)) { return false }
  }

  if @in_latin.is_empty() { return true }
  (english, phonetics) = (text_search.fold(spelling.english), plain_phonetics(spelling.phonetics))
  @in_latin.all(word => english.contains(word.as_english) or phonetics.contains(word.as_phonetics))
}

// People differ over hyphens between syllables, so those don't count.
fn plain_phonetics(text: Str) -> Text { text_search.fold(text.replace("-", "")) }
