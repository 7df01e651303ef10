// Picks the few sentences that an elder reads in place of all of a pattern's.
import graph
import ./sentences { Pick, choices, is_made, pairs_every_word, picks_of, uses_every_word }
import ./wording { Blank, Wording }

// What an elder reads, and the editor previews. `left` are the picks that haven't been rejected.
pub fn ordinary_sample(wording: Wording, left: [Pick]) -> List<Pick> {
  claim if every pick in left { is_made(wording, pick) } {
    every pick in result { is_made(wording, pick) }
  }

  claim if pairs_every_word(wording) { uses_every_word(wording, result) }

  spec start = sample(wording, picks_of(wording))
  claim start.size <= result.size and result[..start.size] == start
  claim if every pick in left { is_made(wording, pick) } {
    result.size <= start.size + 2 * start.count(pick => not left.has(pick))
  }

  topped_up(sample(wording, picks_of(wording)), left)
}

// The fewest of these picks that use every word that's in any of them.
pub fn sample(wording: Wording, picks: [Pick]) -> List<Pick> {
  claim every pick in result { picks.has(pick) }
  claim if every pick in picks { is_made(wording, pick) } { uses_words_of(result, picks) }

  // With every pair ticked, it goes down both lists side by side.
  spec firsts = wording.first_words.size
  spec seconds = max(1, wording.second_words.size)
  claim if firsts > 0 and wording.pairs is none and picks == picks_of(wording) {
    result.size == max(firsts, seconds)
      and every i, pick in result { pick.first == i % firsts and pick.second == i % seconds }
  }

  (first_count, second_count) = (choices(wording, :first), choices(wording, :second))
  usual = side_by_side(first_count, second_count)
  prove every pick in picks {
    if is_made(wording, pick) {
      usual[pick.first].first == pick.first and usual[pick.second].second == pick.second
    }
  }

  if usual.all(pick => picks.has(pick)) { return usual }

  // Take as many as can each bring two new words. Every word that's left then costs one sentence.
  chosen = topped_up(most_with_no_word_twice(first_count, second_count, picks), picks)
  picks.filter(pick => chosen.has(pick))
}

// That's a maximum matching, in a graph that has a node for each word and an edge for each pick.
fn most_with_no_word_twice(first_count: Size, second_count: Size, picks: [Pick]) -> List<Pick> {
  edges = picks.map(pick => (pick.first, first_count + pick.second))
  words = graph.Network.undirected(first_count + second_count, edges)
    else panic("a pick's words are in its lists")
  partners = words.maximum_matching()
  picks.filter(pick => partners[pick.first] == u32(first_count + pick.second))
}

// Goes down both lists side by side, and starts the shorter one again when it runs out.
fn side_by_side(first_count: Size, second_count: Size) -> List<Pick> {
  require first_count > 0, second_count > 0

  // Every word is used, and no smaller sample could do that.
  claim every word in 0..first_count { result[word].first == word }
  claim every word in 0..second_count { result[word].second == word }
  claim result.size == max(first_count, second_count)
  claim every pick in result {
    0 <= pick.first < first_count and 0 <= pick.second < second_count
  }

  List.filled_by(max(first_count, second_count), i => Pick {
    first: i % first_count,
    second: i % second_count,
  })
}

// A rejected sentence doesn't show that its words are good. So this adds to the sample, until every
// word of the sentences that are `left` is in one of them that she's shown.
pub fn topped_up(sample: [Pick], left: [Pick]) -> List<Pick> {
  claim result[..sample.size] == sample
  claim every pick in left {
    any shown in result { left.has(shown) and shown.first == pick.first }
  }

  claim every pick in left {
    any shown in result { left.has(shown) and shown.second == pick.second }
  }

  // Each that's added is one that's left, and shows a word that none before it did.
  claim every i in sample.size..result.size {
    left.has(result[i]) and not has_words_of(result[..i], left, result[i])
  }

  claim if every pick in left { has_words_of(sample, left, pick) } { result == sample }

  // So if the sample uses all of their words, at most two are added for each that was rejected.
  claim if uses_words_of(sample, left) {
    result.size <= sample.size + 2 * sample.count(pick => not left.has(pick))
  }

  var picks: List<Pick> = copy sample
  for pick in left {
    invariant if uses_words_of(sample, left) {
      picks.size
          + lost_words(sample, picks, left, :first)
          + lost_words(sample, picks, left, :second)
        <= sample.size + 2 * sample.count(it => not left.has(it))
    }

    if not has_words_of(picks, left, pick) {
      proof loses_fewer(sample, picks, left, pick, :first)
      proof loses_fewer(sample, picks, left, pick, :second)
      picks.push(pick)
    }
  }

  picks
}

fn has_words_of(shown: [Pick], left: [Pick], pick: Pick) -> Bool {
  shown.any(other => other.first == pick.first and left.has(other))
    and shown.any(other => other.second == pick.second and left.has(other))
}

pub spec fn uses_words_of(shown: [Pick], picks: [Pick]) -> Bool {
  every pick in picks {
    (any other in shown { other.first == pick.first })
      and any other in shown { other.second == pick.second }
  }
}

spec fn shows(shown: [Pick], left: [Pick], blank: Blank, pick: Pick) -> Bool {
  any other in shown {
    other.position(blank) == pick.position(blank) and left.has(other)
  }
}

// How many of the sample have a word in this blank that's only shown in rejected sentences.
spec fn lost_words(sample: [Pick], shown: [Pick], left: [Pick], blank: Blank) -> Int {
  sample.count(pick => not shows(shown, left, blank, pick))
}

proof fn loses_fewer(sample: [Pick], shown: [Pick], left: [Pick], added: Pick, blank: Blank) {
  require left.has(added)

  spec (before, after) =
    (lost_words(sample, shown, left, blank), lost_words(sample, shown + [added], left, blank))
  claim after <= before
  claim if uses_words_of(sample, left) and not shows(shown, left, blank, added) { after < before }
}
