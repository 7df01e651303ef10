// Picks the few sentences that an elder reads in place of all of a pattern's.
import ./sentences { Pick }

// Goes down both lists side by side, and starts the shorter one again when it runs out.
pub fn sample(first_count: Size, second_count: Size) -> List<Pick> {
  require first_count > 0, second_count > 0

  // Every word is used, and no smaller sample could do that.
  claim every word in 0..first_count { result[word].first == word }
  claim every word in 0..second_count { result[word].second == word }
  claim result.size == max(first_count, second_count)
  claim every pick in result {
    0 <= pick.first < first_count and 0 <= pick.second < second_count
  }

  List.filled_by(max(first_count, second_count), i => Pick {
    first: i % first_count,
    second: i % second_count,
  })
}

// A rejected sentence doesn't show that its words are good. So this adds to the sample, until every
// word of the sentences that are `left` is in one of them that she's shown.
pub fn topped_up(sample: [Pick], left: [Pick]) -> List<Pick> {
  claim result[..sample.size] == sample
  claim every pick in left {
    any shown in result { left.has(shown) and shown.first == pick.first }
  }

  claim every pick in left {
    any shown in result { left.has(shown) and shown.second == pick.second }
  }

  var picks: List<Pick> = copy sample
  for pick in left {
    if not has_words_of(picks, left, pick) { picks.push(pick) }
  }

  picks
}

fn has_words_of(shown: [Pick], left: [Pick], pick: Pick) -> Bool {
  shown.any(other => other.first == pick.first and left.has(other))
    and shown.any(other => other.second == pick.second and left.has(other))
}
