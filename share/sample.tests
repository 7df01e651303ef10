import random
import ./examples { dog, who_sees }

fn picks(pairs: [(Int, Int)]) -> List<Pick> {
  pairs.map(((first, second)) => Pick { first, second })
}

const three_by_two = picks([(0, 0), (0, 1), (1, 0), (1, 1), (2, 0), (2, 1)])
const usual = picks([(0, 0), (1, 1), (2, 0)])

fn lists_of(firsts: Size, seconds: Size) -> Wording {
  who_sees(List.filled(firsts, dog), List.filled(seconds, dog))
}

fn all_picks(firsts: Size, seconds: Size) -> List<Pick> {
  List.filled_by(firsts * seconds, n => Pick { first: n / seconds, second: n % seconds })
}

expect sample(lists_of(3, 1), all_picks(3, 1)) == picks([(0, 0), (1, 0), (2, 0)])
expect sample(lists_of(3, 2), three_by_two) == usual
expect sample(lists_of(2, 3), all_picks(2, 3)) == picks([(0, 0), (1, 1), (0, 2)])
expect sample(lists_of(3, 2), []).is_empty()

// Taking the first of these, which brings two new words, would cost a fifth sentence.
expect sample(lists_of(3, 3), picks([(0, 0), (0, 1), (0, 2), (1, 0), (2, 0)]))
  == picks([(0, 1), (0, 2), (1, 0), (2, 0)])

// A bit for each word that these use.
fn words_in(chosen: [Pick]) -> u32 {
  var words: u32 = 0
  for pick in chosen {
    words |= (u32(1) << pick.first) | (u32(1) << (12 + pick.second))
  }

  words
}

// Tries every sample of one sentence, then of two, and so on.
fn fewest_by_search(ticked: [Pick]) -> Int {
  var reached = Set.of([u32(0)]), size = 0
  while not reached.has(words_in(ticked)) {
    reached = Set.of(reached.keys().flat_map(words => ticked.map(it => words | words_in([it]))))
    size += 1
  }

  size
}

test "for every way to tick 3 words by 4, no smaller sample has all of their words" {
  set_time_limit(120s)
  (firsts, seconds) = each((3, 4), (4, 3))
  for ticks in 0..1 << 12 {
    ticked = all_picks(firsts, seconds)
      .filter(pick => (ticks >> (pick.first * seconds + pick.second)) % 2 == 1)
    chosen = sample(lists_of(firsts, seconds), ticked)
    expect chosen.all(pick => ticked.has(pick)) and words_in(chosen) == words_in(ticked)
    expect chosen.size == fewest_by_search(ticked)
  }
}

// Words that never go together each need a sentence of their own.
fn most_words_apart(ticked: [Pick]) -> Int {
  var most = 0
  for firsts in u32(0)..1 << 12 {
    var apart = words_in(ticked) & (firsts | 0xFFF000)
    for pick in ticked {
      if (firsts >> pick.first) % 2 == 1 { apart &= ~(u32(1) << (12 + pick.second)) }
    }

    most = max(most, Int(apart.count_ones()))
  }

  most
}

test "with 12 words by 12, the sample is no longer than it has to be" (seed: u32) {
  set_time_limit(120s)
  var rng = random.new(seed)
  density = 0.05 + 0.25 * rng.float()
  ticked = all_picks(12, 12).filter(_ => rng.chance(density))
  chosen = sample(lists_of(12, 12), ticked)
  expect chosen.all(pick => ticked.has(pick)) and words_in(chosen) == words_in(ticked)
  expect chosen.size == most_words_apart(ticked)
}

test "nothing is added while each word is in a sentence that isn't rejected" {
  expect topped_up(usual, three_by_two) == usual
  expect topped_up(usual, []) == usual
}

test "the words of a rejected sentence are shown again in others" {
  left = three_by_two.filter(pick => pick != Pick { first: 1, second: 1 })
  expect topped_up(usual, left) == usual + picks([(0, 1), (1, 0)])
}

test "a word whose sentences are all rejected isn't shown again" {
  left = three_by_two.filter(pick => pick.first != 2)
  expect topped_up(usual, left) == usual
}
