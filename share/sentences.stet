// Spells out a pattern's sentences, by putting its words in its blanks just as they were typed.
import ./wording { Blank, Pair, Script, Spelling, Wording }

// All that a learner is shown of a sentence, and so all that an elder approves.
pub data Sentence { topic: Text, spelling: Spelling }

// Which word of each list a sentence uses. With one blank, `second` is always 0.
pub data Pick { first: Int, second: Int }

pub fn Pick.position(self, blank: Blank) -> Int {
  if blank is :first { @first } else { @second }
}

// How many values a Pick may have for this blank.
pub fn choices(wording: Wording, blank: Blank) -> Size { max(1, wording.words(blank).size) }

pub fn picks_of(wording: Wording) -> List<Pick> {
  claim are_all_picks(wording, result)

  var picks = List<Pick>()
  for first in 0..wording.first_words.size {
    for second in 0..choices(wording, :second) {
      invariant every pick: Pick {
        picks.has(pick)
          == (is_made(wording, pick)
            and (pick.first < first or (pick.first == first and pick.second < second)))
      }

      is_ticked = wording.second_words.is_empty() or wording.is_ticked(Pair {
        first: wording.first_words[first].id,
        second: wording.second_words[second].id,
      })

      if is_ticked { picks.push(Pick { first, second }) }
    }
  }

  picks
}

// These are the sentences that the pattern makes, each just once.
pub spec fn are_all_picks(wording: Wording, picks: [Pick]) -> Bool {
  picks.all_distinct(pick => pick)
    and every pick: Pick { picks.has(pick) == is_made(wording, pick) }
}

// Its words are in the lists, and if there are two of them, they're ticked as a pair.
pub spec fn is_made(wording: Wording, pick: Pick) -> Bool {
  first = wording.first_words.get(pick.first) else return false
  if wording.second_words.is_empty() { return pick.second == 0 }
  second = wording.second_words.get(pick.second) else return false
  ticked = wording.pairs else return true
  ticked.has(Pair { first: first.id, second: second.id })
}

// Each word is in a sentence that the pattern makes.
pub spec fn pairs_every_word(wording: Wording) -> Bool {
  uses_every_word(wording, picks_of(wording))
}

pub spec fn uses_every_word(wording: Wording, picks: [Pick]) -> Bool {
  (every word in 0..wording.first_words.size {
    any pick in picks { pick.first == word }
  })
    and every word in 0..wording.second_words.size {
      any pick in picks { pick.second == word }
    }
}

pub fn sentences_of(wording: Wording) -> List<Sentence> {
  claim every sentence in result {
    any pick: Pick {
      is_made(wording, pick) and sentence == sentence_for(wording, pick)
    }
  }

  claim every pick: Pick {
    if is_made(wording, pick) { result.has(sentence_for(wording, pick)) }
  }

  picks_of(wording).map(pick => sentence_for(wording, pick))
}

pub fn sentence_for(wording: Wording, pick: Pick) -> Sentence {
  claim result.topic == wording.topic  // verbatim.stet has the claims about its lines.

  spelling = Spelling {
    syllabary: filled(wording, pick, :syllabary),
    phonetics: filled(wording, pick, :phonetics),
    english: filled(wording, pick, :english),
  }

  Sentence { topic: wording.topic, spelling }
}

// A word has no square brackets, so filling one blank can't make another.
fn filled(wording: Wording, pick: Pick, script: Script) -> Text {
  var line = Text(wording.frame.in_script(script))
  for blank in Blank.all {
    word = wording.words(blank).get(pick.position(blank)) else continue
    line = line.replace(blank.placeholder, word.spelling.in_script(script))
  }

  line
}
