// What an apprentice types: a sentence with a blank or two, and the words that fill them.
import unicode

// The lists are short so that an elder can read a sample that has every word.
pub const max_words = 12

// The three ways that a word or a sentence is written. A person types each, and the app never
// works one out from another.
pub data Spelling { syllabary: Text, phonetics: Text, english: Text }

// The id stays the same when a word is respelled, so that it keeps its row and its pairs.
pub data Word { key id: Int, spelling: Spelling }

// The ids of two words that go together, one from each list.
pub data Pair { first: Int, second: Int }

// Each line of `frame` writes its blanks as [1] and [2], since English may put them in another
// order. A pattern with one blank has no `second_words`.
pub data Wording {
  topic: Text,
  frame: Spelling,
  first_words: List<Word>,
  second_words: List<Word>,

  // Those that are ticked, or none while they all are. So a new word goes with every word while no
  // pair is unticked, and otherwise starts with none.
  pairs: List<Pair>? = none,
}

pub type Script = syllabary | phonetics | english

pub fn Spelling.in_script(self, script: Script) -> Str {
  match script {
    :syllabary => @syllabary
    :phonetics => @phonetics
    :english => @english
  }
}

pub table Blank | placeholder: Str | number: Int {
  first         | "[1]"            | 1
  second        | "[2]"            | 2
}

pub fn Wording.words(self, blank: Blank) -> [Word] {
  if blank is :first { @first_words } else { @second_words }
}

// What to call a word in a message. Several forms of a verb may have the same English.
pub fn Wording.name_of(self, blank: Blank, word: Word) -> Text {
  Spelling { syllabary, phonetics, english } = word.spelling
  is_shared = @words(blank).count(other => other.spelling.english == english) > 1
  if is_shared { "{english} ({syllabary} {phonetics})" } else { english }
}

pub fn Wording.is_ticked(self, pair: Pair) -> Bool { @pairs?.has(pair) else true }

// Ticked or not, in the order of the lists.
pub fn Wording.all_pairs(self) -> List<Pair> {
  @first_words.flat_map(first => {
    @second_words.map(second => Pair { first: first.id, second: second.id })
  })
}

pub fn Wording.ticked_pairs(self) -> List<Pair> { @all_pairs().filter(pair => @is_ticked(pair)) }

// Anyone can send lists that are too long, and their pairs would take long to go through.
pub fn Wording.has_short_lists(self) -> Bool {
  @first_words.size <= max_words and @second_words.size <= max_words
}

// The one way to write these ticks: in order, and with nothing left of a word that has gone.
pub fn Wording.tidy_pairs(self) -> List<Pair>? {
  claim ticks_just(self, result)

  if not @has_short_lists() { return @pairs }
  if @all_pairs().all(pair => @is_ticked(pair)) { none } else { @ticked_pairs() }
}

// Drops what nobody can see: the spaces at the ends of each field, and how the ticks were arrived
// at.
pub fn Wording.trimmed(self) -> Wording {
  claim result.topic == unicode.trim(@topic) and is_only_trimmed(result.frame, @frame)
  claim are_only_trimmed(result.first_words, @first_words)
  claim are_only_trimmed(result.second_words, @second_words)
  claim ticks_just(self, result.pairs)

  Wording {
    topic: unicode.trim(@topic),
    frame: @frame.trimmed(),
    first_words: @first_words.map(word => Word { id: word.id, spelling: word.spelling.trimmed() }),
    second_words: @second_words.map(word => Word {
      id: word.id,
      spelling: word.spelling.trimmed(),
    }),
    pairs: @tidy_pairs(),
  }
}

fn Spelling.trimmed(self) -> Spelling {
  Spelling {
    syllabary: unicode.trim(@syllabary),
    phonetics: unicode.trim(@phonetics),
    english: unicode.trim(@english),
  }
}

spec fn is_only_trimmed(saved: Spelling, typed: Spelling) -> Bool {
  saved.syllabary == unicode.trim(typed.syllabary)
    and saved.phonetics == unicode.trim(typed.phonetics)
    and saved.english == unicode.trim(typed.english)
}

spec fn are_only_trimmed(saved: [Word], typed: [Word]) -> Bool {
  saved.size == typed.size and every i, word in saved {
    word.id == typed[i].id and is_only_trimmed(word.spelling, typed[i].spelling)
  }
}

// Of this wording's words, `pairs` ticks the same ones as it does.
spec fn ticks_just(wording: Wording, pairs: List<Pair>?) -> Bool {
  every first in wording.first_words {
    every second in wording.second_words {
      pair = Pair { first: first.id, second: second.id }
      (pairs?.has(pair) else true) == (wording.pairs?.has(pair) else true)
    }
  }
}
