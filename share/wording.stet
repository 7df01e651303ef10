// What an apprentice types: a sentence with a blank or two, and the words that fill them.
import unicode

// The three ways that a word or a sentence is written. A person types each, and the app never
// works one out from another.
pub data Spelling { syllabary: Text, phonetics: Text, english: Text }

// The id tells the editor's rows apart, and means nothing else.
pub data Word { key id: Int, spelling: Spelling }

// Each line of `frame` marks its blanks as [1] and [2], since English may put them in another
// order. A pattern with one blank has no `second_words`.
pub data Wording { topic: Text, frame: Spelling, first_words: List<Word>, second_words: List<Word> }

pub type Script = syllabary | phonetics | english

pub fn Spelling.in_script(self, script: Script) -> Str {
  match script {
    :syllabary => @syllabary
    :phonetics => @phonetics
    :english => @english
  }
}

pub table Blank | mark: Str | number: Int {
  first         | "[1]"     | 1
  second        | "[2]"     | 2
}

pub fn Wording.words(self, blank: Blank) -> [Word] {
  if blank is :first { @first_words } else { @second_words }
}

// Drops the spaces that nobody can see at the ends of each field.
pub fn Wording.trimmed(self) -> Wording {
  claim result.topic == unicode.trim(@topic) and is_only_trimmed(result.frame, @frame)
  claim are_only_trimmed(result.first_words, @first_words)
  claim are_only_trimmed(result.second_words, @second_words)

  Wording {
    topic: unicode.trim(@topic),
    frame: @frame.trimmed(),
    first_words: @first_words.map(word => Word { id: word.id, spelling: word.spelling.trimmed() }),
    second_words: @second_words.map(word => Word {
      id: word.id,
      spelling: word.spelling.trimmed(),
    }),
  }
}

fn Spelling.trimmed(self) -> Spelling {
  Spelling {
    syllabary: unicode.trim(@syllabary),
    phonetics: unicode.trim(@phonetics),
    english: unicode.trim(@english),
  }
}

spec fn is_only_trimmed(saved: Spelling, typed: Spelling) -> Bool {
  saved.syllabary == unicode.trim(typed.syllabary)
    and saved.phonetics == unicode.trim(typed.phonetics)
    and saved.english == unicode.trim(typed.english)
}

spec fn are_only_trimmed(saved: [Word], typed: [Word]) -> Bool {
  saved.size == typed.size
    and every i, word in saved { is_only_trimmed(word.spelling, typed[i].spelling) }
}
