// The keys that decisions are saved under. They're hashes, since a table's keys aren't private.
import codec
import sha256
import ../share/sentences { Sentence }
import ../share/syllabary { letters_in }
import ../share/wording { Spelling }

// Is the same for every sentence that has this Cherokee text, wherever it came from.
pub fn text_id(sentence: Sentence) -> Text {
  hash(syllabary.letters_of(sentence.spelling.syllabary))
}

// No spacing, punctuation, tone mark, case, topic, phonetics or English makes another text.
pub proof fn same_letters_are_same_text(one: Sentence, other: Sentence) {
  require letters_in(utf8_chars(one.spelling.syllabary))
    == letters_in(utf8_chars(other.spelling.syllabary))
  claim if text_id(one) returns id and text_id(other) returns other_id { id == other_id }

  if syllabary.letters_of(one.spelling.syllabary) returns letters
      and syllabary.letters_of(other.spelling.syllabary) returns other_letters {
    utf8_back(letters, other_letters)
  }
}

// The text comes first, so that a rejection can find its approvals in every pattern.
pub type ApprovalKey = (Text, Text, Text)

pub fn approval_key(pattern_id: Str, sentence: Sentence) -> ApprovalKey {
  (text_id(sentence), pattern_id, sentence_id(sentence))
}

// Differs if anything that a learner would be shown differs.
fn sentence_id(sentence: Sentence) -> Text {
  spelling = sentence.spelling
  hash_parts([sentence.topic, spelling.syllabary, spelling.phonetics, spelling.english])
}

// Is the same for a word or a sentence in any topic.
pub fn spelling_id(spelling: Spelling) -> Text {
  hash_parts([spelling.syllabary, spelling.phonetics, spelling.english])
}

fn hash_parts(parts: [Str]) -> Text { hash(parts.map(part => "{part.size}:{part}").join("")) }
fn hash(text: Str) -> Text { codec.hex(sha256.sha256(text)) }
