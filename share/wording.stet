// What an apprentice types: a sentence with a blank or two, and the words that fill them.

// The three ways that a word or a sentence is written. A person types each, and the app never
// works one out from another.
pub data Spelling { syllabary: Text, phonetics: Text, english: Text }

// The id tells the editor's rows apart, and means nothing else.
pub data Word { key id: Int, spelling: Spelling }

// Each line of `frame` marks its blanks as [1] and [2], since English may put them in another
// order. A pattern with one blank has no `second_words`.
pub data Wording { topic: Text, frame: Spelling, first_words: List<Word>, second_words: List<Word> }
