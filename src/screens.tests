// Reads and works the screens that several files' tests open.
import test_tabs { BrowserTab, css }
import ../share/wording { Spelling }

with test_tabs

// ## A pattern's screen

pub fn sample_of(tab: BrowserTab) -> List<Text> { tab.texts(css(".sample .english")) }
pub fn badges_of(tab: BrowserTab) -> List<Text> { tab.texts(css(".sample .standing")) }

// This reads the cards on Patterns too.
pub fn tally_of(tab: BrowserTab) -> List<Text> {
  tab.texts(css(":is(.overview, .pattern-card) .legend li"))
}

pub fn reject(tab: BrowserTab, english: Str) {
  tab.click("Reject: {english}")
  tab.click("Yes, reject")
}

// Returns what her question said, under its heading.
pub fn open_all(tab: BrowserTab) -> Text {
  tab.click("Approve all for the public")
  said = tab.texts(css("dialog p")).join(" ")
  tab.click("Yes, approve")
  said
}

// ## The editor

pub fn type_frame(tab: BrowserTab, topic: Str, frame: Spelling) {
  tab.type("Topic", topic)
  tab.type("Syllabary", frame.syllabary)
  tab.type("Phonetics", frame.phonetics)
  tab.type("English", frame.english)
}

// Adds the word's row first, unless it's the one that a new pattern starts with.
pub fn type_word(tab: BrowserTab, list: Int, row: Int, word: Spelling) {
  if (list, row) != (1, 1) { tab.click("Add a word for [{list}]") }
  retype_word(tab, list, row, word)
}

pub fn retype_word(tab: BrowserTab, list: Int, row: Int, word: Spelling) {
  tab.type("Syllabary for word {row} of list {list}", word.syllabary)
  tab.type("Phonetics for word {row} of list {list}", word.phonetics)
  tab.type("English for word {row} of list {list}", word.english)
}
