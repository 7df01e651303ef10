// The fields of the pattern editor.
import editing { Draft }
import icons { Icon }
import text_search
import widgets/combobox
import ../../share/wording { Blank, Script, Spelling, Word, Wording, max_words }
import ./syllabary_field { SyllabaryField }

// What's in the fields at this moment, apart from any words that aren't finished.
pub fn typed_wording(draft: Draft<Wording>) -> Wording {
  Wording {
    topic: draft.topic.text(),
    frame: typed_spelling(draft.frame),
    first_words: typed_words(draft.first_words).filter(is_finished),
    second_words: typed_words(draft.second_words).filter(is_finished),
    pairs: draft.pairs.value(),
  }.trimmed()
}

// The same with all of its words, so that one keeps its pairs while it's being retyped.
pub fn with_every_row(draft: Draft<Wording>) -> Wording {
  Wording {
    ..typed_wording(draft),
    first_words: named_words(draft.first_words),
    second_words: named_words(draft.second_words),
    pairs: draft.pairs.value(),
  }
}

fn is_finished(word: Word) -> Bool {
  Script.all.all(script => not word.spelling.in_script(script).is_blank())
}

fn named_words(draft: Draft<List<Word>>) -> List<Word> {
  var words = typed_words(draft)
  for i, edit word in words {
    if word.spelling.english.is_blank() { word.spelling.english = "word {i + 1}" }
  }

  words
}

fn typed_words(draft: Draft<List<Word>>) -> List<Word> {
  draft.map(word => Word { id: word.id.value() else 0, spelling: typed_spelling(word.spelling) })
}

fn typed_spelling(draft: Draft<Spelling>) -> Spelling {
  Spelling {
    syllabary: draft.syllabary.text(),
    phonetics: draft.phonetics.text(),
    english: draft.english.text(),
  }
}

// Suggests the topics in use, so that one doesn't split into several spellings.
pub view TopicField(edit topic: Draft<Text>, topics: List<Text>) {
  <div>
    <label for="topic" class="caption">"Topic"</label>
    <combobox.Combobox
      id="topic"
      placeholder="Animals"
      form-part={edit @topic}
      text={@topic.text()}
      options={topics.filter(name => text_search.contains(name, @topic.text()))}
      on.input={@topic.set(value)}
      on.pick={@topic.set(value)}
    >
      view row(name) { "{name}" }
    </combobox.Combobox>
  </div>
}

pub view FrameFields(edit frame: Draft<Spelling>) {
  <fieldset class="card stack">
    <legend>"The sentence"</legend>
    <p class="muted">
      "Type [1] where the first list's words go, and [2] for a second list if you have one."
    </p>
    <div>
      <p class="caption" aria-hidden="true">"Syllabary"</p>
      <SyllabaryField
        name="Syllabary"
        text={edit @frame.syllabary}
        extra_keys={["[1]", "[2]", ".", "?"]}
      />
    </div>
    <div><label>"Phonetics" <Verbatim value={edit @frame.phonetics}/></label></div>
    <div>
      <label>
        "English" <input value={edit @frame.english} placeholder="I see a [1]." required/>
      </label>
    </div>
  </fieldset>
}

// `on.add` is called just before a word is added.
pub view WordFields(blank: Blank, edit words: Draft<List<Word>>, on.add) {
  live least = if blank is :first { 1 } else { 0 }

  <fieldset class="card stack words-{blank.name}" form-part={edit @words}>
    <legend>"Words for " <span class="blank">{blank.placeholder}</span></legend>
    if @words.is_empty() {
      <p class="muted">
        "With a second list, you can choose which of its words go with which above."
      </p>
    } else {
      <div class="word-row headings" aria-hidden="true">
        <span>"Syllabary"</span>
        <span>"Phonetics"</span>
        <span>"English"</span>
      </div>
    }
    for i, word in @words {
      name = "word {i + 1} of list {blank.number}"
      <div class="word-row">
        <SyllabaryField name="Syllabary for {name}" text={edit @words[i].spelling.syllabary}/>
        <div>
          <Verbatim
            aria-label="Phonetics for {name}"
            placeholder="Phonetics"
            value={edit @words[i].spelling.phonetics}
          />
        </div>
        <div>
          <Verbatim
            aria-label="English for {name}"
            placeholder="English"
            value={edit @words[i].spelling.english}
          />
        </div>
        <button
          type="button"
          class="ghost icon"
          aria-label="Remove {name}"
          disabled={@words.size <= @least}
          on.click={_ = @words.remove(i)}
        >
          <Icon name={icons.x}/>
        </button>
      </div>
    }
    if @words.size < max_words {
      <div class="row">
        <button
          type="button"
          on.click={
            on.add()
            @words.add().id.set(Random.below(1 << 50))
          }
        >
          <Icon name={icons.plus}/>
          "Add a word for {blank.placeholder}"
        </button>
      </div>
    } else {
      <p class="muted">"A list has up to {max_words} words, so that an elder can read them all."</p>
    }
  </fieldset>
}

// A field in which the browser mustn't correct or capitalize anything.
pub view Verbatim(...input) {
  <input autocomplete="off" autocapitalize="off" autocorrect="off" spellcheck="false" required .../>
}
