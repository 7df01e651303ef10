// The editor's boxes for which words go together, with a row for each word of the first list.
import editing { Draft }
import widgets/list_keys
import ../../share/wording { Blank, Pair, Word, Wording }

// `wording` has a word for each row of the editor, even one that isn't finished.
pub view PairFields(wording: Wording, edit pairs: Draft<List<Pair>?>) {
  fn set(chosen: [Pair], is_ticked: Bool) {
    current = Wording { ..wording, pairs: @pairs.value() }
    others = current.ticked_pairs().filter(pair => not chosen.has(pair))
    @pairs.set(
      Wording { ..wording, pairs: if is_ticked { others + chosen } else { others } }.tidy_pairs()
    )
  }

  <fieldset class="card stack pairs">
    <legend>"Which words go together"</legend>
    <p class="muted">
      "Only the ticked pairs make sentences. A word's own box is for all of its pairs at once."
    </p>
    <div class="pair-grid">
      <table>
        <thead>
          <tr>
            <td><span class="narrow-only">"All pairs of a word for [2]"</span></td>
            for column, second in wording.second_words key second.id {
              <th scope="col" class="words-second">
                <TickBox wording={wording} place={Place { column }} on.tick={set(value.0, value.1)}>
                  <Heading word={second}/>
                </TickBox>
              </th>
            }
          </tr>
        </thead>
        <tbody>
          for row, first in wording.first_words key first.id {
            <tr>
              <th scope="row" class="words-first">
                <TickBox wording={wording} place={Place { row }} on.tick={set(value.0, value.1)}>
                  <Heading word={first}/>
                </TickBox>
              </th>
              for column, second in wording.second_words key second.id {
                <td>
                  <TickBox
                    wording={wording}
                    place={Place { row, column }}
                    on.tick={set(value.0, value.1)}
                  >
                    <span class="narrow-only">{wording.name_of(:second, second)}</span>
                  </TickBox>
                </td>
              }
            </tr>
          }
        </tbody>
      </table>
    </div>

    // Messages and the focus go here, near Save, since on a phone the grid is several screens long.
    <p class="muted" tabindex="-1" form-part={edit @pairs}>
      "Ticked: {wording.ticked_pairs().size} of {wording.all_pairs().size}."
    </p>
  </fieldset>
}

// The English isn't enough, since several forms of a verb may share it.
view Heading(word: Word) {
  <span>{word.spelling.english}<small lang="chr-Latn">{word.spelling.phonetics}</small></span>
}

// The positions of a box's words. One that has no row is for its whole column, and the other way
// round.
data Place { row: Size? = none, column: Size? = none }

fn words_at(wording: Wording, blank: Blank, position: Size?) -> [Word] {
  words = wording.words(blank)
  if position is some(at) { words[at..at + 1] } else { words }
}

fn pairs_at(wording: Wording, place: Place) -> List<Pair> {
  Wording {
    ..wording,
    first_words: words_at(wording, :first, place.row),
    second_words: words_at(wording, :second, place.column),
  }.all_pairs()
}

fn label_at(wording: Wording, place: Place) -> Text {
  first = place.row.map(row => wording.name_of(:first, wording.first_words[row]))
  second = place.column.map(column => wording.name_of(:second, wording.second_words[column]))
  "{first else "Every word"} with {second else "every word"}"
}

view TickBox(wording: Wording, place: Place, on.tick: (List<Pair>, Bool), children: view()) {
  live pairs = pairs_at(wording, place)
  live ticked = @pairs.count(pair => wording.is_ticked(pair))

  <label>
    <input
      type="checkbox"
      id="pair-{number_of(place.row)}-{number_of(place.column)}"
      aria-label={label_at(wording, place)}
      checked={@ticked == @pairs.size}
      indeterminate={0 < @ticked < @pairs.size}
      on.change={on.tick((@pairs, checked))}
      on.keydown={
        if not event.key.starts_with("Arrow") { return }
        row = moved(place.row, wording.first_words.size, event.key, :column)
        column = moved(place.column, wording.second_words.size, event.key, :row)
        event.prevent_default()
        Window.focus("pair-{row}-{column}")
      }
    />
    children()
  </label>
}

// The headings are row 0 and column 0.
fn number_of(position: Size?) -> Size { position.map(at => at + 1) else 0 }

// Tab reaches every box, but there may be 168 of them, so the arrows move among them too.
fn moved(position: Size?, count: Size, key: Str, axis: list_keys.Axis) -> Size {
  number = number_of(position)
  move = list_keys.move_for(key, axis) else return number
  list_keys.item_after(move, number, count + 1, :stop, _ => true) else number
}
