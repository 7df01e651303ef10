// A field for syllabary, with a chart to tap for anyone who has no Cherokee keyboard.
import browser
import editing { Draft }
import icons { Icon }
import widgets/menus
import ./chart
import ./wording_fields { Verbatim }

// `extra_keys` go under the chart, beside the space bar.
pub view SyllabaryField(name: Str, edit text: Draft<Text>, extra_keys: List<Text> = []) {
  // The field loses the focus to the chart, so this is where its caret was then.
  var selection: (Int, Int)? = none

  fn put(before: Text, after: Text) {
    @text.set("{before}{after}")
    @selection = (before.size, before.size)
  }

  fn insert(typed: Str) {
    around = chart.around(@text.text(), @selection)
    put("{around.before}{typed}", around.after)
  }

  fn erase() {
    around = chart.around(@text.text(), @selection)
    is_selected = around.before.size + around.after.size < @text.text().size
    put(
      if is_selected { around.before } else { chart.without_last_character(around.before) },
      around.after,
    )
  }

  <div class="syllabary-field">
    <Verbatim
      lang="chr"
      aria-label={name}
      placeholder="Syllabary"
      value={edit @text}
      on.blur={@selection = selection_in(event.handle, @text.text())}
    />
    <menus.Popover
      class="icon"
      aria-label="Chart: {name}"
      popup_label="Syllabary chart"
      popup_class="chart-panel"
    >
      view label() { <Icon name={icons.keyboard}/> }
      <Chart on.pick={insert(value)}/>
      <div class="row">
        for key in extra_keys {
          <button type="button" on.click={insert(key)}>{key}</button>
        }
        <button type="button" on.click={insert(" ")}>"Space"</button>
        <button type="button" aria-label="Erase" on.click={erase()}>
          <Icon name={icons.delete}/>
        </button>
        <button type="button" class="end" on.click={menus.close_popover()}>"Done"</button>
      </div>
    </menus.Popover>
  </div>
}

// The browser counts in UTF-16 units, and this gives bytes. Tab selects a whole field, and that
// isn't kept, since it would be part of the field once someone else's edit had made that longer.
fn selection_in(handle: EventHandle, text: Str) -> (Int, Int)? {
  field = try browser.event_of(handle)?.target?.as<HTMLInputElement>()
  start = String.slice(text, 0, try field.selection_start).size
  end = String.slice(text, 0, try field.selection_end).size
  if end - start == text.size { none } else { (start, end) }
}

view Chart(on.pick: Text) {
  <div class="chart">
    for i, cell in chart.cells key i {
      <div>
        for key in cell key key.sound {
          <button type="button" class="plain" aria-label={key.sound} on.click={on.pick(key.letter)}>
            <span lang="chr">{key.letter}</span>
            <small>{key.sound}</small>
          </button>
        }
      </div>
    }
  </div>
}
