// The top of a pattern's screen: its sentence, its words, and which of them go together.
import icons { Icon }
import widgets/relative_time { RelativeTime }
import ../../share/wording { Blank }
import ../../src/review { Sheet }
import ./spelling_views { Frame, PairList, Spelled }
import ./standing_views { TallyBar }

pub view Overview(sheet: Sheet) {
  live wording = sheet.version.wording

  // On a phone the words would push the first sentence off the screen.
  var is_unfolded = false

  <article id="overview" class="card overview" class.folded={not @is_unfolded}>
    <div class="stack">
      <h1 class="eyebrow">{@wording.topic}</h1>
      <Frame wording={@wording}/>
      <TallyBar tally={sheet.version.tally}/>
      <small class="muted">
        "By {sheet.author} · " <RelativeTime at={sheet.changed_at} is_past={true}/>
      </small>
    </div>
    <button
      class="narrow-only"
      aria-expanded={@is_unfolded}
      aria-controls="words"
      on.click={@is_unfolded = not @is_unfolded}
    >
      if @wording.second_words.is_empty() { "Words" } else { "Words and pairs" }
      <Icon name={if @is_unfolded { icons.chevron_up } else { icons.chevron_down }}/>
    </button>
    <div id="words" class="stack" class.wide-only={not @is_unfolded}>
      for blank in Blank.all if not @wording.words(blank).is_empty() {
        <WordList sheet={sheet} blank={blank}/>
      }
      if not @wording.second_words.is_empty() {
        <div class="together">
          <h2 class="eyebrow">"Which words go together"</h2>
          if @wording.pairs is some(pairs) {
            <PairList wording={@wording} pairs={pairs} is_brief={true}/>
          } else {
            <p>"Every word for blank 1 goes with every word for blank 2."</p>
          }
        </div>
      }
    </div>
  </article>
}

view WordList(sheet: Sheet, blank: Blank) {
  <div>
    <h2 class="eyebrow">"Words for blank {blank.number}"</h2>
    <ul class="words words-{blank.name}">
      for position, word in sheet.version.wording.words(blank) key word.id {
        <li>
          <Spelled spelling={word.spelling}/>
          if is_unapproved(sheet, blank, position) { <small>"Not yet approved"</small> }
        </li>
      }
    </ul>
  </div>
}

// Whether a pattern that has approved sentences is still waiting for its first with this word.
fn is_unapproved(sheet: Sheet, blank: Blank, position: Int) -> Bool {
  with_word = sheet.lines.filter(line => line.pick.position(blank) == position)
  sheet.lines.any(line => line.status.standing.is_approved())
    and with_word.any(line => line.status.standing is :waiting)
    and not with_word.any(line => line.status.standing.is_approved())
}
