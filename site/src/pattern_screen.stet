// One pattern, with its words and a sample of its sentences.
import browser
import calls { Seen }
import icons { Icon }
import router
import widgets/dialog
import widgets/relative_time { RelativeTime }
import widgets/tabs
import ../../share/wording { Blank, Pair, Wording }
import ../../src/account
import ../../src/patterns
import ../../src/review { Sheet, Version }
import ./decisions { WholePattern }
import ./hand_back_views { ElderNote, HandBackForm }
import ./last_read { LastRead }
import ./layout { Layout, may }
import ./reading
import ./sample_view { Sample, WaitingSample }
import ./sentence_table { SentenceTable }
import ./spelling_views { Frame, PairList, Spelled }
import ./standing_views { TallyBar }

type Showing = waiting | sample | everything

view PatternScreen(id: Text) at "/patterns/{id}" in Layout {
  live sheet = await Server.review.sheet(id)
  live may_edit = await Server.review.may_edit(id)
  live decision = calls.deciding_on(@sheet.version)
  live me = await Server.account.me()

  // The screen follows edits, so a word could appear above where she's reading. Her buttons go
  // until she says that she'll read it again.
  var read: LastRead? = none
  live is_changed = may(@me, :decide) and @read?.is_of(@sheet.version) == false
  live can_decide = may(@me, :decide) and @read?.is_of(@sheet.version) == true
  var typed_note = ""  // This outlasts its form, which goes with her buttons.

  // What she's been shown of the waiting sentences stays as she decides. An edit moves the picks,
  // so then it starts over.
  var waiting_shown = if may(@me, :decide) { reading.waiting_sample(@sheet) } else { [] }
  live waiting = if @is_changed {
    reading.waiting_sample(@sheet)
  } else {
    reading.made_up_for(@sheet, @waiting_shown)
  }

  var chosen = Showing.waiting
  live offered = Showing.all.filter(tab => tab is not :waiting or not @waiting.is_empty())
  live showing = if @offered.has(@chosen) { @chosen } else { Showing.sample }

  task remember_waiting {
    restart on @waiting

    @waiting_shown = @waiting
  }

  // Unless she has come back to what she read, she starts from the top.
  task recall_read {
    run while may(@me, :decide)

    may_be_back = router.arrival is :back_forward | :loaded
    found = if may_be_back { last_read.recall(id) } else { none }
    @read = found else LastRead.of(@sheet.version)
    if may_be_back and found is none {
      _ = await Window.next_frame()  // By then the router has put her back where she was.
      Window.scroll("html", 0, 0)
    }

    // The screen stays if she goes straight from one visit to this pattern to another.
    loop {
      _ = await window.next_popstate()
      if last_read.recall(id) is some(other) { @read = other }
    }
  }

  // A pair that's unticked and then ticked again is new to her.
  task remember_read {
    restart on @read, @sheet.version.wording

    var latest = @read else return
    latest.pairs.retain(pair => @sheet.version.wording.is_ticked(pair))
    last_read.remember(latest)
    @read = latest
  }

  fn read_again() {
    @read = LastRead.of(@sheet.version)
    @waiting_shown = reading.waiting_sample(@sheet)
    if not @waiting_shown.is_empty() { @chosen = :waiting }
    Window.scroll_to("overview")
  }

  <title>"{@sheet.version.wording.topic}: {@sheet.version.wording.frame.english}"</title>
  <header>
    <a class="back" href="/patterns"><Icon name={icons.arrow_left}/>"All patterns"</a>
    if @may_edit {
      <a class="button" href="/patterns/{id}/edit"><Icon name={icons.pencil}/>"Edit"</a>
      <button class="ghost" on.click={await delete(@decision.seen)}>"Delete"</button>
    }
  </header>
  if @sheet.version.note is some(note) {
    <div class.short-note={may(@me, :decide)}><ElderNote note={note}/></div>
  }
  <Overview sheet={@sheet}/>
  <tabs.Tabs
    id="sentences"
    aria-label="Sentences"
    items={@offered}
    selected={@showing}
    on.select={@chosen = value}
  >
    view label(tab) {
      match tab {
        :waiting => "What's waiting"
        :sample => "A sample"
        :everything => "All sentences ({@sheet.lines.size})"
      }
    }
  </tabs.Tabs>
  <tabs.Panel id="sentences">
    match @showing {
      :waiting => <WaitingSample sheet={@sheet} picks={@waiting} can_decide={@can_decide}/>
      :sample => <Sample sheet={@sheet} can_decide={@can_decide}/>
      // An edit moves the rows, so the ticks start over.
      :everything => <SentenceTable
        key={@sheet.version.revision}
        sheet={@sheet}
        can_decide={@can_decide}
      />
    }
  </tabs.Panel>
  if @can_decide {
    <div class="halves">
      <WholePattern sheet={@sheet}/>
      <HandBackForm version={@sheet.version} note={edit @typed_note}/>
    </div>
  }
  if @is_changed and @read is some(read) {
    <ChangedNotice
      read={read.wording}
      pairs_read={read.pairs}
      current={@sheet.version.wording}
      on.accept={read_again()}
    />
  }
}

fn delete(seen: Seen<Version>) {
  approved = seen.value.tally.for_class + seen.value.tally.for_public
  var detail = "What's been rejected stays rejected."
  if approved > 0 {
    detail += " Learners will lose {approved.with_noun("approved sentence", "approved sentences")}."
  }

  if await dialog.confirm(
    "Delete this pattern?",
    detail,
    accept: "Delete it",
    is_destructive: true,
  ) {
    await Server.patterns.delete(seen)
    router.replace("/patterns")
  }
}

view ChangedNotice(read: Wording, pairs_read: List<Pair>, current: Wording, on.accept) {
  live added = reading.added_words(read, current)
  live added_pairs = current.ticked_pairs().filter(pair => not pairs_read.has(pair))

  <div class="alert warning changed" role="alert">
    <div class="what-changed">
      <p>
        <strong>"This pattern was edited while you were reading it."</strong>
        if current.topic != read.topic { " Its topic is now “{current.topic}”." }
        if not @added.is_empty() {
          " New or respelled: {@added.map(word => word.english).join(", ")}."
        }
        if not @added_pairs.is_empty() { " New pairs:" }
      </p>
      <PairList wording={current} pairs={@added_pairs}/>
    </div>
    <button class="primary" on.click={on.accept()}>"Read it again"</button>
  </div>
}

view Overview(sheet: Sheet) {
  // On a phone the words would push the first sentence off the screen.
  var is_unfolded = false

  <article id="overview" class="card overview" class.folded={not @is_unfolded}>
    <div class="stack">
      <h1 class="eyebrow">{sheet.version.wording.topic}</h1>
      <Frame wording={sheet.version.wording}/>
      <TallyBar tally={sheet.version.tally}/>
      <small class="muted">
        "By {sheet.author} · " <RelativeTime at={sheet.changed_at} is_past={true}/>
      </small>
    </div>
    <button
      class="narrow-only"
      aria-expanded={@is_unfolded}
      aria-controls="words"
      on.click={@is_unfolded = not @is_unfolded}
    >
      if sheet.version.wording.second_words.is_empty() { "Words" } else { "Words and pairs" }
      <Icon name={if @is_unfolded { icons.chevron_up } else { icons.chevron_down }}/>
    </button>
    <div id="words" class="stack" class.wide-only={not @is_unfolded}>
      for blank in Blank.all if not sheet.version.wording.words(blank).is_empty() {
        <WordList sheet={sheet} blank={blank}/>
      }
      if not sheet.version.wording.second_words.is_empty() {
        <div class="together">
          <h2 class="eyebrow">"Which words go together"</h2>
          if sheet.version.wording.pairs is some(pairs) {
            <PairList wording={sheet.version.wording} pairs={pairs} is_brief={true}/>
          } else {
            <p>"Every word for blank 1 goes with every word for blank 2."</p>
          }
        </div>
      }
    </div>
  </article>
}

view WordList(sheet: Sheet, blank: Blank) {
  <div>
    <h2 class="eyebrow">"Words for blank {blank.number}"</h2>
    <ul class="words words-{blank.name}">
      for position, word in sheet.version.wording.words(blank) key word.id {
        <li>
          <Spelled spelling={word.spelling}/>
          if reading.is_unapproved(sheet, blank, position) { <small>"Not yet approved"</small> }
        </li>
      }
    </ul>
  </div>
}
