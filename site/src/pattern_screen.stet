// One pattern, with its words and a sample of its sentences.
import browser
import calls { Seen }
import icons { Icon }
import router
import widgets/dialog
import widgets/tabs
import ../../src/account
import ../../src/patterns
import ../../src/review { Version }
import ./changed_notice { ChangedNotice }
import ./decisions { WholePattern }
import ./hand_back_views { ElderNote, HandBackForm }
import ./last_read { LastRead }
import ./layout { Layout, may }
import ./pattern_overview { Overview }
import ./sample_view { Sample, WaitingSample }
import ./samples
import ./sentence_table { SentenceTable }

type Showing = waiting | sample | everything

view PatternScreen(id: Text) at "/patterns/{id}" in Layout {
  live sheet = await Server.review.sheet(id)
  live may_edit = await Server.review.may_edit(id)
  live decision = calls.deciding_on(@sheet.version)
  live me = await Server.account.me()

  // The screen follows edits, so a word could appear above where she's reading. Her buttons go
  // until she says that she'll read it again.
  var read: LastRead? = none
  live is_changed = may(@me, :decide) and @read?.is_of(@sheet.version) == false
  live can_decide = may(@me, :decide) and @read?.is_of(@sheet.version) == true
  var typed_note = ""  // This outlasts its form, which goes with her buttons.

  // What she's been shown of the waiting sentences stays as she decides. An edit moves the picks,
  // so then it starts over.
  var waiting_shown = if may(@me, :decide) { samples.waiting_sample(@sheet) } else { [] }
  live waiting = if @is_changed {
    samples.waiting_sample(@sheet)
  } else {
    samples.made_up_for(@sheet, @waiting_shown)
  }

  var chosen = Showing.waiting
  live offered = Showing.all.filter(tab => tab is not :waiting or not @waiting.is_empty())
  live showing = if @offered.has(@chosen) { @chosen } else { Showing.sample }

  task remember_waiting {
    restart on @waiting

    @waiting_shown = @waiting
  }

  // Unless she has come back to what she read, she starts from the top.
  task recall_read {
    run while may(@me, :decide)

    may_be_back = router.arrival is :back_forward | :loaded
    found = if may_be_back { last_read.recall(id) } else { none }
    @read = found else LastRead.of(@sheet.version)
    if may_be_back and found is none {
      _ = await Window.next_frame()  // By then the router has put her back where she was.
      Window.scroll("html", 0, 0)
    }

    // The screen stays if she goes straight from one visit to this pattern to another.
    loop {
      _ = await window.next_popstate()
      if last_read.recall(id) is some(other) { @read = other }
    }
  }

  // A pair that's unticked and then ticked again is new to her.
  task remember_read {
    restart on @read, @sheet.version.wording

    var latest = @read else return
    latest.pairs.retain(pair => @sheet.version.wording.is_ticked(pair))
    last_read.remember(latest)
    @read = latest
  }

  fn read_again() {
    @read = LastRead.of(@sheet.version)
    @waiting_shown = samples.waiting_sample(@sheet)
    if not @waiting_shown.is_empty() { @chosen = :waiting }
    Window.scroll_to("overview")
  }

  <title>"{@sheet.version.wording.topic}: {@sheet.version.wording.frame.english}"</title>
  <header>
    <a class="back" href="/patterns"><Icon name={icons.arrow_left}/>"All patterns"</a>
    if @may_edit {
      <a class="button" href="/patterns/{id}/edit"><Icon name={icons.pencil}/>"Edit"</a>
      <button class="ghost" on.click={await delete(@decision.seen)}>"Delete"</button>
    }
  </header>
  if @sheet.version.note is some(note) {
    <div class.short-note={may(@me, :decide)}><ElderNote note={note}/></div>
  }
  <Overview sheet={@sheet}/>
  <tabs.Tabs
    id="sentences"
    aria-label="Sentences"
    items={@offered}
    selected={@showing}
    on.select={@chosen = value}
  >
    view label(tab) {
      match tab {
        :waiting => "What's waiting"
        :sample => "A sample"
        :everything => "All sentences ({@sheet.lines.size})"
      }
    }
  </tabs.Tabs>
  <tabs.Panel id="sentences">
    match @showing {
      :waiting => <WaitingSample sheet={@sheet} picks={@waiting} can_decide={@can_decide}/>
      :sample => <Sample sheet={@sheet} can_decide={@can_decide}/>
      // An edit moves the rows, so the ticks start over.
      :everything => <SentenceTable
        key={@sheet.version.revision}
        sheet={@sheet}
        can_decide={@can_decide}
      />
    }
  </tabs.Panel>
  if @can_decide {
    <div class="halves">
      <WholePattern sheet={@sheet}/>
      <HandBackForm version={@sheet.version} note={edit @typed_note}/>
    </div>
  }
  if @is_changed and @read is some(read) {
    <ChangedNotice read={read} current={@sheet.version.wording} on.accept={read_again()}/>
  }
}

fn delete(seen: Seen<Version>) {
  approved = seen.value.tally.for_class + seen.value.tally.for_public
  var detail = "What's been rejected stays rejected."
  if approved > 0 {
    detail += " Learners will lose {approved.with_noun("approved sentence", "approved sentences")}."
  }

  if await dialog.confirm(
    "Delete this pattern?",
    detail,
    accept: "Delete it",
    is_destructive: true,
  ) {
    await Server.patterns.delete(seen)
    router.replace("/patterns")
  }
}
