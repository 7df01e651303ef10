// One pattern, with its words and a sample of its sentences.
import browser
import calls { Seen }
import icons { Icon }
import router
import widgets/dialog
import widgets/tabs
import ../../src/account
import ../../src/patterns
import ../../src/review { Version }
import ./changed_notice { ChangedNotice }
import ./decisions { WholePattern }
import ./hand_back_views { ElderNote, HandBackForm }
import ./last_read
import ./layout { Layout, may }
import ./pattern_overview { Overview }
import ./sample_view { Sample, WaitingSample, waiting_picks }
import ./sentence_table { SentenceTable }

type Showing = waiting | sample | everything

view PatternScreen(id: Text) at "/patterns/{id}" in Layout {
  live sheet = await Server.review.sheet(id)
  live may_edit = await Server.review.may_edit(id)
  live decision = calls.deciding_on(@sheet.version)
  live me = await Server.account.me()
  live read = last_read.following(@sheet.version, may(@me, :decide))
  live waiting = waiting_picks(@sheet, may(@me, :decide), @read.is_behind)
  var typed_note = ""  // This outlasts its form, which goes with her buttons.

  var chosen = Showing.waiting
  live offered = Showing.all.filter(tab => tab is not :waiting or not @waiting.picks.is_empty())
  live showing = if @offered.has(@chosen) { @chosen } else { Showing.sample }

  fn read_again() {
    @read.start_over()
    @waiting.start_over()
    if not @waiting.picks.is_empty() { @chosen = :waiting }
    Window.scroll_to("overview")
  }

  <title>"{@sheet.version.wording.topic}: {@sheet.version.wording.frame.english}"</title>
  <header>
    <a class="back" href="/patterns"><Icon name={icons.arrow_left}/>"All patterns"</a>
    if @may_edit {
      <a class="button" href="/patterns/{id}/edit"><Icon name={icons.pencil}/>"Edit"</a>
      <button class="ghost" on.click={await delete(@decision.seen)}>"Delete"</button>
    }
  </header>
  if @sheet.version.note is some(note) {
    <div class.short-note={may(@me, :decide)}><ElderNote note={note}/></div>
  }
  <Overview sheet={@sheet}/>
  <tabs.Tabs
    id="sentences"
    aria-label="Sentences"
    items={@offered}
    selected={@showing}
    on.select={@chosen = value}
  >
    view label(tab) {
      match tab {
        :waiting => "What's waiting"
        :sample => "A sample"
        :everything => "All sentences ({@sheet.lines.size})"
      }
    }
  </tabs.Tabs>
  <tabs.Panel id="sentences">
    match @showing {
      :waiting => <WaitingSample
        sheet={@sheet}
        picks={@waiting.picks}
        can_decide={@read.can_decide}
      />
      :sample => <Sample sheet={@sheet} can_decide={@read.can_decide}/>
      // An edit moves the rows, so the ticks start over.
      :everything => <SentenceTable
        key={@sheet.version.revision}
        sheet={@sheet}
        can_decide={@read.can_decide}
      />
    }
  </tabs.Panel>
  if @read.can_decide {
    <div class="halves">
      <WholePattern sheet={@sheet}/>
      <HandBackForm version={@sheet.version} note={edit @typed_note}/>
    </div>
  }
  if @read.is_behind and @read.last is some(last) {
    <ChangedNotice read={last} current={@sheet.version.wording} on.accept={read_again()}/>
  }
}

fn delete(seen: Seen<Version>) {
  approved = seen.value.tally.for_class + seen.value.tally.for_public
  var detail = "What's been rejected stays rejected."
  if approved > 0 {
    detail += " Learners will lose {approved.with_noun("approved sentence", "approved sentences")}."
  }

  if await dialog.confirm(
    "Delete this pattern?",
    detail,
    accept: "Delete it",
    is_destructive: true,
  ) {
    await Server.patterns.delete(seen)
    router.replace("/patterns")
  }
}
