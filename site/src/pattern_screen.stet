// One pattern, with its words and a sample of its sentences.
import calls { Seen }
import icons { Icon }
import router
import widgets/dialog
import widgets/relative_time { RelativeTime }
import ../../share/wording { Blank }
import ../../src/patterns
import ../../src/review { Line, Sheet, Version }
import ./layout { Layout }
import ./reading
import ./spelling_views { Frame, Spelled }
import ./standing_views { StandingBadge, TallyBar }

view PatternScreen(id: Text) at "/patterns/{id}" in Layout {
  live sheet = await Server.review.sheet(id)
  live may_edit = await Server.review.may_edit(id)
  live decision = calls.deciding_on(@sheet.version)

  <title>"{@sheet.wording.topic}: {@sheet.wording.frame.english}"</title>
  <header>
    <a class="back" href="/patterns"><Icon name={icons.arrow_left}/>"All patterns"</a>
    if @may_edit {
      <a class="button" href="/patterns/{id}/edit"><Icon name={icons.pencil}/>"Edit"</a>
      <button class="ghost" on.click={await delete(@decision.seen)}>"Delete"</button>
    }
  </header>
  <Overview sheet={@sheet}/>
  <Sample sheet={@sheet}/>
}

fn delete(seen: Seen<Version>) {
  approved = seen.value.tally.for_class + seen.value.tally.for_public
  detail = "Learners will lose {approved.with_noun("approved sentence", "approved sentences")}. What's been rejected stays rejected."
  if await dialog.confirm(
    "Delete this pattern?",
    detail,
    accept: "Delete it",
    is_destructive: true,
  ) {
    await Server.patterns.delete(seen)
    router.replace("/patterns")
  }
}

view Overview(sheet: Sheet) {
  <article class="card overview">
    <div class="stack">
      <h1 class="eyebrow">{sheet.wording.topic}</h1>
      <Frame wording={sheet.wording}/>
      <TallyBar tally={sheet.version.tally}/>
      <small class="muted">
        "By {sheet.author} · " <RelativeTime at={sheet.changed_at} is_past={true}/>
      </small>
    </div>
    <div class="stack">
      for blank in Blank.all if not sheet.wording.words(blank).is_empty() {
        <WordList sheet={sheet} blank={blank}/>
      }
    </div>
  </article>
}

view WordList(sheet: Sheet, blank: Blank) {
  <div>
    <h2 class="eyebrow">"Words for blank {blank.number}"</h2>
    <ul class="words words-{blank.name}">
      for position, word in sheet.wording.words(blank) key word.id {
        <li>
          <Spelled spelling={word.spelling}/>
          if reading.is_unapproved(sheet, blank, position) { <small>"Not yet approved"</small> }
        </li>
      }
    </ul>
  </div>
}

view Sample(sheet: Sheet) {
  live lines = reading.sample_lines(sheet)

  <p class="muted">
    if @lines.size < sheet.lines.size {
      "These {@lines.size} of the {sheet.lines.size} sentences use every word at least once."
    } else {
      "This pattern makes no other sentences."
    }
  </p>
  <ol class="sample">
    for line in @lines key line.pick { <SampleRow line={line}/> }
  </ol>
}

view SampleRow(line: Line) {
  <li class="is-{line.entry.standing.name}">
    <Spelled spelling={line.entry.sentence.spelling}/>
    <div class="verdict">
      <p>
        if line.decided_by is some(elder) { <small class="muted">{elder}</small> }
        <StandingBadge standing={line.entry.standing}/>
      </p>
      if not line.reason.is_blank() { <q>{line.reason}</q> }
    </div>
  </li>
}
