// The sample of a pattern's sentences, with an elder's buttons beside each.
import ../../share/sentences { Pick }
import ../../src/review { Line, Sheet }
import ./decisions { SentenceButtons, TakeBackButton }
import ./samples
import ./spelling_views { Spelled }
import ./standing_views { Marks, StandingBadge, has_held_text }

pub view Sample(sheet: Sheet, can_decide: Bool) {
  live lines = samples.sample_lines(sheet)

  <p class="muted">
    if @lines.size < sheet.lines.size {
      "These {@lines.size} of the {sheet.lines.size} sentences use every word at least once."
    } else {
      "This pattern is small enough to read in full."
    }
  </p>
  <SampleRows pattern_id={sheet.version.id} lines={@lines} can_decide={can_decide}/>
  <DecidedBefore
    key={sheet.version.revision}
    sheet={sheet}
    shown={@lines.map(line => line.pick)}
    can_decide={can_decide}
  />
}

// What she's been shown of the waiting sentences stays as she decides. An edit moves the picks, so
// while she's behind one they start over. Only an elder has any.
pub helper waiting_picks(sheet: Sheet, is_elder: Bool, is_behind: Bool) {
  var shown = if is_elder { samples.waiting_sample(sheet) } else { [] }

  pub live picks = if is_behind {
    samples.waiting_sample(sheet)
  } else {
    samples.made_up_for(sheet, @shown)
  }

  task remember_shown {
    restart on @picks

    @shown = @picks
  }

  pub fn start_over() { @shown = samples.waiting_sample(sheet) }
}

pub view WaitingSample(sheet: Sheet, picks: List<Pick>, can_decide: Bool) {
  <p class="muted">
    "Part of this pattern was already approved. This sample uses every word of what was waiting."
  </p>
  <SampleRows
    pattern_id={sheet.version.id}
    lines={samples.lines_at(sheet.lines, picks)}
    can_decide={can_decide}
  />
  <DecidedBefore key={sheet.version.revision} sheet={sheet} shown={picks} can_decide={can_decide}/>
}

// A sample could miss the waiting sentences that approving the whole pattern won't open. An edit
// moves the picks, so give this the revision as its key.
view DecidedBefore(sheet: Sheet, shown: List<Pick>, can_decide: Bool) {
  live marked = sheet.lines.filter(line => {
    line.status.standing is :waiting and (line.status.is_kept or line.status.is_correction)
  })

  // One that she decides on stays in place, as it would in the sample.
  var listed = Set<Pick>()
  live lines = sheet.lines.filter(line => {
    (@marked.has(line) or @listed.has(line.pick)) and not shown.has(line.pick)
  })

  task remember_listed {
    restart on @marked

    for line in @marked { _ = @listed.add(line.pick) }
  }

  if not @lines.is_empty() {
    <h2 class="eyebrow">"Not in the sample, but decided on before"</h2>
    <SampleRows pattern_id={sheet.version.id} lines={@lines} can_decide={can_decide}/>
  }
}

view SampleRows(pattern_id: Text, lines: List<Line>, can_decide: Bool) {
  <ol class="sample">
    for line in lines key line.pick {
      <SampleRow pattern_id={pattern_id} line={line} can_decide={can_decide}/>
    }
  </ol>
}

view SampleRow(pattern_id: Text, line: Line, can_decide: Bool) {
  <li class="is-{line.status.standing.name}">
    <Spelled spelling={line.sentence.spelling}/>
    <div class="verdict">
      <p>
        if line.decided_by is some(elder) { <small class="muted">{elder}</small> }
        <StandingBadge standing={line.status.standing}/>
      </p>
      if not line.reason.is_blank() { <q>{line.reason}</q> }
      <Marks status={line.status}/>
      if has_held_text(line) {
        <small>"The same Cherokee has been kept for class."</small>
      }
      if can_decide {
        if line.rejection is some(rejection) {
          <TakeBackButton name={line.sentence.spelling.english} rejections={[rejection]}>
            "Take back"
          </TakeBackButton>
        } else {
          <SentenceButtons pattern_id={pattern_id} line={line}/>
        }
      }
    </div>
  </li>
}
