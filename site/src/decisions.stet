// An elder's buttons, for one sentence and for a whole pattern.
import calls
import icons { Icon }
import widgets/dialog
import ../../share/standing { Audience }
import ../../src/approvals
import ../../src/rejections { Reference }
import ../../src/review { Entry, Line, Sheet }
import ./rejecting
import ./standing_views { TallyBar }

// What a decision on these lines sends back, for the server to check that they still stand so.
pub fn entries_of(lines: [Line]) -> List<Entry> {
  lines.map(line => Entry { sentence: line.sentence, status: line.status })
}

pub view SentenceButtons(pattern_id: Text, line: Line) {
  live decision = calls.deciding_on(entries_of([line]))
  live name = line.sentence.spelling.english

  <div class="row">
    if line.status.standing.is_approved() {
      <button
        class="ghost"
        aria-label="Undo: {@name}"
        on.click={await Server.approvals.withdraw(pattern_id, @decision.seen)}
      >
        "Undo"
      </button>
    }
    <button
      class="choice is-for_class"
      aria-label="Class only: {@name}"
      aria-pressed={line.status.standing is :for_class}
      on.click={await Server.approvals.approve(pattern_id, @decision.seen, :classroom)}
    >
      <Icon name={icons.lock}/>
      "Class only"
    </button>
    <button
      class="choice is-for_public"
      aria-label="Public: {@name}"
      aria-pressed={line.status.standing is :for_public}
      on.click={await Server.approvals.approve(pattern_id, @decision.seen, :everyone)}
    >
      <Icon name={icons.globe}/>
      "Public"
    </button>
    <button
      class="choice is-rejected"
      aria-label="Reject: {@name}"
      on.click={rejecting.ask([line.sentence])}
    >
      <Icon name={icons.ban}/>
      "Reject"
    </button>
  </div>
}

pub view TakeBackButton(name: Str, rejections: List<Reference>, children: view()) {
  live decision = calls.deciding_on(rejections)

  <button
    aria-label="Take back: {name}"
    on.click={
      question = "Take back {rejections.size.with_noun("rejection", "rejections")}?"
      if await dialog.confirm(
        question,
        "Learners won't see anything until it's approved.",
        accept: "Yes, take back",
      ) {
        await Server.rejections.take_back(@decision.seen)
      }
    }
  >
    children()
  </button>
}

pub view WholePattern(sheet: Sheet) {
  live decision = calls.deciding_on(sheet.version)
  live unrejected = sheet.lines.filter(line => line.rejection is none)

  fn approve(audience: Audience) {
    (question, detail) = question_for(sheet, audience)
    if await dialog.confirm(question, detail, accept: "Yes, approve") {
      await Server.approvals.approve_pattern(@decision.seen, audience)
    }
  }

  <div class="card stack whole-pattern">
    <h2>"The whole pattern"</h2>
    <TallyBar tally={sheet.version.tally}/>
    if @unrejected.is_empty() {
      <p>"Every sentence of this pattern has been rejected."</p>
    } else {
      <p>
        "If the sample is right, you can approve all of it at once. Any word or pair that's added later will wait for you."
      </p>
      <div class="row">
        <button class="choice is-for_class" on.click={await approve(:classroom)}>
          <Icon name={icons.lock}/>
          "Approve all for class"
        </button>
        <button class="choice is-for_public" on.click={await approve(:everyone)}>
          <Icon name={icons.globe}/>
          "Approve all for the public"
        </button>
        <button
          class="choice is-rejected"
          on.click={rejecting.ask(@unrejected.map(line => line.sentence))}
        >
          <Icon name={icons.ban}/>
          "Reject all"
        </button>
      </div>
    }
    if sheet.version.tally.waiting == 0 { <a href="/patterns">"See what else is waiting"</a> }
  </div>
}

// What she's asked before she approves the whole pattern, and what it says will follow.
fn question_for(sheet: Sheet, audience: Audience) -> (Text, Text) {
  tally = sheet.version.tally
  taken_in = sheet.lines.filter(line => line.rejection is none and not waits_for_her(line))
  var said = List<Text>()
  if audience is :classroom {
    said.push("Only people who have been let into the class will see them.")
    if tally.for_public > 0 { said.push("{tally.for_public} will stop being public.") }
  } else {
    said.push("Anyone on the web will be able to read them.")
    opened = taken_in.count(line => line.status.is_meant_for_class() and not line.stays_in_class)
    if opened > 0 {
      said.push("That includes {opened} approved for class until now.")
    }

    staying = taken_in.count(line => line.stays_in_class)
    if staying > 0 {
      said.push("But {staying} that you've kept for class will stay in class.")
    }
  }

  corrected = sheet.lines.count(waits_for_her)
  if corrected > 0 {
    said.push("{corrected} that you rejected before a correction will wait for you.")
  }

  if tally.rejected > 0 { said.push("{tally.rejected} rejected will stay out.") }
  use = if audience is :classroom { "class only" } else { "the public" }
  ("Approve {taken_in.size.with_noun("sentence", "sentences")} for {use}?", said.join(" "))
}

fn waits_for_her(line: Line) -> Bool {
  line.status.standing is :waiting and line.status.is_correction
}
