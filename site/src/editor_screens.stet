// Writing a pattern, and editing one.
import drafts
import editing { Draft }
import router
import ../../share/problems { pairs_problem, problems_of }
import ../../share/sample { ordinary_sample }
import ../../share/sentences { picks_of, sentence_for, sentences_of }
import ../../share/syllabary { letters_of }
import ../../share/wording { Spelling, Word, Wording }
import ../../src/patterns
import ../../src/rejections
import ../../src/review { Sheet }
import ./hand_back_views { ElderNote }
import ./layout { Layout }
import ./pair_fields { PairFields }
import ./spelling_views { Spelled }
import ./standing_views { StandingBadge }
import ./wording_fields { FrameFields, TopicField, WordFields, typed_wording, with_every_row }

const unspelled = Spelling { syllabary: "", phonetics: "", english: "" }

const empty_wording = Wording {
  topic: "",
  frame: unspelled,
  first_words: [Word { id: 0, spelling: unspelled }],
  second_words: [],
}

view NewPattern() at "/new-pattern" in Layout {
  live topics = await Server.patterns.topics()
  live rejected = await Server.rejections.texts()
  var draft = Draft<Wording>.blank().preset((edit new) => new.set(empty_wording))

  <title>"New pattern"</title>
  <h1>"New pattern"</h1>
  <form
    class="editor"
    edits={edit @draft}
    key={1}
    on.submit={
      id = await Server.patterns.add(form)
      router.push("/patterns/{id}")
    }
  >
    <Fields draft={edit @draft} topics={@topics}/>
    <Preview wording={typed_wording(@draft)} rejected={@rejected}>
      <button class="primary">"Send to the elder"</button>
      <button
        type="button"
        on.click={
          form.reset()
          router.push("/patterns")
        }
      >
        "Cancel"
      </button>
    </Preview>
    <drafts.Autosave name="new pattern"/>
  </form>
}

view EditPattern(id: Text) at "/patterns/{id}/edit" in Layout {
  live saved = await Server.patterns.wording_to_edit(id)
  live sheet = await Server.review.sheet(id)
  live topics = await Server.patterns.topics()
  live rejected = await Server.rejections.texts()
  var draft = Draft.of(@saved)
  live typed = typed_wording(@draft)
  live lost = approvals_lost(@sheet, @typed)

  // After someone else's change, a form stops the next press so that the person can look. A new
  // topic that has come into their field needs no look, so Save then presses once more for them.
  var opened = @saved
  live is_only_renamed = @saved.topic != @opened.topic
    and @saved == Wording { ..@opened, topic: @saved.topic }
    and @typed.topic == @saved.topic

  <title>"Edit a pattern"</title>
  <h1>"Edit a pattern"</h1>
  if @sheet.version.note is some(note) { <ElderNote note={note}/> }
  <form
    class="editor"
    edits={edit @draft}
    key={id}
    on.submit={
      await Server.patterns.update(id, form)
      router.push("/patterns/{id}")
    }
  >
    <Fields draft={edit @draft} topics={@topics}/>
    <Preview wording={@typed} rejected={@rejected}>
      if @lost > 0 {
        <p class="alert warning">
          "Saving this takes {@lost.with_noun("approved sentence", "approved sentences")} away from learners. Whatever is new or changed waits for an elder."
        </p>
      }
      <button class="primary" on.click={if @is_only_renamed { form.submit() }}>
        "Save"
      </button>
      <button
        type="button"
        on.click={
          form.reset()
          router.push("/patterns/{id}")
        }
      >
        "Cancel"
      </button>
    </Preview>
    <drafts.Autosave name="pattern {id}"/>
  </form>
}

fn approvals_lost(sheet: Sheet, edited: Wording) -> Int {
  still_made = Set.of(sentences_of(edited))
  sheet.lines.count(
    line => line.status.standing.is_approved() and not still_made.has(line.sentence)
  )
}

view Fields(edit draft: Draft<Wording>, topics: List<Text>) {
  live rows = with_every_row(@draft)

  // The only pairs that were unticked may have gone with their word.
  fn before_adding() {
    if @rows.tidy_pairs() is none { @draft.pairs.set(none) }
  }

  <div class="stack">
    <TopicField topic={edit @draft.topic} topics={topics}/>
    <FrameFields frame={edit @draft.frame}/>
    <WordFields blank={:first} words={edit @draft.first_words} on.add={before_adding()}/>
    <WordFields blank={:second} words={edit @draft.second_words} on.add={before_adding()}/>
    if not @rows.second_words.is_empty() { <PairFields wording={@rows} pairs={edit @draft.pairs}/> }
  </div>
}

// `rejected` has the letters of each rejected text, and `children` are the form's buttons.
view Preview(wording: Wording, rejected: List<Text>, children: view()) {
  live rejected_texts = Set.of(rejected)
  live made = picks_of(wording)
  live left = @made.filter(
    pick => not @rejected_texts.has(letters_of(sentence_for(wording, pick).spelling.syllabary))
  )
  live picks = ordinary_sample(wording, @left)

  <aside class="preview stack">
    <h2>"What the elder will read"</h2>
    if problems_of(wording).any(problem => problem.field is not "topic" | "pairs") {
      <p class="empty">
        "The sentences appear here once each line has its blanks, and a word is spelled all three ways."
      </p>
    } else {
      about_words = pairs_problem(wording) else "A sample of {@picks.size} uses every word."
      <p class="muted">
        "This makes {@made.size.with_noun("sentence", "sentences")}. {about_words}"
      </p>
      <ol>
        for pick in @picks key pick {
          <li class.is-rejected={not @left.has(pick)}>
            <Spelled spelling={sentence_for(wording, pick).spelling}/>
            if not @left.has(pick) { <StandingBadge standing={:rejected}/> }
          </li>
        }
      </ol>
    }
    <div class="row">children()</div>
  </aside>
}
