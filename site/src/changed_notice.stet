// Tells an elder what has come into a pattern since she read it.
import ../../share/wording { Blank, Spelling, Wording }
import ./last_read { LastRead }
import ./spelling_views { PairList }

pub view ChangedNotice(read: LastRead, current: Wording, on.accept) {
  live added = added_words(read.wording, current)
  live added_pairs = current.ticked_pairs().filter(pair => not read.pairs.has(pair))

  <div class="alert warning changed" role="alert">
    <div class="what-changed">
      <p>
        <strong>"This pattern was edited while you were reading it."</strong>
        if current.topic != read.wording.topic { " Its topic is now “{current.topic}”." }
        if not @added.is_empty() {
          " New or respelled: {@added.map(word => word.english).join(", ")}."
        }
        if not @added_pairs.is_empty() { " New pairs:" }
      </p>
      <PairList wording={current} pairs={@added_pairs}/>
    </div>
    <button class="primary" on.click={on.accept()}>"Read it again"</button>
  </div>
}

fn added_words(before: Wording, after: Wording) -> List<Spelling> {
  Blank.all.flat_map(blank => {
    known = before.words(blank).map(word => word.spelling)
    after.words(blank).map(word => word.spelling).filter(spelling => not known.has(spelling))
  })
}
