// Renaming a topic, from the list of patterns.
import calls
import widgets/dialog
import widgets/toasts
import ../../share/sentences { picks_of, sentence_for }
import ../../src/patterns { Listed }
import ../../src/topics { Plan }

pub view RenameDialog(listed: List<Listed>, on.close) {
  live in_use = Set.of(listed.map(pattern => pattern.wording.topic)).keys().sorted()
  var from = ""
  var to = ""
  var asked: Plan? = none

  <dialog.Dialog class="renaming" aria-label="Rename a topic" on.close={on.close()}>
    if @asked is some(asked) {
      <Confirming asked={asked} listed={listed} on.back={@asked = none} on.done={on.close()}/>
    } else {
      <form on.submit={@asked = await Server.topics.plan(form)}>
        <h2>"Rename a topic"</h2>
        <div>
          <label>
            "Topic"
            <select name="from" value={edit @from} required autofocus>
              <option value="">"Choose one"</option>
              for topic in @in_use { <option value={topic}>{topic}</option> }
            </select>
          </label>
        </div>
        <div><label>"New name" <input name="to" value={edit @to} autocomplete="off"/></label></div>
        <footer>
          <button type="button" on.click={on.close()}>"Cancel"</button>
          <button class="primary">"Continue"</button>
        </footer>
      </form>
    }
  </dialog.Dialog>
}

// This follows other people's changes, so after a refusal it shows how the topic stands.
view Confirming(asked: Plan, listed: List<Listed>, on.back, on.done) {
  live latest = Server.topics.plan(asked.from, asked.to)
  live plan = @latest else asked
  live decision = calls.deciding_on(@plan)

  <form
    on.submit={
      await Server.topics.rename(@decision.seen)
      toasts.show("Renamed “{asked.from}” to “{asked.to}”.")
      await on.done()
    }
  >
    <h2 tabindex="-1" autofocus>"Rename “{asked.from}” to “{asked.to}”?"</h2>
    <Consequences plan={@plan}/>
    if not @plan.moving.is_empty() {
      <ul class="list" tabindex="0" aria-label="Patterns that will move">
        for pattern in listed if pattern.wording.topic == asked.from {
          pick = picks_of(pattern.wording).first() else panic("a saved pattern makes a sentence")
          <li>
            <div>
              {sentence_for(pattern.wording, pick).spelling.english}
              <small>{pattern.author}</small>
            </div>
          </li>
        }
      </ul>
    }
    <footer>
      <button type="button" on.click={on.back()}>"Back"</button>
      <button class="primary" disabled={@plan.moving.is_empty()}>"Rename"</button>
    </footer>
  </form>
}

view Consequences(plan: Plan) {
  <div class="stack" role="status">
    if plan.to == plan.from {
      <p>"That's its name already, so nothing will change."</p>
    } else if plan.moving.is_empty() {
      <p>"No pattern is in “{plan.from}” any more."</p>
    } else {
      <p>"{plan.moving.size.with_noun("pattern", "patterns")} will move."</p>
    }
    if plan.is_merge {
      <p>"“{plan.to}” is already in use, so the two topics will become one."</p>
    }
    if plan.approved > 0 {
      <p class="alert warning">
        "This takes {plan.approved.with_noun("approved sentence", "approved sentences")} away from learners, until an elder approves again under the new name."
      </p>
    }
  </div>
}
