// Asks an elder to confirm a rejection, from whichever screen she makes it.
import widgets/dialog
import widgets/toasts
import ../../share/sentences { Sentence }
import ../../src/rejections
import ./spelling_views { Spelled }

// These are the sentences as she saw them, so the question outlasts a change to their pattern.
var asked = List<Sentence>()

pub fn ask(sentences: List<Sentence>) { @asked = sentences }

pub view RejectDialog() {
  live subject = if @asked.size == 1 { "this sentence" } else { "these {@asked.size} sentences" }

  if not @asked.is_empty() {
    <dialog.AlertDialog aria-label="Reject {@subject}?" on.close={@asked = []}>
      <form
        on.submit={
          count = @asked.size
          await Server.rejections.reject(@asked, form)
          @asked = []
          toasts.show("Rejected {count.with_noun("sentence", "sentences")}.")
        }
      >
        <h2>"Reject {@subject}?"</h2>
        if @asked is [sentence] { <Spelled spelling={sentence.spelling}/> }
        <p>
          "The same Cherokee will stay out of every pattern, even one that's written later. Only an elder can take this back."
        </p>
        <label>
          "A reason for the apprentices (optional)"
          <textarea name="reason" rows="2"></textarea>
        </label>
        <footer>
          <button type="button" on.click={@asked = []}>"Cancel"</button>
          <button class="danger">"Yes, reject"</button>
        </footer>
      </form>
    </dialog.AlertDialog>
  }
}
