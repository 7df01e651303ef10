// Handing a pattern back, and the note that goes with it.
import calls
import icons { Icon }
import widgets/toasts
import ../../src/hand_backs { Note }
import ../../src/review { Version }

pub view HandBackForm(version: Version, edit note: Text) {
  live decision = calls.deciding_on(version)

  <form
    class="card"
    on.submit={
      await Server.hand_backs.hand_back(@decision.seen, form)
      @note = ""
      toasts.show("Handed back. It returns to your list when it's edited.")
    }
  >
    <h2>"Nearly right?"</h2>
    <p>"For a slip in the spelling or the English, hand it back. That rejects nothing."</p>
    <label>
      "What should change" <textarea name="note" value={edit @note} rows="2" required></textarea>
    </label>
    <div class="row"><button><Icon name={icons.undo_2}/>"Hand it back"</button></div>
  </form>
}

pub view ElderNote(note: Note) {
  <div class="alert elder-note" class.warning={not note.is_answered}>
    <p>
      <strong>
        if note.is_answered {
          "Edited since {note.elder} wrote: "
        } else {
          "{note.elder} handed this back: "
        }
      </strong>
      {note.text}
    </p>
  </div>
}
