// What an elder is writing isn't lost, whatever happens meanwhile. editor_pages.tests has patterns.
import test_tabs { role }
import server/scenarios { wait }
import ../share/examples { bear, cat, dog, seeing }
import ./main { play }
import ./team { Team }

with scenarios, test_tabs

type Interruption = edited | decided | deleted | reloaded

test "her note or her reason is still there to send, or to copy if its form has gone" {
  set_time_limit(120s)
  play(() => {
    team = Team()
    id = team.add(seeing())
    tab = team.elder.open_tab("/patterns/{id}")
    is_rejecting = each(false, true)
    if is_rejecting { tab.click("Reject: I see a cat.") }
    label = if is_rejecting {
      "A reason for the apprentices (optional)"
    } else {
      "What should change"
    }

    tab.type(label, "Not said that way")
    wait(2s)

    match each(Interruption.all) {
      :edited => team.update(id, seeing([dog, cat, bear]))
      :decided => team.approve_pattern(id, :classroom)
      :deleted => team.delete(id)
      :reloaded => tab.reload()
    }

    wait(3s)
    if not is_rejecting and tab.is_visible("Read it again") { tab.click("Read it again") }
    if tab.is_visible(role(:field, label)) {
      expect tab.value(label) == "Not said that way"
    } else {
      expect tab.screen().contains("Not said that way")
    }
  })
}
