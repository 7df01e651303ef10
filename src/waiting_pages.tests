// The sample of waiting sentences, which an elder gets first in a pattern that's partly approved.
import test_tabs { BrowserTab, css }
import server/scenarios { anonymous, wait }
import ../share/examples { bear, cat, dog, horse, seeing, some_pairs }
import ../share/wording { Wording }
import ./main { play }
import ./screens { badges_of, reject, sample_of }
import ./team { Team, browsed }

with scenarios, test_tabs

// Returns the id of a pattern that was approved for the public, and then edited.
fn partly_approved(team: Team, edited: Wording, approved: Wording = some_pairs()) -> Text {
  id = team.add(approved)
  team.approve_pattern(id, :everyone)
  team.update(id, edited)
  id
}

fn tabs_of(tab: BrowserTab) -> List<Text> { tab.texts(css("[role=tab]")) }

// The cat and the bear each get the other two verbs.
const four_more = some_pairs([(1, 1), (1, 2), (2, 1), (2, 2)])

test "she first gets the new pairs, and one that she approves stays in place" {
  play(() => {
    team = Team()
    id = partly_approved(team, some_pairs([(1, 1), (2, 2)]))
    expect browsed(anonymous()).size == 5
    tab = team.elder.open_tab("/patterns/{id}")
    waiting: List<Text> = ["You see the cat.", "I want the bear."]
    expect sample_of(tab) == waiting
    tab.click("Public: You see the cat.")
    expect sample_of(tab) == waiting and badges_of(tab) == ["Public", "Waiting"]
    expect browsed(anonymous()).size == 6

    tab.click("A sample")
    expect sample_of(tab) == ["I see the dog.", "You see the cat.", "I want the bear."]
    tab.click("All sentences (7)")
    tab.click("What's waiting")
    tab.click("Class only: I want the bear.")
    expect sample_of(tab) == waiting and badges_of(tab) == ["Public", "Class only"]
  })
}

test "approving brings in no other, and a rejection is made up for from those that are waiting" {
  play(() => {
    team = Team()
    tab = team.elder.open_tab("/patterns/{partly_approved(team, four_more)}")
    fewest: List<Text> = ["You see the cat.", "I want the bear."]
    expect sample_of(tab) == fewest
    tab.click("Public: You see the cat.")
    expect sample_of(tab) == fewest

    reject(tab, "I want the bear.")
    made_up = fewest + ["I want the cat.", "You see the bear."]
    expect sample_of(tab) == made_up
    tab.click("Public: I want the cat.")
    expect sample_of(tab) == made_up
    expect badges_of(tab) == ["Public", "Rejected", "Public", "Waiting"]
  })
}

test "a sentence that has been approved meanwhile doesn't make up for a rejection" {
  play(() => {
    team = Team()
    id = partly_approved(team, four_more)
    tab = team.elder.open_tab("/patterns/{id}")
    team.approve(id, 5, :everyone)
    wait(2s)
    reject(tab, "I want the bear.")
    expect sample_of(tab) == ["You see the cat.", "I want the bear.", "You see the bear."]
  })
}

test "reading a pattern again starts with what's waiting then, wherever she was" {
  play(() => {
    team = Team()
    id = partly_approved(team, some_pairs([(1, 1)]))
    tab = team.elder.open_tab("/patterns/{id}")
    tab.click("Public: You see the cat.")
    tab.click(each("What's waiting", "A sample", "All sentences (6)"))
    team.update(id, some_pairs([(1, 1), (2, 1)]))
    wait(3s)
    tab.click("Read it again")
    expect sample_of(tab) == ["You see the bear."]
    tab.click("Public: You see the bear.")
    expect badges_of(tab) == ["Public"]

    team.update(id, some_pairs())
    wait(3s)
    tab.click("Read it again")
    expect tabs_of(tab) == ["A sample", "All sentences (5)"] and sample_of(tab).size == 4
  })
}

test "a pattern with one blank starts with its waiting words too" {
  play(() => {
    team = Team()
    id = partly_approved(team, seeing([bear, dog, cat, horse]), approved: seeing())
    expect sample_of(team.elder.open_tab("/patterns/{id}")) == ["I see a bear.", "I see a horse."]
    expect sample_of(team.apprentice.open_tab("/patterns/{id}")).size == 4
  })
}

test "a pattern that had nothing approved when she opened it stays on the ordinary sample" {
  play(() => {
    team = Team()
    id = team.add(some_pairs())
    team.reject(id, 1)
    tab = team.elder.open_tab("/patterns/{id}")
    tab.click("Public: I see the cat.")
    expect tabs_of(tab) == ["A sample", "All sentences (5)"]
    expect badges_of(tab) == ["Rejected", "Waiting", "Public", "Waiting"]
  })
}
