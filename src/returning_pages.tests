// An elder leaves a pattern that she's reading, and comes back to it.
import test_tabs { BrowserTab, css, role }
import server/scenarios { anonymous, wait }
import ../share/examples { bear, cat, dog, horse, i_see, i_want, who_sees, you_see }
import ./collection { browsed }
import ./main { play }
import ./team { Team }

with scenarios, test_tabs

// On a phone, she has read down to her buttons and then tapped Rejected.
fn read_and_left(team: Team, id: Str) -> BrowserTab {
  tab = team.elder.open_tab("/patterns")
  tab.resize(390, 800)
  tab.click(css(".pattern-card"))
  expect tab.address() == "/patterns/{id}"
  tab.hover("Approve all for the public")
  expect tab.bounding_box(css(".overview")).y < 0
  tab.click(role(:link, "Rejected"))
  tab
}

test "after Back, and after a reload, she's told of a word that came while she was away" {
  set_time_limit(120s)
  play(() => {
    team = Team()
    id = team.add(who_sees())
    tab = read_and_left(team, id)
    (edited, added, count) = each(
      (who_sees(verbs: [i_see, you_see, i_want]), "I want", 9),
      (who_sees([bear, cat, horse]), "bear", 6),
    )
    team.update(id, edited)
    for is_reload in [false, true] {
      if is_reload { tab.reload() } else { tab.back() }
      wait(2s)
      expect tab.count(css(".changed"), showing: "New or respelled: {added}.") == 1
      notice = tab.bounding_box(css(".changed"))
      expect 0 <= notice.y and notice.y + notice.height <= tab.bounding_box(css("nav")).y
      expect tab.count(css(".choice")) == 0
    }

    tab.click("Read it again")
    tab.click("Approve all for the public")
    tab.click("Yes, approve")
    expect browsed(anonymous()).size == count
  })
}

test "if nothing was edited, Back gives her buttons and no notice" {
  set_time_limit(120s)
  play(() => {
    team = Team()
    tab = read_and_left(team, team.add(who_sees()))
    tab.back()
    wait(2s)
    expect tab.count(css(".changed")) == 0 and tab.is_visible("Approve all for the public")
    expect tab.bounding_box(css(".overview")).y < 0
  })
}

test "a pattern that she opens afresh from Patterns starts at the top, with no notice" {
  set_time_limit(120s)
  play(() => {
    team = Team()
    id = team.add(who_sees())
    tab = read_and_left(team, id)
    team.update(id, who_sees([bear, dog]))
    tab.click(role(:link, "Patterns"))
    tab.click(css(".pattern-card"))
    expect tab.count(css(".changed")) == 0 and tab.is_visible("Approve all for the public")
    expect tab.bounding_box(css(".overview")).y > 0
  })
}
