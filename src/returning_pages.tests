// An elder leaves a pattern that she's reading, and comes back to it.
import test_tabs { BrowserTab, css, role }
import server/scenarios { anonymous, wait }
import ../share/examples { bear, cat, dog, horse, i_see, i_want, some_pairs, who_sees, you_see }
import ../share/wording { Wording }
import ./account { signed_in }
import ./lesson { rename_as }
import ./main { play }
import ./team { Team, browsed }

with scenarios, test_tabs

// On a phone, she has read down to her buttons and then tapped Rejected.
fn read_and_left(team: Team, id: Str) -> BrowserTab {
  tab = team.elder.open_tab("/patterns")
  tab.resize(390, 800)
  tab.click(css(".pattern-card"))
  expect tab.address() == "/patterns/{id}"
  tab.hover("Approve all for the public")
  expect tab.bounding_box(css(".overview")).y < 0
  tab.click(role(:link, "Rejected"))
  tab
}

test "after Back, and after a reload, she's told of a word that came while she was away" {
  set_time_limit(120s)
  play(() => {
    team = Team()
    id = team.add(who_sees())
    tab = read_and_left(team, id)
    (edited, added, count) = each(
      (who_sees(verbs: [i_see, you_see, i_want]), "I want", 9),
      (who_sees([bear, cat, horse]), "bear", 6),
    )
    team.update(id, edited)
    for is_reload in [false, true] {
      if is_reload { tab.reload() } else { tab.back() }
      wait(2s)
      expect tab.count(css(".changed"), showing: "New or respelled: {added}.") == 1
      notice = tab.bounding_box(css(".changed"))
      expect 0 <= notice.y and notice.y + notice.height <= tab.bounding_box(css("nav")).y
      expect tab.count(css(".choice")) == 0
    }

    tab.click("Read it again")
    tab.click("Approve all for the public")
    tab.click("Yes, approve")
    expect browsed(anonymous()).size == count
  })
}

test "if nothing was edited, Back gives her buttons and no notice" {
  set_time_limit(120s)
  play(() => {
    team = Team()
    tab = read_and_left(team, team.add(who_sees()))
    tab.back()
    wait(2s)
    expect tab.count(css(".changed")) == 0 and tab.is_visible("Approve all for the public")
    expect tab.bounding_box(css(".overview")).y < 0
  })
}

test "a pattern that she opens afresh from Patterns starts at the top, with no notice" {
  set_time_limit(120s)
  play(() => {
    team = Team()
    id = team.add(who_sees())
    tab = read_and_left(team, id)
    team.update(id, who_sees([bear, dog]))
    tab.click(role(:link, "Patterns"))
    tab.click(css(".pattern-card"))
    expect tab.count(css(".changed")) == 0 and tab.is_visible("Approve all for the public")
    expect tab.bounding_box(css(".overview")).y > 0
  })
}

test "if the tab has lost what she read, she starts again from the top" {
  set_time_limit(120s)
  play(() => {
    team = Team()
    id = team.add(who_sees())
    tab = read_and_left(team, id)
    is_reload = each(false, true)
    if is_reload { tab.back() }
    team.update(id, who_sees([bear, cat, horse]))
    wait(2s)
    for key in tab.stored_keys(:session) { tab.store(:session, key, none, is_heard: false) }
    tab.reload()
    if not is_reload { tab.back() }
    wait(2s)
    expect tab.is_visible("Approve all for the public") and tab.bounding_box(css(".overview")).y > 0
  })
}

type Change = word_added | pair_ticked | renamed | unchanged

type Detour =
  | back
  | forward
  | reload
  | reload_elsewhere
  | other_pattern
  | other_document
  | opened_afresh

// Takes the tab away from this pattern, and brings it back to the same place in its history.
fn go_round(tab: BrowserTab, detour: Detour, id: Str, other_id: Str, meanwhile: fn()) {
  match detour {
    :forward => tab.back()
    :reload => {}
    :other_document => tab.visit("/patterns/{other_id}")
    else => tab.click(role(:link, "Patterns"))
  }

  meanwhile()
  wait(3s)

  match detour {
    :forward => tab.forward()
    :reload => tab.reload()
    :back | :other_document => tab.back()
    :reload_elsewhere => {
      tab.reload()
      tab.back()
    }
    :other_pattern | :opened_afresh => {
      tab.click(css("a[href='/patterns/{if detour is :other_pattern { other_id } else { id }}']"))
      for _ in 0..2 { tab.back() }
    }
  }

  wait(3s)
}

fn notice_and_buttons(tab: BrowserTab) -> (List<Text>, Int) {
  (tab.texts(css(".changed")), tab.count(css(".choice, .halves button")))
}

test "however she comes back, she has the notice and the buttons that she'd have had by staying" {
  set_time_limit(5m)
  play(() => {
    (team, detour) = (Team(), each(Detour.all))
    other_id = team.add(who_sees([horse]))
    for change in Change.all {
      wording = Wording { ..some_pairs(), topic: change.name }
      id = team.add(wording)
      (stayed, tab) = (team.elder.open_tab("/patterns/{id}"), team.elder.open_tab("/patterns"))
      tab.click(css("a[href='/patterns/{id}']"))
      go_round(tab, detour, id, other_id, () => match change {
        :word_added => team.update(id, Wording { ..who_sees([horse, cat]), topic: wording.topic })
        :pair_ticked => team.update(id, Wording { ..some_pairs([(1, 1)]), topic: wording.topic })
        :renamed => rename_as(signed_in("admin"), wording.topic, "Pets")
        :unchanged => {}
      })

      expect stayed.is_visible("Read it again") == (change is not :unchanged)
      expect notice_and_buttons(tab) == notice_and_buttons(stayed)

      // Neither a notice nor its answer is forgotten.
      for is_answered in [false, true] {
        if is_answered and change is not :unchanged {
          for reader in [stayed, tab] { reader.click("Read it again") }
        }

        go_round(tab, detour, id, other_id, () => {})
        expect notice_and_buttons(tab) == notice_and_buttons(stayed)
      }

      for reader in [stayed, tab] { reader.close() }
    }
  })
}
