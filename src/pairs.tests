// What a pattern makes when only some of its pairs are ticked.
import calls { Edit, Seen }
import server/scenarios { anonymous }
import ../share/examples { cat, i_want, some_pairs, ticking, twelve_by_twelve, who_sees }
import ../share/wording { Spelling, Wording }
import ./approvals
import ./main { play }
import ./team { Team, browsed }

with scenarios

const without_i_see_the_dog = ticking(some_pairs(), [(0, 1), (0, 2), (1, 0), (2, 0)])

test "approving a whole pattern gives visitors only its ticked pairs" {
  play(() => {
    team = Team()
    team.approve_pattern(team.add(some_pairs()), :everyone)
    expect browsed(anonymous()) == [
      "I see the bear.", "I see the cat.", "I see the dog.", "I want the dog.", "You see the dog.",
    ]
    expect browsed(anonymous(), search: "want") == ["I want the dog."]
  })
}

test "a pattern isn't saved while a word has no pair" {
  play(() => {
    team = Team()
    id = team.add(some_pairs())
    unpaired = ticking(some_pairs(), [(0, 0), (0, 1), (0, 2), (1, 0)])
    expect team.add(unpaired) fails e and e.message.contains("“bear”")
    expect team.update(id, unpaired) fails e and e.message.contains("“bear”")
    expect team.sheet(id).version.wording == some_pairs()
  })
}

test "an approval from before a pair was ticked or unticked is refused" {
  play(() => {
    team = Team()
    id = team.add(some_pairs())
    (version, first) = (team.version(id), team.seen(id, 0))
    whole = Server.approvals.approve_pattern(version, :everyone)
    for edited in [some_pairs([(1, 2)]), some_pairs(), copy without_i_see_the_dog] {
      team.update(id, edited)
      expect team.elder.send(whole) fails e and e.code == "changed_elsewhere"
    }

    expect team.elder.send(Server.approvals.approve(id, first, :everyone)) fails e
      and e.code == "changed_elsewhere"
    expect browsed(anonymous()).is_empty()
  })
}

test "a text stays held while its pair is unticked" {
  play(() => {
    team = Team()
    id = team.add(some_pairs())
    team.approve_pattern(id, :classroom)
    team.update(id, without_i_see_the_dog)
    team.approve_pattern(id, :everyone)
    other = team.add(some_pairs())
    team.approve_pattern(other, :everyone)
    expect team.standings(other)[..2] == [:for_class, :for_public]

    team.update(id, some_pairs())
    expect team.seen(id, 0).value.map(entry => (entry.status.standing, entry.status.is_held))
      == [(:waiting, true)]
    expect not browsed(anonymous()).has("I see the dog.")
  })
}

test "a pattern that was saved with no ticks has every pair, and unticking keeps the others approved" {
  play(() => {
    team = Team()
    id = team.add(twelve_by_twelve())
    team.approve_pattern(id, :everyone)
    expect team.standings(id) == List.filled(144, :for_public)
    team.update(id, ticking(twelve_by_twelve(), List.filled_by(12, n => (n, n))))
    expect team.standings(id) == List.filled(12, :for_public)
    expect browsed(anonymous())
      == List.filled_by(12, n => "Verb {n + 1} the thing {n + 1}.").sorted()
  })
}

fn spelled(syllabary: Str, latin: Str) -> Spelling {
  Spelling { syllabary, phonetics: latin, english: latin }
}

test "two pairs that spell the very same sentence share its approval" {
  play(() => {
    team = Team()
    lists =
      who_sees([spelled("Ꭰ", "a"), spelled("ᎠᎡ", "ae")], [spelled("ᎡᎢ", "ei"), spelled("Ꭲ", "i")])
    id = team.add(Wording { ..lists, frame: spelled("[1][2]", "[1][2]") })
    team.approve(id, 0, :everyone)
    expect team.standings(id) == [:for_public, :waiting, :waiting, :for_public]
    expect browsed(anonymous()) == ["aei"]
  })
}
