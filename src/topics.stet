// An elder or a coordinator renames a topic, in all of its patterns at once.
import calls { Seen }
import unicode
import server/backend { Tx, User }
import server/private_rows { Private }
import ../share/problems { problems_of, topic_problem }
import ../share/wording { Wording }
import ./access { Insider }
import ./patterns
import ./state { Pattern, State }

// What someone is told before they confirm. `moving` has the patterns' ids, since one can leave as
// another joins. `approved` counts their sentences that will go back to waiting.
pub data Plan { from: Text, to: Text, moving: List<Text>, approved: Int, is_merge: Bool }

const changed = "This has changed since you were told. Please look again before you rename it."

export query plan(user: User, db: State, from: Text, to: Text) -> Plan {
  access.permit(user.role, :rename_topics)
  plan_for(db, access.insider(user.role), from, to)
}

// An approval is for the topic that the elder saw, so those of the patterns that move are ended.
export mutation rename(edit db: State, edit tx: Tx, seen: Seen<Plan>) {
  access.permit(tx.role, :rename_topics)
  insider = access.insider(tx.role)
  current = plan_for(db, insider, seen.value.from, seen.value.to)
  seen.check_unchanged(current, message: changed)

  for id in current.moving {
    (author_id, saved) = insider.pattern(db, id)
    wording = Wording { ..saved.wording, topic: current.to }

    // An earlier release may have saved what this one would refuse.
    if not problems_of(wording).is_empty() {
      fail calls.invalid("“{wording.frame.english}” has a mistake. Correct it in the editor first.")
    }

    patterns.end_approvals(edit db, insider, id)

    // Its revision stays, since a new one would answer an elder's note.
    db.patterns.put(id, Private(author_id, Pattern { ..saved, wording, changed_at: tx.now }))
  }
}

fn plan_for(db: State, insider: Insider, from: Str, typed: Str) -> Plan {
  to = unicode.trim(typed)
  if topic_problem(to) is some(problem) { fail calls.invalid(problem, field: "to") }

  moving: List<Text> = if to == from { [] } else { patterns_in(db, insider, from) }
  Plan {
    from,
    to,
    moving,
    approved: moving.sum(id => db.approvals.count_by(it => it.pattern, id)),
    is_merge: not moving.is_empty() and not patterns_in(db, insider, to).is_empty(),
  }
}

fn patterns_in(db: State, insider: Insider, topic: Str) -> List<Text> {
  db.patterns.keys_in(:all).filter(id => {
    db.patterns.get(id) is some(row) and insider.open(row).wording.topic == topic
  })
}
