// An elder or a coordinator renames a topic, in all of its patterns at once.
import calls { Seen }
import unicode
import server/backend { Tx, User }
import server/private_rows { Private }
import ../share/problems { problems_of, topic_problem }
import ../share/sentences { sentences_of }
import ../share/wording { Wording }
import ./access { Insider, pattern_at }
import ./effects { ends_renamed, renames_just }
import ./patterns
import ./state { Pattern, State }
import ./roles

// What someone is told before they confirm. `moving` has the patterns' ids, since one can leave as
// another joins. `approved` counts their sentences that will go back to waiting.
pub data Plan { from: Text, to: Text, moving: List<Text>, approved: Int, is_merge: Bool }

const changed = "This has changed since you were told. Please look again before you rename it."

export query plan(user: User, db: State, from: Text, to: Text) -> Plan {
  access.permit(user.role, :rename_topics)
  plan_for(db, access.insider(user.role), from, to)
}

// An approval is for the topic that the elder saw, so those of the patterns that move are ended.
export mutation rename(edit db: State, edit tx: Tx, seen: Seen<Plan>) {
  spec told = seen.value
  spec may_rename = roles.with_rank((old tx).role) is :elder | :coordinator
  claim if succeeds { may_rename and is_true_of(old db, told) }
  claim if succeeds { renames_just(old db, db, told.moving, told.to, tx.now) }
  claim if succeeds { ends_renamed(old db, db, told.moving, told.to) }
  claim identical(db, State { ..old db, patterns: db.patterns, approvals: db.approvals })

  // No pattern is left behind under the old name.
  claim if succeeds and told.to != told.from {
    every id: Text { not is_in(db, id, told.from) }
  }

  claim if may_rename
      and plan_for(old db, access.insider(tx.role), told.from, told.to) returns now {
    succeeds == (now == told and every id in told.moving { can_take(old db, id, told.to) })
  }

  access.permit(tx.role, :rename_topics)
  insider = access.insider(tx.role)
  current = plan_for(db, insider, seen.value.from, seen.value.to)
  seen.check_unchanged(current, message: changed)

  for done, id in current.moving {
    invariant renames_just(old db, db, current.moving[..done], current.to, tx.now)
    invariant ends_renamed(old db, db, current.moving[..done], current.to)
    invariant every moved in current.moving[..done] { can_take(old db, moved, current.to) }

    move_pattern(edit db, insider, id, current.to, tx.now)
  }
}

fn move_pattern(edit db: State, insider: Insider, id: Text, topic: Text, now: Moment) {
  claim succeeds == can_take(old db, id, topic)
  claim if succeeds {
    renames_just(old db, db, [id], topic, now) and ends_renamed(old db, db, [id], topic)
  }

  (author_id, saved) = insider.pattern(db, id)
  wording = Wording { ..saved.wording, topic }

  // An earlier release may have saved what this one would refuse.
  if not problems_of(wording).is_empty() {
    fail calls.invalid("“{wording.frame.english}” has a mistake. Correct it in the editor first.")
  }

  patterns.end_approvals(edit db, insider, id, still_made: sentences_of(wording))

  // Its revision stays, since a new one would answer an elder's note.
  db.patterns.put(id, Private(author_id, Pattern { ..saved, wording, changed_at: now }))
}

pub fn plan_for(db: State, insider: Insider, from: Str, typed: Str) -> Plan {
  claim succeeds == (topic_problem(unicode.trim(typed)) is none)
  claim if succeeds {
    result.from == from and result.to == unicode.trim(typed) and is_true_of(db, result)
  }

  to = unicode.trim(typed)
  if topic_problem(to) is some(problem) { fail calls.invalid(problem, field: "to") }

  moving: List<Text> = if to == from { [] } else { patterns_in(db, insider, from) }
  Plan {
    from,
    to,
    moving,
    approved: moving.sum(id => db.approvals.count_by(it => it.pattern, id)),
    is_merge: not moving.is_empty() and not patterns_in(db, insider, to).is_empty(),
  }
}

fn patterns_in(db: State, insider: Insider, topic: Str) -> List<Text> {
  claim result.all_distinct(id => id)
  claim every id: Text { result.has(id) == is_in(db, id, topic) }

  db.patterns.keys_in(:all).filter(id => {
    db.patterns.get(id) is some(row) and insider.open(row).wording.topic == topic
  })
}

// It lists each of the topic's patterns once, unless the name stays, and says if they'd join
// others.
spec fn is_true_of(db: State, told: Plan) -> Bool {
  told.moving.all_distinct(id => id)
    and (every id: Text {
      told.moving.has(id) == (is_in(db, id, told.from) and told.to != told.from)
    })
    and told.is_merge == (told.moving.size > 0 and any id: Text { is_in(db, id, told.to) })
}

spec fn is_in(db: State, id: Str, topic: Str) -> Bool { pattern_at(db, id)?.wording.topic == topic }

spec fn can_take(db: State, id: Str, topic: Text) -> Bool {
  pattern_at(db, id) is some(saved) and problems_of(Wording { ..saved.wording, topic }).is_empty()
}
