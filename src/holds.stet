// The holds on texts. state.stet says how a hold differs from a keep.
import ./state { Holder, State }

pub data Hold { text_id: Text, holder: Holder }

pub fn on(text_ids: [Text], holder: Holder) -> List<Hold> {
  claim every hold: Hold {
    result.has(hold) == (hold.holder == holder and text_ids.has(hold.text_id))
  }

  text_ids.map(text_id => Hold { text_id, holder })
}

pub fn change(edit db: State, begun: [Hold] = [], ended: [Hold] = []) {
  claim changes_just(old db, db, begun, ended)
  claim every hold in begun { db.holds.has(hold.text_id) }

  for done, hold in ended {
    invariant changes_just(old db, db, [], ended[..done])

    set(edit db, hold, is_held: false)
  }

  for done, hold in begun {
    invariant changes_just(old db, db, begun[..done], ended)

    set(edit db, hold, is_held: true)
  }
}

fn set(edit db: State, hold: Hold, is_held: Bool) {
  var holders = (db.holds.get(hold.text_id) else []).filter(other => other != hold.holder)
  if is_held { holders.push(hold.holder) }
  if holders.is_empty() {
    db.holds.remove(hold.text_id)
  } else {
    db.holds.put(hold.text_id, holders)
  }
}

pub fn end_all(edit db: State, text_ids: [Text]) {
  claim ends_just(old db, db, text_ids)

  for text_id in text_ids { db.holds.remove(text_id) }
}

// Which of these texts are held when their kept sentences go back to class with their pattern. If
// she has approved another sentence with one of them, that stands as she left it.
pub fn texts_to_hold(db: State, text_ids: [Text]) -> List<Text> {
  claim every text_id: Text {
    result.has(text_id) == (text_ids.has(text_id) and db.approvals.count_in(:under(text_id)) == 0)
  }

  text_ids.filter(text_id => db.approvals.count_under(text_id) == 0)
}

// ## For the claims

pub spec fn holders_at(db: State, text_id: Str) -> List<Holder> { db.holds.row(text_id) else [] }

// Just these holds have begun and ended, and a text that's left with no holder is let out.
pub spec fn changes_just(before: State, after: State, begun: [Hold], ended: [Hold]) -> Bool {
  every text_id: Text {
    if any holder: Holder {
      begun.has(Hold { text_id, holder }) or ended.has(Hold { text_id, holder })
    } {
      holders = holders_at(after, text_id)
      after.holds.has(text_id) == (holders.size > 0) and every holder: Holder {
        hold = Hold { text_id, holder }
        holders.has(holder)
          == (begun.has(hold) or (holders_at(before, text_id).has(holder) and not ended.has(hold)))
      }
    } else {
      identical(after.holds.row(text_id), before.holds.row(text_id))
    }
  }
}

// Nothing holds these texts any more, and no other hold has changed.
pub spec fn ends_just(before: State, after: State, text_ids: [Text]) -> Bool {
  every text_id: Text {
    identical(
      after.holds.row(text_id),
      if text_ids.has(text_id) { none } else { before.holds.row(text_id) },
    )
  }
}
