// What an elder has read of each pattern. Back, Forward and a reload return her to where she was on
// its screen, so this has to last as long as that place does.
import browser
import json { Json }
import storage
import ../../share/wording { Pair, Wording }
import ../../src/review { Version }

// A browser's history doesn't go much further back.
const max_visits = 50

// `entry` is a position in the tab's history. She may have read a later wording at another.
pub data LastRead {
  pattern_id: Text,
  entry: Int,
  revision: Int,
  wording: Wording,
  pairs: List<Pair>,
}

LastRead is Json

// These are the tab's own, and a sign-out erases them.
live visits = storage.slot("last read", List<LastRead>(), area: :session, shows_notice: false)

pub fn LastRead.of(version: Version) -> LastRead {
  LastRead {
    pattern_id: version.id,
    entry: current_entry(),
    revision: version.revision,
    wording: version.wording,
    pairs: version.wording.ticked_pairs(),
  }
}

// A rename changes the topic, and not the revision.
pub fn LastRead.is_of(self, version: Version) -> Bool {
  (@revision, @wording.topic) == (version.revision, version.wording.topic)
}

pub fn recall(pattern_id: Str) -> LastRead? {
  entry = current_entry()
  @visits.value.first_where(it => it.pattern_id == pattern_id and it.entry == entry)
}

pub fn remember(latest: LastRead) {
  @visits.change(all => {
    all.retain(it => it.pattern_id != latest.pattern_id or it.entry != latest.entry)
    all.insert(0, latest)
    all.truncate(max_visits)
  })
}

// The router numbers the history's entries, in their state.
data EntryState { index: Int }

EntryState is Json

fn current_entry() -> Int {
  state = window.history.state else return 0
  json.try_decode<EntryState>(state.as_json())?.index else 0
}
