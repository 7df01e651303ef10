// What an elder has read of each pattern. Back, Forward and a reload return her to where she was on
// its screen, so this has to last as long as that place does.
import browser
import json { Json }
import router
import storage
import ../../share/wording { Pair, Wording }
import ../../src/review { Version }

// A browser's history doesn't go much further back.
const max_visits = 50

// `entry` is a position in the tab's history. She may have read a later wording at another.
//
// `pairs` starts as the wording's ticked pairs, and loses each that's unticked while she has the
// pattern open. One that's then ticked again has lost its approval, so she's told of it as new.
pub data LastRead {
  pattern_id: Text,
  entry: Int,
  revision: Int,
  wording: Wording,
  pairs: List<Pair>,
}

LastRead is Json

// These are the tab's own, and a sign-out erases them.
live visits = storage.slot("last read", List<LastRead>(), area: :session, shows_notice: false)

// The screen follows edits, so a word could appear above where she's reading. Then she's behind,
// and can't decide until she says that she'll read it again. Nobody but an elder is followed.
pub helper following(version: Version, is_elder: Bool) {
  pub var last: LastRead? = none
  pub live is_behind = is_elder and @last?.is_of(version) == false
  pub live can_decide = is_elder and @last?.is_of(version) == true

  // Unless she has come back to what she read, she starts from the top.
  task recall_last {
    run while is_elder

    may_be_back = router.arrival is :back_forward | :loaded
    found = if may_be_back { recall(version.id) } else { none }
    @last = found else LastRead.of(version)
    if may_be_back and found is none {
      _ = await Window.next_frame()  // By then the router has put her back where she was.
      Window.scroll("html", 0, 0)
    }

    // The screen stays if she goes straight from one visit to this pattern to another.
    loop {
      _ = await window.next_popstate()
      if recall(version.id) is some(other) { @last = other }
    }
  }

  task remember_last {
    restart on @last, version.wording

    var latest = @last else return
    latest.pairs.retain(pair => version.wording.is_ticked(pair))
    remember(latest)
    @last = latest
  }

  pub fn start_over() { @last = LastRead.of(version) }
}

fn LastRead.of(version: Version) -> LastRead {
  LastRead {
    pattern_id: version.id,
    entry: current_entry(),
    revision: version.revision,
    wording: version.wording,
    pairs: version.wording.ticked_pairs(),
  }
}

// A rename changes the topic, and not the revision.
fn LastRead.is_of(self, version: Version) -> Bool {
  (@revision, @wording.topic) == (version.revision, version.wording.topic)
}

fn recall(pattern_id: Str) -> LastRead? {
  entry = current_entry()
  @visits.value.first_where(it => it.pattern_id == pattern_id and it.entry == entry)
}

fn remember(latest: LastRead) {
  @visits.change(all => {
    all.retain(it => it.pattern_id != latest.pattern_id or it.entry != latest.entry)
    all.insert(0, latest)
    all.truncate(max_visits)
  })
}

// The router numbers the history's entries, in their state.
data EntryState { index: Int }

EntryState is Json

fn current_entry() -> Int {
  state = window.history.state else return 0
  json.try_decode<EntryState>(state.as_json())?.index else 0
}
