// Where a sentence stands with the elders.

pub type Audience = classroom | everyone

pub table Standing | label: Str {
  waiting          | "Waiting"
  for_class        | "Class only"
  for_public       | "Public"
  rejected         | "Rejected"
}

// `approved_for` is about this very sentence in its own pattern. The other two are about its text,
// whichever pattern it came from: an elder has rejected that, or holds it.
pub table standing_of(is_rejected: Bool, approved_for: Audience?, is_held: Bool) -> Standing {
  true | _               | _     => :rejected
  _    | none            | _     => :waiting
  _    | some(:everyone) | false => :for_public
  _    | _               | _     => :for_class
}

// How many of a pattern's sentences have each standing.
pub data Tally { waiting: Int = 0, for_class: Int = 0, for_public: Int = 0, rejected: Int = 0 }

pub fn Tally.of(standings: [Standing]) -> Tally {
  Tally {
    waiting: standings.count(it => it is :waiting),
    for_class: standings.count(it => it is :for_class),
    for_public: standings.count(it => it is :for_public),
    rejected: standings.count(it => it is :rejected),
  }
}

pub fn Tally.count(self, standing: Standing) -> Int {
  match standing {
    :waiting => @waiting
    :for_class => @for_class
    :for_public => @for_public
    :rejected => @rejected
  }
}

pub fn Standing.is_approved(self) -> Bool { self is :for_class | :for_public }

// All that an elder's decision on one sentence depends on. `is_held` is about its text, whichever
// pattern holds that. The last two are its marks, which one that's public or rejected never has.
pub data Status { standing: Standing, is_held: Bool, is_kept: Bool, is_correction: Bool }

// It's still meant for class when an edit or an undo has put it back to waiting.
pub fn Status.is_meant_for_class(self) -> Bool {
  @standing is :for_class or (@standing is :waiting and (@is_held or @is_kept))
}
