// The ways that an elder's decisions are shown. Each standing has one color throughout.
import icons { Icon }
import ../../share/standing { Standing, Status, Tally }
import ../../src/review { Line }

const bar_order: List<Standing> = [:for_public, :for_class, :rejected, :waiting]

pub view StandingBadge(standing: Standing) {
  <span class="badge standing is-{standing.name}">
    match standing {
      :waiting => <Icon name={icons.hourglass}/>
      :for_class => <Icon name={icons.lock}/>
      :for_public => <Icon name={icons.globe}/>
      :rejected => <Icon name={icons.ban}/>
    }
    {standing.label}
  </span>
}

// What she decided on this sentence before, and approving its whole pattern won't undo.
pub view Marks(status: Status) {
  if status.is_correction {
    <small class="caution is-rejected">"This was rejected before it was corrected."</small>
  }
  if status.is_kept {
    <small class="caution is-for_class">
      if status.standing is :waiting {
        "This was kept for class by itself."
      } else {
        "Kept for class by itself."
      }
    </small>
  }
}

// It's waiting and isn't kept itself, but its text is held, or will be as its pattern is opened.
pub fn has_held_text(line: Line) -> Bool {
  line.status.standing is :waiting
    and (line.status.is_held or line.stays_in_class)
    and not line.status.is_kept
}

pub view TallyBar(tally: Tally) {
  live present = bar_order.filter(standing => tally.count(standing) > 0)

  <div class="tally">
    <div class="bar" aria-hidden="true">
      for standing in @present key standing {
        <span class="is-{standing.name}" style.flex-grow="{tally.count(standing)}"></span>
      }
    </div>
    <ul class="legend">
      for standing in @present key standing {
        <li class="is-{standing.name}">"{tally.count(standing)} {standing.label.lower_ascii()}"</li>
      }
    </ul>
  </div>
}
