// What builds up from one panel to the next: the tally and the blush.
import ./duet { Panel }
import ./figure { Percent }
import ./notation { ticks_per_beat }

// A panel, and what its drawing needs to know of the ones before.
pub data Snapshot {
  number: Int,
  panel: Panel,
  previous: Panel?,
  tally: Tally,  // This includes the panel's own points.
  blush: Percent,
}

pub data Tally { inside: Int = 0, outside: Int = 0 }

spec fn is_tally_of(tally: Tally, panels: [Panel]) -> Bool {
  tally.inside == duet.total_points(panels, :inside)
    and tally.outside == duet.total_points(panels, :outside)
}

pub fn from_panels(panels: [Panel]) -> List<Snapshot> {
  claim result.size == panels.size
  claim every at, snapshot in result {
    snapshot.number == at + 1
      and snapshot.panel == panels[at]
      and snapshot.previous == if at == 0 { none } else { panels[at - 1] }
  }

  // The tally is each cleaner's own points so far, so the last one is the final total.
  claim every at, snapshot in result { is_tally_of(snapshot.tally, panels[..=at]) }

  // The blush never fades, and is full at the end.
  claim every at in 1..result.size { result[at - 1].blush <= result[at].blush }
  claim if result.last() is some(last) { last.blush == 100 }

  all_warmth = panels.sum(warmth)
  var snapshots = List<Snapshot>(), warmth_so_far = 0, tally = Tally {}
  for at, panel in panels {
    invariant warmth_so_far == panels[..at].sum(warmth)
    invariant is_tally_of(tally, panels[..at])
    invariant every later in 1..snapshots.size {
      snapshots[later - 1].blush <= snapshots[later].blush
    }

    invariant every done, snapshot in snapshots { is_tally_of(snapshot.tally, panels[..=done]) }
    invariant if snapshots.last() is some(last) { last.blush == 100 * warmth_so_far / all_warmth }

    warmth_so_far += warmth(panel)
    tally.inside += panel.points(:inside)
    tally.outside += panel.points(:outside)
    blush = 100 * warmth_so_far / all_warmth
    snapshots.push(Snapshot { number: at + 1, panel, previous: panels.get(at - 1), tally, blush })
  }

  snapshots
}

// A chime does as much for the complexion as two beats of each other's company.
const warmth_per_chime = 2 * ticks_per_beat

fn warmth(panel: Panel) -> Int {
  panel.end - panel.start + warmth_per_chime * panel.meetings().size
}
