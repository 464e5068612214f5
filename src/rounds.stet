// Cuts rounds from a class that's too long even with every pose at its shortest.
import ../share/series { Repeat }
import ../share/version { Length }
import ./lineup { Lineup }
import ./reach { Reach }

// The last round of `repeat` had its turn to go when the class was `over` seconds too long. Without
// it the class would last `longest` at most, and it's spared if that's too short.
pub data Turn { repeat: Repeat, over: Int, saves: Int, longest: Int, is_spared: Bool }

// The class with the rounds that are left, and the turns that led there, in order.
pub data Trimmed { lineup: Lineup, turns: List<Turn> }

// `planner.cut` has the claims about this.
pub fn trim(take full: Lineup, length: Length) -> Trimmed {
  seconds = length.seconds()
  var lineup = full, turns = List<Turn>()
  whole = Reach(lineup.entries, lineup.rest)
  var least = whole.least, most = whole.most, all_series = times_of_series(lineup)
  while least > seconds {
    at = next_to_cut(all_series) else break
    SeriesTimes { repeat, from, to, shortest, longest, .. } = copy all_series[at]
    is_spared = most - longest < seconds
    turns.push(Turn {
      repeat,
      over: least - seconds,
      saves: shortest,
      longest: most - longest,
      is_spared,
    })

    // Cuts only make the class shorter, so a round that's spared once would be spared again.
    if is_spared {
      all_series[at].is_spared = true
    } else {
      fewer = Repeat { ..repeat, rounds: repeat.rounds - 1 }
      all_series[at].repeat = fewer
      for edit entry in lineup.entries[from..to] { entry.repeat = fewer }
      least -= shortest
      most -= longest
    }
  }

  Trimmed { lineup, turns }
}

// A series, where its poses are, and the shortest and the longest that one round of it can take.
data SeriesTimes {
  repeat: Repeat,
  from: Size,
  to: Size,
  shortest: Int = 0,
  longest: Int = 0,
  is_spared: Bool = false,
}

fn times_of_series(lineup: Lineup) -> List<SeriesTimes> {
  var all_series = List<SeriesTimes>()
  for at, entry in lineup.entries {
    repeat = entry.repeat else continue
    if entry.id == repeat.series.first { all_series.push(SeriesTimes { repeat, from: at, to: at }) }
    edit current = all_series[all_series.size - 1]
    current.to = at + 1
    current.shortest += 2 * entry.pose.time.shortest.seconds
    current.longest += 2 * entry.pose.time.longest.seconds
  }

  all_series
}

// It's the series with the most rounds left, then the one where it saves most, then the later one.
fn next_to_cut(all_series: [SeriesTimes]) -> Size? {
  open = List.filled_by(all_series.size, at => at).filter(at => {
    not all_series[at].is_spared
      and all_series[at].repeat.rounds > all_series[at].repeat.series.fewest
  })

  open.max_by(at => (all_series[at].repeat.rounds, all_series[at].shortest, at))
}
