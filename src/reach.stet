// The lengths of class that some poses can be stretched to, with the final rest.
import ../share/pose { Range, Rest }
import ../share/series { max_times_done }
import ./lineup { Entry }

// Of the poses that are done n times, `slack[n]` is how often one can be lengthened by 5 seconds.
pub data Reach { least: Int, most: Int, slack: [Int; max_times_done + 1] }

pub fn Reach.new(entries: [Entry], rest: Rest) -> Reach {
  var slack = [0; max_times_done + 1]
  slack[1] = slack_of(rest.time)
  for entry in entries { slack[entry.times()] += slack_of(entry.pose.time) }
  Reach {
    least: rest.time.shortest.seconds + entries.sum(entry => entry.shortest_total()),
    most: rest.time.longest.seconds + entries.sum(entry => entry.longest_total()),
    slack,
  }
}

pub fn Reach.without(self, entry: Entry) -> Reach {
  var slack = @slack
  slack[entry.times()] -= slack_of(entry.pose.time)
  Reach { least: @least - entry.shortest_total(), most: @most - entry.longest_total(), slack }
}

// What's still in reach once a pose has been lengthened by 5 seconds, each time that it's done.
pub fn Reach.lengthening(self, times: Int) -> Reach {
  var slack = @slack
  slack[times] -= 1
  Reach { ..self, least: @least + 5 * times, slack }
}

// `Reach.has` knows only of poses that are done 1, 2, 4, 6 or 8 times, so more rounds would need
// another method.
claim max_times_done <= 8

// A pose that's done 6 times grows 30 seconds at a time, so there can be gaps between the least and
// the most. Each of 1, 2, 4 and 8 divides the next, so among those it's safe to take the largest
// first. And four sixes can stand in for any 24 of theirs, so at most three need be held back.
pub fn Reach.has(self, seconds: Int) -> Bool {
  if not @least <= seconds <= @most { return false }
  spare = (seconds - @least) / 5
  most_sixes = min(@slack[6], spare / 6)
  for sixes in max(0, most_sixes - 3)..=most_sixes {
    var left = spare - 6 * sixes
    for times in [8, 4, 2, 1] { left -= times * min(@slack[times], left / times) }
    if left == 0 { return true }
  }

  false
}

fn slack_of(time: Range) -> Int { (time.longest.seconds - time.shortest.seconds) / 5 }
