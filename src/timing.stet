// Shares out a version's time among the poses that it keeps.
import ../share/pose { Priority, Range, Rest }
import ../share/version { Length, Timed, Version }
import ./lineup { Entry }
import ./reach { Reach }

// Everything starts at its shortest, and the spare time is handed out 5 seconds at a time. Each
// piece leaves the exact total in reach, so there's always somewhere for the next to go.
pub fn fill(entries: [Entry], rest: Rest, length: Length) -> Version {
  require Reach(entries, rest).has(length.seconds())

  var shares = entries.map(entry => Share {
    time: entry.pose.time,
    times: entry.times(),
    priority: entry.pose.priority,
  })

  shares.push(Share { time: rest.time, times: 1, priority: :essential })

  var reach = Reach(entries, rest)
  while reach.least < length.seconds() {
    next = next_to_lengthen(shares, reach, length.seconds()) else panic("the total is in reach")
    shares[next].extra += 5
    reach = reach.lengthening(shares[next].times)
  }

  poses = List.filled_by(entries.size, i => Timed {
    id: entries[i].id,
    pose: entries[i].pose,
    seconds: shares[i].seconds(),
    repeat: entries[i].repeat,
  })

  Version { length, poses, rest, rest_seconds: shares[entries.size].seconds() }
}

fn next_to_lengthen(shares: [Share], reach: Reach, seconds: Int) -> Size? {
  var best: Size? = none
  for at, share in shares {
    if share.extra == share.slack() or not reach.lengthening(share.times).has(seconds) { continue }

    if best is not some(other) or share.is_behind(shares[other]) { best = at }
  }

  best
}

// `extra` is what a pose has been given beyond its shortest time, each time that it's done.
data Share { time: Range, times: Int, priority: Priority, extra: Int = 0 }

fn Share.seconds(self) -> Int { @time.shortest.seconds + @extra }
fn Share.slack(self) -> Int { @time.longest.seconds - @time.shortest.seconds }

// Poses get time in proportion to their slack and their priority. It's counted in quarters of a
// minute, which keeps most times round. This is how Sainte-Laguë's method shares out seats.
fn Share.is_behind(self, other: Share) -> Bool {
  (2 * (@extra / 15) + 1) * other.weight() < (2 * (other.extra / 15) + 1) * @weight()
}

fn Share.weight(self) -> Int { @slack() * (Int(@priority) + 1) }
