// Shares out a version's time among the poses that it keeps.
import ../share/pose { Priority, Range, Rest, Slot }
import ../share/version { Length, Timed, Version }
import ./reach { Reach }

// Everything starts at its shortest, and the spare time is handed out 5 seconds at a time. Each
// piece leaves the exact total in reach, so there's always somewhere for the next to go.
pub fn fill(slots: [Slot], rest: Rest, length: Length) -> Version {
  require Reach(slots, rest).has(length.seconds())

  var shares = slots.map(slot => Share {
    time: slot.pose.time,
    has_sides: slot.pose.has_sides,
    priority: slot.pose.priority,
  })

  shares.push(Share { time: rest.time, has_sides: false, priority: :essential })

  var reach = Reach(slots, rest)
  while reach.least < length.seconds() {
    next = next_to_lengthen(shares, reach, length.seconds()) else panic("the total is in reach")
    shares[next].extra += 5
    reach = reach.lengthening(shares[next].has_sides)
  }

  poses = List.filled_by(slots.size, i => Timed {
    id: slots[i].id,
    pose: slots[i].pose,
    seconds: shares[i].seconds(),
  })

  Version { length, poses, rest, rest_seconds: shares[slots.size].seconds() }
}

fn next_to_lengthen(shares: [Share], reach: Reach, seconds: Int) -> Size? {
  var best: Size? = none
  for at, share in shares {
    if share.extra == share.slack() or not reach.lengthening(share.has_sides).has(seconds) {
      continue
    }

    if best is not some(other) or share.is_behind(shares[other]) { best = at }
  }

  best
}

// `extra` is what a pose has been given beyond its shortest time, on each side.
data Share { time: Range, has_sides: Bool, priority: Priority, extra: Int = 0 }

fn Share.seconds(self) -> Int { @time.shortest.seconds + @extra }
fn Share.slack(self) -> Int { @time.longest.seconds - @time.shortest.seconds }

// Poses get time in proportion to their slack and their priority. It's counted in quarters of a
// minute, which keeps most times round. This is how Sainte-Laguë's method shares out seats.
fn Share.is_behind(self, other: Share) -> Bool {
  (2 * (@extra / 15) + 1) * other.weight() < (2 * (other.extra / 15) + 1) * @weight()
}

fn Share.weight(self) -> Int { @slack() * (Int(@priority) + 1) }
