// The saved count of who has changed a class, and how often. share/stamps.stet says what it's for.
import ../share/stamps { Change }

pub data Tally { user_id: Text, change: Change, times: Int }

// It has at most one tally for each person and kind of change.
pub data Changes { tallies: List<Tally> = [] }

pub fn Changes.count(edit self, user_id: Str, change: Change) {
  claim @times_by(user_id) == (old self).times_by(user_id) + 1

  if @tallies.find_where(it => it.user_id == user_id and it.change == change) is some(at) {
    @tallies[at].times += 1
  } else {
    @tallies.push(Tally { user_id, change, times: 1 })
  }
}

pub fn Changes.times_by(self, user_id: Str) -> Int {
  @tallies.sum(it => if it.user_id == user_id { it.times } else { 0 })
}

// How often all but this user have made each kind of change.
pub fn Changes.by_others(self, user_id: Str) -> List<(Change, Int)> {
  others = @tallies.filter(it => it.user_id != user_id)
  Change.all.map(
    change => (change, others.sum(it => if it.change == change { it.times } else { 0 }))
  )
}
