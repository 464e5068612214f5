// A class's earlier releases, for its teacher and the lead teachers.
import server/backend { User }
import ../share/details { Details }
import ../share/sequence { Sequence }
import ../share/version { Length }
import ./access
import ./state { State }

pub data PastRelease {
  key number: Int,
  lengths: List<Length>,
  released_by: Text,
  released_at: Moment,
  is_on_offer: Bool,
}

// The class as it was when it was last released.
pub data Snapshot { details: Details, sequence: Sequence }

// The newest release comes first.
pub data History { releases: List<PastRelease>, latest: Snapshot? }

export query of_class(user: User, db: State, id: Text) -> History {
  class = access.class_to_read(db, user, id)
  releases = db.releases.all().under(class.id).reversed().map(row => {
    (number, release) = (row.key().1, row.value())
    PastRelease {
      number,
      lengths: release.lengths(),
      released_by: release.released_by,
      released_at: release.released_at,
      is_on_offer: db.on_offer.get(class.id) == number,
    }
  })

  latest = db.releases.get((class.id, releases.size))
  History {
    releases,
    latest: latest.map(it => Snapshot { details: it.details, sequence: it.sequence }),
  }
}
