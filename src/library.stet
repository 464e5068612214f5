// What members see. It all comes from the releases that are on offer, and none of it from a draft.
import calls
import server/backend { User }
import ../share/details { Details }
import ../share/figure { Figure }
import ../share/timeline { Step }
import ../share/version { Length, Version }
import ./access
import ./state { Release, State }

// A class at one length. `figures` has a picture for each of its poses.
pub data Offer {
  key id: Text,
  details: Details,
  teacher: Text,
  figures: List<Figure>,
  rest_seconds: Int,
}

// The newest release comes first.
export query list(_: User, db: State, length: Length) -> List<Offer> {
  claim never uses access.open

  var offers = List<(Moment, Offer)>()
  for id in db.on_offer.all().keys() {
    release = db.release_on_offer(id) else panic("only a release is on offer")
    version = release.versions.first_where(it => it.length == length) else continue
    offers.push((release.released_at, offer(id, release, version)))
  }

  offers.sorted_by(it => it.0).reversed().map(it => it.1)
}

fn offer(id: Str, release: Release, version: Version) -> Offer {
  Offer {
    id,
    details: release.details,
    teacher: release.teacher,
    figures: version.poses.map(timed => timed.pose.figure),
    rest_seconds: version.rest_seconds,
  }
}

pub data Routine { key length: Length, steps: List<Step> }
pub data ReleasedClass { details: Details, teacher: Text, routines: List<Routine> }

export query one(_: User, db: State, id: Text) -> ReleasedClass {
  claim never uses access.open

  release =
    db.release_on_offer(id) else fail calls.not_found("That class isn't on offer at the moment.")
  routines = release.versions.map(version => Routine {
    length: version.length,
    steps: timeline.steps(version),
  })

  ReleasedClass { details: release.details, teacher: release.teacher, routines }
}
