// What members see. It all comes from the releases that are on offer, and none of it from a draft.
import calls
import server/backend { User }
import ../share/details { Details }
import ../share/figure { Figure }
import ../share/timeline { Step }
import ../share/version { Length, Version }
import ./access
import ./dropping
import ./state { Release, State }

// A class at one length. `figures` has a picture for each of its poses.
pub data Offer {
  key id: Text,
  details: Details,
  teacher: Text,
  figures: List<Figure>,
  rest_seconds: Int,
}

// The newest release comes first.
export query list(_: User, db: State, length: Length) -> List<Offer> {
  claim never uses access.open
  claim never uses dropping.choose

  // It has just the classes that are on offer at this length, as they were released.
  claim if succeeds {
    every listed in result { is_listed_rightly(db, listed, length) }
  }

  claim if succeeds {
    every id: Text {
      if is_offered_at(db, id, length) {
        any listed in result { listed.id == id }
      }
    }
  }

  var offers = List<(Moment, Offer)>()
  ids = db.on_offer.all().keys()
  for done, id in ids {
    invariant every it in offers { is_listed_rightly(db, it.1, length) }
    invariant every i in 0..done {
      if is_offered_at(db, ids[i], length) {
        any it in offers { it.1.id == ids[i] }
      }
    }

    release = db.release_on_offer(id) else panic("only a release is on offer")
    version = release.versions.first_where(it => it.length == length) else continue
    offers.push((release.released_at, offer(id, release, version)))
  }

  spec found = offers
  newest_first = offers.sorted_by(it => it.0).reversed()
  prove every it in found { newest_first.has(it) }
  prove every it in newest_first { found.has(it) }
  newest_first.map(it => it.1)
}

fn offer(id: Str, release: Release, version: Version) -> Offer {
  Offer {
    id,
    details: release.details,
    teacher: release.teacher,
    figures: version.poses.map(timed => timed.pose.figure),
    rest_seconds: version.rest_seconds,
  }
}

pub data Routine { key length: Length, steps: List<Step> }
pub data ReleasedClass { details: Details, teacher: Text, routines: List<Routine> }

export query one(_: User, db: State, id: Text) -> ReleasedClass {
  claim never uses access.open

  // A member gets the release that's on offer, with the steps of each of its versions, or nothing.
  claim succeeds == (offered(db, id) is not none)
  claim if succeeds {
    offered(db, id) is some(release)
      and result.details == release.details
      and result.teacher == release.teacher
      and result.routines.size == release.versions.size
      and every at in 0..release.versions.size {
        result.routines[at].length == release.versions[at].length
          and result.routines[at].steps == timeline.steps(release.versions[at])
      }
  }

  release =
    db.release_on_offer(id) else fail calls.not_found("That class isn't on offer at the moment.")
  routines = release.versions.map(version => Routine {
    length: version.length,
    steps: timeline.steps(version),
  })

  ReleasedClass { details: release.details, teacher: release.teacher, routines }
}

// This doesn't call `release_on_offer`, or a mistake there would change the claims along with the
// code.
spec fn offered(db: State, id: Str) -> Release? { db.releases.row((id, try db.on_offer.row(id))) }

spec fn is_offered_at(db: State, id: Str, length: Length) -> Bool {
  offered(db, id) is some(release) and any version in release.versions { version.length == length }
}

spec fn is_listed_rightly(db: State, listed: Offer, length: Length) -> Bool {
  is_offered_at(db, listed.id, length)
    and offered(db, listed.id)?.details == listed.details
    and offered(db, listed.id)?.teacher == listed.teacher
}
