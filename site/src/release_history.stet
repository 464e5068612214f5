// A class's releases, and what has changed in it since the last.
import calls
import locale
import extra/diff_view
import extra/prose_diff { Paragraph, Span }
import widgets/dialog
import ../../share/details { Details }
import ../../share/hold { Hold }
import ../../share/pose { Range, Slot }
import ../../share/sequence { Sequence }
import ../../share/version { lengths_text }
import ../../src/history { PastRelease, Snapshot }
import ../../src/review
import ./pose_text { allowed_rounds_text, preparation_names, span_text }

pub view ChangedSinceRelease(latest: Snapshot, details: Details, sequence: Sequence) {
  if latest.details != details or latest.sequence != sequence {
    <div class="card stack changes">
      <h2>"Changed since the last release"</h2>
      <diff_view.Prose
        before={written_out(latest.details, latest.sequence)}
        after={written_out(details, sequence)}
      />
    </div>
  }
}

// Every field that a teacher can edit has to be in here, or a change to it would go unmarked.
fn written_out(details: Details, sequence: Sequence) -> List<Paragraph> {
  rest = sequence.rest
  [paragraph(details.title, "{details.level.label}. {details.summary}")]
    + sequence.slots.flat_map(slot => paragraphs_at(slot, sequence))
    + [paragraph(rest.name, "Final rest, {range_in_words(rest.time)}. {rest.cue}")]
}

// A series is written just before its first pose.
fn paragraphs_at(slot: Slot, sequence: Sequence) -> List<Paragraph> {
  starting = sequence.groups.map(group => group.series).filter(series => series.first == slot.id)
  headings = starting.map(series => {
    paragraph(
      series.name,
      "Series, {allowed_rounds_text(series)}, from {span_text(series, sequence)}.",
    )
  })

  headings + [pose_paragraph(slot, sequence)]
}

fn pose_paragraph(slot: Slot, sequence: Sequence) -> Paragraph {
  pose = slot.pose
  choice = if pose.lengths is :every_length { "" } else { "{pose.lengths.label}, " }
  sides = if pose.has_sides { " a side" } else { "" }
  after = if pose.prepared_by.is_empty() {
    ""
  } else {
    ", after {preparation_names(slot, sequence)}"
  }

  paragraph(
    pose.name,
    "{pose.priority.label}, {choice}{range_in_words(pose.time)}{sides}{after}. {pose.cue} (Picture: {pose.figure.label})",
  )
}

fn range_in_words(time: Range) -> Text { "{one_word(time.shortest)} to {one_word(time.longest)}" }

// The comparison goes word by word, and would mark the two halves of "2:30" separately.
fn one_word(hold: Hold) -> Text {
  match (hold.seconds / 60, hold.seconds % 60) {
    (0, seconds) => "{seconds}s"
    (minutes, 0) => "{minutes}m"
    (minutes, seconds) => "{minutes}m{seconds}s"
  }
}

fn paragraph(name: Str, about: Str) -> Paragraph {
  Paragraph { spans: [Span { text: name, marks: [:bold] }, Span { text: " · {about}" }] }
}

pub view Releases(class_id: Text, releases: List<PastRelease>, may_withdraw: Bool) {
  // A new release brings a new row, so a row's own decision wouldn't notice it. They count from 1.
  live decision = calls.deciding_on(releases.first_where(it => it.is_on_offer)?.number else 0)

  fn withdraw() {
    detail = "Members won't see it at any length until it's released again."
    if await dialog.confirm(
      "Withdraw this class?",
      detail: detail,
      accept: "Withdraw it",
      is_destructive: true,
    ) {
      await Server.review.withdraw(class_id, @decision.seen)
    }
  }

  if not releases.is_empty() {
    <h2>"Releases"</h2>
    <ul class="list releases">
      for release in releases {
        <li>
          <div>
            <span>"Release {release.number}: {lengths_text(release.lengths)}"</span>
            <small>"{release.released_by}, {locale.date_time(release.released_at)}"</small>
          </div>
          if release.is_on_offer {
            <a href="/classes/{class_id}?length={release.lengths[0].name}">"What members see"</a>
            if may_withdraw { <button on.click={await withdraw()}>"Withdraw"</button> }
          }
        </li>
      }
    </ul>
  }
}
