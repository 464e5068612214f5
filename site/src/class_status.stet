// How a class's status is shown in the studio.
import ../../src/status { Status }

pub table status_label(status: Status) -> Str {
  :draft        => "Draft"
  :in_review    => "In review"
  :sent_back(_) => "Sent back"
  :released     => "Released"
  :edited       => "Edited since release"
}

table tone(status: Status) -> Literal {
  :draft        => ""
  :in_review    => "warning"
  :sent_back(_) => "danger"
  :released     => "success"
  :edited       => "hue-1"
}

pub view StatusBadge(status: Status) {
  <span class="badge {tone(status)}">{status_label(status)}</span>
}

// Says what an edit would mean now, or what the lead teacher asked for.
pub view StatusNotice(status: Status) {
  match status {
    :draft => {}
    :in_review => <p class="alert warning">
      "This class is waiting for a lead teacher. An edit takes it out of review."
    </p>
    :sent_back(note) => <p class="alert danger written">"Sent back: {note}"</p>
    :released => <p class="alert">
      "Members see this class as it is here. Edits won't reach them until it's released again."
    </p>
    :edited => <p class="alert">
      "Members still see the last release. Send the class for review when your edits are ready."
    </p>
  }
}
