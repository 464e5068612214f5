// The lead teacher's two answers to a class that's in review.
import calls { CallError, Seen }
import widgets/toasts
import ../../share/version { Length }
import ../../src/classes { OpenClass }
import ../../src/review

// Draw this whatever the class's status. It has to be there while the class leaves review and comes
// back, or it wouldn't know that the class had changed, or which lengths were left out.
pub view Decision(class: OpenClass, is_on_offer: Bool) {
  // The class as it was opened, or at the last stop. The server stops a decision if that's behind.
  var reviewed = class.reviewed
  var stops = 0

  // allow(unchecked-edit): `deciding_on` would excuse a change that came with the button.
  live seen = Seen.of(@reviewed)

  var left_out: List<Length> = []
  live chosen = class.plans
    .filter(plan => plan.version is not none and not @left_out.has(plan.length))
    .map(plan => plan.length)

  task follow_own_changes {
    restart on class.reviewed

    if class.reviewed.is_own_change_of(@reviewed) { @reviewed = class.reviewed }
  }

  // A handler keeps the class that it began with, and only a task sees what a refusal has brought.
  task start_over {
    restart on @stops

    @reviewed = class.reviewed
  }

  fn report(error: CallError) {
    if error.code == "changed_elsewhere" { @stops += 1 }
    fail error
  }

  fn choose(length: Length, is_chosen: Bool) {
    @left_out.retain(other => other != length)
    if not is_chosen { @left_out.push(length) }
  }

  if class.status is :in_review {
    <div class="card decision">
      <form
        on.submit={
          await Server.review.release(@seen, @chosen) catch error { report(error) }
          @left_out = []
          toasts.show("Released. Members can see it now.", kind: :success)
        }
      >
        <fieldset name="lengths">
          <legend>"Lengths to release"</legend>
          for plan in class.plans {
            fits = plan.version is not none
            <label>
              <input
                type="checkbox"
                checked={@chosen.has(plan.length)}
                disabled={not fits}
                on.change={choose(plan.length, checked)}
              />
              "{plan.length.minutes} minutes"
              if not fits { " (doesn't fit)" }
            </label>
          }
        </fieldset>
        if is_on_offer {
          <small class="muted">
            "This replaces the last release, so a length that you leave out goes off the list."
          </small>
        }
        <button class="primary">"Release to members"</button>
      </form>
      <form
        on.submit={
          await Server.review.send_back(@seen, form) catch error { report(error) }
          toasts.show("Sent back to {class.reviewed.stamp.teacher}.")
        }
      >
        <div>
          <label>"Or ask for changes" <textarea name="note" rows="3" required></textarea></label>
        </div>
        <button>"Send back"</button>
      </form>
    </div>
  }
}
