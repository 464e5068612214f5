// The lead teacher's two answers to a class that's in review.
import calls
import widgets/toasts
import ../../src/classes { OpenClass }
import ../../src/review

pub view Decision(class: OpenClass, is_on_offer: Bool) {
  live decision = calls.deciding_on(class.stamp)

  <div class="card decision">
    <form
      on.submit={
        await Server.review.release(@decision.seen, form)
        toasts.show("Released. Members can see it now.", kind: :success)
      }
    >
      <fieldset name="lengths">
        <legend>"Lengths to release"</legend>
        for plan in class.plans {
          fits = plan.version is not none
          <label>
            <input
              type="checkbox"
              name="lengths"
              value={plan.length.name}
              checked={fits}
              disabled={not fits}
            />
            "{plan.length.minutes} minutes"
            if not fits { " (doesn't fit)" }
          </label>
        }
      </fieldset>
      if is_on_offer {
        <small class="muted">
          "This replaces the last release, so a length that you leave out goes off the list."
        </small>
      }
      <button class="primary">"Release to members"</button>
    </form>
    <form
      on.submit={
        await Server.review.send_back(@decision.seen, form)
        toasts.show("Sent back to {class.teacher}.")
      }
    >
      <div>
        <label>"Or ask for changes" <textarea name="note" rows="3" required></textarea></label>
      </div>
      <button>"Send back"</button>
    </form>
  </div>
}
