// Where a lead teacher compares a class's versions and decides on it. Its teacher can look too.
import ../../share/version { Length }
import ../../src/account
import ../../src/classes
import ../../src/history
import ./class_header { ClassHeader }
import ./class_status { StatusNotice }
import ./comparison { Comparison }
import ./decision_form { Decision }
import ./layout { Shell }
import ./plan_panel { PlanPanel }
import ./release_history { ChangedSinceRelease, Releases }

view ReviewScreen(id: Text, edit length: Length = :short) at "/studio/{id}/review" in Shell {
  live class = await Server.classes.one(id)
  live past = await Server.history.of_class(id)
  live me = await Server.account.me()

  <ClassHeader class={@class} section={:review}/>
  if @me.is_lead {
    <Decision class={@class} is_on_offer={@past.releases.any(release => release.is_on_offer)}/>
  }
  if not @me.is_lead or @class.status is not :in_review { <StatusNotice status={@class.status}/> }
  <div class="beside">
    <div class="stack">
      if not @class.details.summary.is_blank() { <p class="written">{@class.details.summary}</p> }
      if @past.latest is some(latest) {
        <ChangedSinceRelease latest={latest} details={@class.details} sequence={@class.sequence}/>
      }
      <Comparison sequence={@class.sequence} plans={@class.plans}/>
      <Releases class_id={id} releases={@past.releases} may_withdraw={@me.is_lead}/>
    </div>
    <PlanPanel plans={@class.plans} pose_count={@class.sequence.slots.size} length={edit @length}/>
  </div>
}
