// What the planner made of a class at each length, with the reason for every cut.
import icons { Icon }
import widgets/tabs
import ../../share/hold { clock }
import ../../share/timeline
import ../../share/version { Length }
import ../../src/explaining { PlanChange, Note, Plan }
import ./ribbon { Ribbon, RibbonKey }

pub view PlanPanel(plans: List<Plan>, pose_count: Int, edit length: Length) {
  <div class="card stack plan">
    <tabs.Tabs
      id="lengths"
      aria-label="Versions"
      items={Length.all}
      selected={@length}
      on.select={@length = value}
    >
      view label(tab) {
        "{tab.minutes} min"
        if plans.any(plan => plan.length == tab and plan.version is none) {
          <span class="misfit" role="img" aria-label="doesn't fit">
            <Icon name={icons.triangle_alert}/>
          </span>
        }
      }
    </tabs.Tabs>
    <tabs.Panel id="lengths">
      for plan in plans if plan.length == @length {
        <PlanDetail plan={plan} pose_count={pose_count}/>
      }
    </tabs.Panel>
  </div>
}

view PlanDetail(plan: Plan, pose_count: Int) {
  <div class="stack">
    if plan.version is some(version) {
      steps = timeline.steps(version)
      <dl class="figures">
        <div><dt>"Total"</dt><dd>{clock(steps.sum(step => step.seconds))}</dd></div>
        <div><dt>"Poses"</dt><dd>"{version.poses.size} of {pose_count}"</dd></div>
        <div><dt>"Final rest"</dt><dd>{clock(version.rest_seconds)}</dd></div>
      </dl>
      <Ribbon steps={steps}/>
      <RibbonKey/>
      if plan.notes.is_empty() { <p class="muted">"Nothing had to be cut."</p> }
    } else {
      <h3>"It doesn't fit {plan.length.minutes} minutes yet"</h3>
      <p class="problem">{plan.problem}</p>
    }
    for change in PlanChange.all key change {
      <NoteList change={change} notes={plan.notes.filter(note => note.change == change)}/>
    }
  </div>
}

table heading(change: PlanChange) -> Str {
  :left_out     => "Left out"
  :round_cut    => "Rounds cut"
  :round_spared => "Rounds spared"
  :dropped      => "Dropped"
  :spared       => "Kept all the same"
  :shortened    => "Shortened"
}

table change_rule(change: PlanChange) -> Str {
  :left_out     => "A pose that's saved for a longer version goes before any cut, with all that need it."
  :round_cut    => "A round goes from the series with the most left, then where it saves most, then the later one."
  :round_spared => "A round stays if the class couldn't fill the time without it."
  :dropped      => "The lowest priority goes first, and among equals, the pose that saves most."
  :spared       => "These stay, though they matter no more than a pose that was dropped."
  :shortened    => "The lower a pose's priority, the more of its spare time it gives up."
}

view NoteList(change: PlanChange, notes: List<Note>) {
  if not notes.is_empty() {
    <details class="notes-{change.name}" open>
      <summary>"{heading(change)} ({notes.size})"</summary>
      <p class="rule">{change_rule(change)}</p>
      <ul>
        for at, note in notes key at { <li><b>{note.name}</b>" "<span>{note.reason}</span></li> }
      </ul>
    </details>
  }
}
