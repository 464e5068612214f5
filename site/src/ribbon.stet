// A version at a glance: a bar with a piece for each step, as wide as the step is long.
import ../../share/hold { clock }
import ../../share/timeline { Step }

pub view Ribbon(steps: List<Step>) {
  <div class="ribbon" role="img" aria-label="The share of time that each step takes">
    for at, step in steps key at {
      <span
        class="part-{step.part.name}"
        style.flex-grow={step.seconds}
        title="{step.name}, {clock(step.seconds)}"
      ></span>
    }
  </div>
}

pub view RibbonKey() {
  <p class="ribbon-key" aria-hidden="true">
    <span><i class="part-whole"></i>"Pose"</span>
    <span><i class="part-right"></i>"Right and left"</span>
    <span><i class="part-rest"></i>"Final rest"</span>
  </p>
}
