// A row of buttons, with one for each length on offer.
import ../../share/version { Length }

pub view LengthPicker(offered: List<Length>, edit length: Length) {
  <div class="segmented lengths" role="group" aria-label="Length">
    for choice in offered key choice {
      <button aria-pressed={choice == @length} on.click={@length = choice}>
        "{choice.minutes} min"
      </button>
    }
  </div>
}
