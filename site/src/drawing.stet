// A pose's picture. Its name is always beside it, so screen readers skip this.
import ../../share/figure { Figure }

pub view Drawing(figure: Figure, is_mirrored: Bool = false) {
  <svg class="drawing" class.mirrored={is_mirrored} viewBox="0 0 48 48" aria-hidden="true">
    <circle cx={figure.head_x} cy={figure.head_y} r="3.6" fill="currentColor"/>
    <path
      d={figure.body}
      fill="none"
      stroke="currentColor"
      stroke-width="2.6"
      stroke-linecap="round"
      stroke-linejoin="round"
    />
  </svg>
}
