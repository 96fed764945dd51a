// A slice of kiwifruit.
pub view Logo() {
  <svg class="logo" viewBox="-16 -16 32 32" aria-hidden="true">
    <circle r="15" fill="#8bbd3a" stroke="#7a5a34" stroke-width="2"/>
    <circle r="9.5" fill="#b5d866"/>
    <circle r="4.5" fill="#f7f5d7"/>
    for seed in 0..12 {
      <ellipse cy="7.6" rx="0.7" ry="1.4" fill="#2b2416" transform="rotate({seed * 30})"/>
    }
  </svg>
}
