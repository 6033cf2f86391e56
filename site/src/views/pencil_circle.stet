// Every circle is the same stroke, turned this many degrees further for each place. It shares no
// factor with 360, so no two on a sheet start at the same angle, and they look drawn by hand.
const turn_per_place = 67

// `place` is where the face is on its sheet or strip. She draws fresh circles one after another,
// and `order` is how many come before this one.
pub view PencilCircle(place: Int, order: Int, is_fresh: Bool) {
  <svg class="pencil" class.fresh={is_fresh} viewBox="-50 -50 100 100" aria-hidden="true">
    <path
      d="M-14 -42 C14 -52 45 -32 46 -2 C47 28 22 46 -4 45 C-32 44 -48 20 -45 -6 C-42 -32 -16 -48 20 -36"
      pathLength="1"
      transform="rotate({place * turn_per_place % 360})"
      style.animation-delay="{450 + 200 * order}ms"
    />
  </svg>
}
