// She draws the circles one after another, and starts each at a different angle.
pub view PencilCircle(order: Int, turn: Int, is_fresh: Bool) {
  <svg class="pencil" class.fresh={is_fresh} viewBox="-50 -50 100 100" aria-hidden="true">
    <path
      d="M-14 -42 C14 -52 45 -32 46 -2 C47 28 22 46 -4 45 C-32 44 -48 20 -45 -6 C-42 -32 -16 -48 20 -36"
      pathLength="1"
      transform="rotate({turn})"
      style.animation-delay="{450 + 200 * order}ms"
    />
  </svg>
}
