import ./rules/letters

// A tiny outline of the track that a word makes.
pub view WordShape(word: Str) {
  live levels = letters.levels_of(word)
  live points = List.filled_by(@levels.size, i => "{2 + i * 7},{27 - @levels[i]}").join(" ")

  <svg viewBox="0 0 84 29" style.width="4rem" style.height="1.4rem" aria-hidden="true">
    <polyline
      points={@points}
      fill="none"
      stroke="currentColor"
      stroke-width="2.5"
      stroke-linejoin="round"
      stroke-linecap="round"
    />
  </svg>
}
