// A shirt, in the color of the nearest `shirt-…` class around it, with a letter or two on its
// chest.
pub view Jersey(mark: Str = "") {
  <svg class="jersey" viewBox="0 0 48 44" aria-hidden="true">
    <path d="M16 2 3 9l4 11 5-2v24h24V18l5 2 4-11L32 2c-1 4-4 6-8 6s-7-2-8-6Z"/>
    if not mark.is_empty() { <text x="24" y="29">{mark}</text> }
  </svg>
}
