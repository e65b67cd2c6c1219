// An invisible button that lies over a part of the map. Its `rx` has to be under half its height,
// or Chromium lets a click through along the line where the corners meet.

pub view Target(label: Str, is_tab_stop: Bool, on.activate, ...rect) {
  <rect
    class="target"
    role="button"
    tabindex={if is_tab_stop { 0 } else { -1 }}
    aria-label={label}
    on.click={on.activate()}
    on.keydown.enter={on.activate()}
    on.keydown.space.prevent={on.activate()}
    ...
  />
}
