// An invisible button that lies over a part of the map.

pub view Target(label: Str, on.activate, ...rect) {
  <rect
    class="target"
    role="button"
    aria-label={label}
    on.click={on.activate()}
    on.keydown.enter={on.activate()}
    on.keydown.space.prevent={on.activate()}
    ...
  />
}
