// The six releases, drawn as one plant growing up.
import ../manual/release { Release }

// During a search, `found` has the number of results in each release. Otherwise it's empty.
pub view ReleasePicker(chosen: Release, found: [Int], on.pick: Release) {
  <fieldset>
    <legend>"Which release do you run?"</legend>
    for release in Release.all {
      <label class.bare={found.get(Int(release)) == 0}>
        <input
          class="sr-only"
          type="radio"
          name="release"
          aria-label="{release.number} {release.nickname}"
          checked={release == chosen}
          on.click={on.pick(release)}
        />
        <Plant leaves={Int(release) + 2} is_in_flower={release == Release.all.last()}/>
        <strong>{release.number}</strong>
        <span class="caption">
          if found.get(Int(release)) is some(count) { "{count} found" } else { {release.nickname} }
        </span>
      </label>
    }
  </fieldset>
}

const leaf_gap = 7

// The ground is at y = 0, and the plant grows toward negative y.
view Plant(leaves: Int, is_in_flower: Bool) {
  top = -leaf_gap * leaves

  <svg viewBox="-24 -76 48 78" aria-hidden="true">
    <g class="growth">
      <line y2={if is_in_flower { top - 10 } else { top }}/>
      for leaf in 1..=leaves {
        side = if leaf % 2 == 0 { 1.0 } else { -1.0 }
        size = 0.7 + 0.08 * F64(leaves - leaf)
        <path
          d="M0 0C1-9 9-13 18-12C17-3 9 2 0 0Z"
          transform="translate(0 {-leaf_gap * leaf}) scale({side * size} {size})"
        />
      }
      if is_in_flower {
        for petal in 0..5 {
          <circle cy="-4.5" r="3" transform="translate(0 {top - 16}) rotate({petal * 72})"/>
        }
      }
    </g>
    <line x1="-9" x2="9"/>
  </svg>
}
