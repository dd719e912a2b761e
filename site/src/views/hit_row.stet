// One result. A section that never changed can be collapsed to its heading.
import icons { Icon }
import ../manual/release { Release }
import ../search/excerpt { Excerpt }
import ../search/search { Hit }
import ./marked { Marked }
import ./section_link { SectionLink }

pub view HitRow(hit: Hit, release: Release, starts_open: Bool) {
  var choice: Bool? = none
  live is_open = not hit.section.never_changed() or (@choice else starts_open)

  <article class="hit" class.collapsed={not @is_open}>
    <div class="top">
      <h3>
        <SectionLink id={hit.section.id} as_of={release}>
          <Marked pieces={hit.heading}/>
        </SectionLink>
      </h3>
      if hit.section.never_changed() {
        <button
          class="ghost small tag"
          aria-label="Never changed: {hit.section.heading_in(release)}"
          aria-expanded={@is_open}
          on.click={@choice = not @is_open}
        >
          "Never changed"
          <Icon name={if @is_open { icons.chevron_up } else { icons.chevron_down }}/>
        </button>
      } else if hit.section.edition_in(release) is some(edition) {
        <span class="tag">"Wording of {edition.run.label()}"</span>
      }
    </div>
    if @is_open and hit.excerpt is some(quoted) { <Quotation excerpt={quoted}/> }
  </article>
}

// The style sheet draws the ellipses, so that what's copied from here is the manual's text alone.
view Quotation(excerpt: Excerpt) {
  <p
    class="excerpt"
    class.example={excerpt.is_example}
    class.cut-before={excerpt.is_cut_before}
    class.cut-after={excerpt.is_cut_after}
  >
    <Marked pieces={excerpt.pieces}/>
  </p>
}
