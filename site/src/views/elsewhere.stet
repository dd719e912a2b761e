// Matches in other releases, kept apart so that nobody takes one for something that they have.
import ../manual/release { Release }
import ../search/reach { Miss }
import ./section_link { SectionLink }

pub view ElsewhereList(misses: [Miss], release: Release) {
  <aside id="elsewhere" aria-label="Only in other releases">
    <h2 class="eyebrow">"Only in other releases"</h2>
    if misses.is_empty() {
      <p>"No other release has a matching section that you’re missing in {release.number}."</p>
    } else {
      <ul>
        for miss in misses key miss.section.id {
          <li>
            <SectionLink id={miss.section.id} as_of={miss.nearest}>
              {miss.section.heading_in(miss.nearest)}
            </SectionLink>
            <small>{explanation(miss)}</small>
          </li>
        }
      </ul>
    }
  </aside>
}

fn explanation(miss: Miss) -> Text {
  match miss.reason {
    :absent(:not_yet(arrives)) => "Arrives in {arrives.number}"
    :absent(:removed(last)) => "Removed after {last.number}"
    :absent(:comes_back(last, back)) => "Removed after {last.number}, and back in {back.number}"
    :worded_differently =>
      "You have this section, but it’s the {miss.nearest.number} wording that matches"
    :worded_alike => "You have this section too, in the same words as {miss.nearest.number}"
  }
}
