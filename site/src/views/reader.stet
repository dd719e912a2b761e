// A whole section, in a drawer over the page, with a tab for each wording that it has had.
import icons { Icon }
import widgets/dialog
import widgets/tabs
import ../manual/release { Release }
import ../manual/section { Section }
import ../search/query { Query }
import ./section_changes { SectionChanges }
import ./section_text { SectionText }

// `release` is the one that the reader runs, and `as_of` is the one whose wording is shown first.
pub view Reader(section: Section, asked: Query, release: Release, as_of: Release, on.close) {
  var wanted = as_of
  live edition = section.edition_nearest(@wanted)
  live shown = @edition.run.nearest_to(@wanted)

  <dialog.Sheet
    side={:right}
    class="reader"
    aria-label={@edition.wording.heading.text}
    on.close={on.close()}
  >
    <div class="top">
      <p class="eyebrow">{section.chapter}</p>
      <button class="ghost icon" aria-label="Close" on.click={on.close()}>
        <Icon name={icons.x}/>
      </button>
    </div>
    <tabs.Tabs
      id="editions"
      aria-label="Wordings"
      items={section.editions.map(other => other.run)}
      selected={@edition.run}
      on.select={@wanted = value.nearest_to(release)}
    >
      view label(run) {
        {run.label()}
        if run.has(release) { " " <span class="badge success">"yours"</span> }
      }
    </tabs.Tabs>
    <tabs.Panel id="editions">
      if section.wording_in(release) != @edition.wording {
        <p class="alert warning">
          "This is the manual for {@edition.run.label()}. "
          if section.exists_in(release) {
            "Yours, {release.number}, says something different."
          } else {
            "Yours, {release.number}, doesn’t have this section."
          }
        </p>
      }
      <SectionText wording={@edition.wording} highlights={asked.highlights(section, @shown)}/>
      <SectionChanges section={section} edition={@edition}/>
    </tabs.Panel>
  </dialog.Sheet>
}
