import ./feature { Feature }
import ./release { Release }
import ./section { Section }

// Every release of the manual at once. The sections are in reading order.
pub data Manual { sections: List<Section>, features: List<Feature> }
  where sections.all(section => sections.count(other => other.id == section.id) == 1)

pub proof fn ids_are_unique(manual: Manual) {
  claim every id: Text { manual.sections.count(section => section.id == id) <= 1 }
}

pub proof fn id_has_one_section(manual: Manual, one: Section, other: Section) {
  require manual.sections.has(one) and manual.sections.has(other) and one.id == other.id
  claim one == other
}

pub fn Manual.find_section(self, id: Str) -> Section? {
  @sections.first_where(section => section.id == id)
}

// Says what a feature is for, by the heading of the section that explains it.
pub fn Manual.topic_of(self, feature: Feature, release: Release) -> Text {
  home = @find_section(feature.home) else panic("No section explains {feature.id}.")
  home.edition_nearest(release).wording.heading.text
}
