import ./feature { Feature }
import ./release { Release }
import ./section { Section }

// Every release of the manual at once. The sections are in reading order.
pub data Manual { sections: List<Section>, features: List<Feature> }

pub fn Manual.find_section(self, id: Str) -> Section? {
  @sections.first_where(section => section.id == id)
}

// Says what a feature is for, by the heading of the section that explains it.
pub fn Manual.topic_of(self, feature: Feature, release: Release) -> Text {
  home = @find_section(feature.home) else panic("No section explains {feature.id}.")
  home.edition_nearest(release).wording.heading.text
}
