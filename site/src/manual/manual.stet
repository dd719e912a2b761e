import ./feature { Feature }
import ./section { Section }

// Every release of the manual at once. The sections are in reading order.
pub data Manual { sections: List<Section>, features: List<Feature> }
