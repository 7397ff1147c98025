// What a garage's history is worked out from.
import ./drift { Reading, Sighting }
import ./layout { Layout }

// All that was reported for a garage, apart from withdrawn counts. Both lists are in time order.
pub data Records { layout: Layout, readings: List<Reading>, sightings: List<Sighting> }
