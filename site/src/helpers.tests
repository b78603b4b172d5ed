// What tests of several subjects share.
import ./props { Kind }
import ./venues { Venue }

// The props of a window that it's an accident to catch.
pub fn hazards(venue: Venue) -> List<Kind> {
  venue.open().props.map(prop => prop.kind).filter(kind => kind.is_accident())
}
