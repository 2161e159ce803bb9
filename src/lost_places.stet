// Guesses whether a dangling link was a building, a floor or a unit, and not just a certificate.
import ./calendar
import ./names { Conventions }
import ./places { Layout, Place }
import ./tree { Entry, Tree }

// A link can only have been a place if it's above the depth of the units.
pub fn are_possible(
  found: Tree,
  places: [Place],
  layout: Layout,
  conventions: Conventions,
) -> Bool {
  places.any(place => {
    place.above.size < layout.unit_depth
      and found.folders[place.folder].entries.any(entry => may_be_lost_place(entry, conventions))
  })
}

// A dangling link that isn't named like a certificate may be to a building on an unmounted disk.
// A kind alone isn't enough, since a building may be called "Gas Street".
fn may_be_lost_place(entry: Entry, conventions: Conventions) -> Bool {
  if entry.target is not :nothing { return false }
  cover = conventions.read(entry.name).covers.first() else return true
  has_year = cover.validity.possible != calendar.all_time or conventions.mentions_year(entry.name)
  has_extension = entry.name.cut_last('.').1 is some(ending) and not ending.has(' ')
  not has_year and not has_extension
}
