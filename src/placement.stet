// Decides where a file's label sends it.
import ./labels
import ./places { Place }
import ./tally { Tally }

// What becomes of a file that's filed at a place. What a place holds counts for all of its units.
pub type Placement =
  | held(Size)           // by the place at this position
  | held_in_doubt(Size)  // It may be for a unit that's out of reach, so it's sure of no day.
  | misfiled             // It's in one unit and names another, so it counts for neither.

pub fn Placement.holder(self) -> Size? {
  match self {
    :held(place) | :held_in_doubt(place) => place
    :misfiled => none
  }
}

fn of_unit(unit: Place) -> Text { labels.of_folder(unit.name.cut_last('/').1 else unit.name) }

pub spec fn has_label(places: [Place], outer: Size, label: Str, unit: Int) -> Bool {
  places.get(unit) is some(place)
    and place.is_known_unit()
    and place.above.has(outer)
    and of_unit(place) == label
}

// Of the units in the place `outer`, this one has the label and no other does.
pub spec fn names(places: [Place], outer: Size, label: Str, unit: Int) -> Bool {
  has_label(places, outer, label, unit) and every other in 0..places.size {
    if has_label(places, outer, label, other) { other == unit }
  }
}

// Whether `holder` holds a file with this label that's filed at `place`, and not shared by a link.
pub spec fn is_holder(
  places: [Place],
  unit_depth: Size,
  place: Size,
  label: Text?,
  holder: Size,
) -> Bool {
  opaque
  here = places.get(place) else return false
  wanted = label else return holder == place
  if not here.is_unit {
    return names(places, place, wanted, holder)
      or (holder == place and every unit: Size { not names(places, place, wanted, unit) })
  }

  holder == place
    and if here.above.size >= unit_depth and here.above.last() is some(floor) {
      every unit: Size {
        if names(places, floor, wanted, unit) { unit == place }
      }
    }
}

spec fn may_have_hidden_units(places: [Place], outer: Size) -> Bool {
  any at, place in places {
    place.may_hide_units and (at == outer or place.above.has(outer))
  }
}

spec fn may_name_hidden_unit(places: [Place], outer: Size, label: Text?) -> Bool {
  label is some(wanted)
    and may_have_hidden_units(places, outer)
    and every unit: Size { not has_label(places, outer, wanted, unit) }
}

// Whether a file with this label that's filed at `place` may be for a unit that's out of reach.
pub spec fn is_in_doubt(places: [Place], unit_depth: Size, place: Size, label: Text?) -> Bool {
  opaque
  here = places.get(place) else return false
  if here.above.size >= unit_depth and here.above.last() is some(floor) {
    may_name_hidden_unit(places, floor, label)
  } else {
    may_name_hidden_unit(places, place, label)
  }
}

// The units that have each label in a building, a floor or the top folder, by that place's
// position. `hiding` has the places that may have units out of reach.
pub type Index { units: Map<(Size, Text), Tally<Size>> = Map(), hiding: Set<Size> }

pub spec fn Index.is_index_of(self, places: [Place]) -> Bool {
  opaque
  @is_right(places)
    and (every outer: Size { @hiding.has(outer) == may_have_hidden_units(places, outer) })
    and every unit in 0..places.size { @has_seen(places, unit, places[unit].above) }
}

spec fn Index.is_right(self, places: [Place]) -> Bool {
  every (outer, label), only in @units {
    match only {
      :one(unit) => has_label(places, outer, label, unit)
      :several => (every unit: Size { not names(places, outer, label, unit) })
        and any unit: Size { has_label(places, outer, label, unit) }
    }
  }
}

spec fn Index.has_seen(self, places: [Place], unit: Int, outers: [Size]) -> Bool {
  if places.get(unit) is some(place) and place.is_known_unit() {
    every outer in outers {
      @units.get((outer, of_unit(place))) is some(only) and if only is :one(kept) { kept == unit }
    }
  }
}

pub fn Index.new(places: [Place]) -> Index {
  claim result.is_index_of(places)

  var index = Index { hiding: hiding_places(places) }
  for unit, place in places {
    invariant index.is_right(places)
    invariant every earlier in 0..unit { index.has_seen(places, earlier, places[earlier].above) }

    if not place.is_known_unit() { continue }
    label = of_unit(place)
    for done, outer in place.above {
      invariant index.is_right(places), index.has_seen(places, unit, place.above[..done])
      invariant every earlier in 0..unit { index.has_seen(places, earlier, places[earlier].above) }

      tally.add(edit index.units, (outer, label), unit)
    }
  }

  index
}

fn hiding_places(places: [Place]) -> Set<Size> {
  claim every outer: Size { result.has(outer) == may_have_hidden_units(places, outer) }

  var hiding = Set<Size>()
  for at, place in places {
    if place.may_hide_units { hiding.extend(place.above + [at]) }
  }

  hiding
}

// Decides what becomes of a file with this label that's filed at `place`.
pub fn Index.place_file(
  self,
  places: [Place],
  unit_depth: Size,
  place: Size,
  label: Text?,
) -> Placement {
  proved require @is_index_of(places), place < places.size
  proved require places[place].is_unit or places[place].above.size < unit_depth
  claim every holder: Size {
    (result.holder() == holder) == is_holder(places, unit_depth, place, label, holder)
  }

  claim (result is :held_in_doubt(_)) == is_in_doubt(places, unit_depth, place, label)

  wanted = label else return :held(place)
  here = places[place]

  // For a file in a unit, the label is looked for on that unit's floor. A building or a floor is
  // itself the nearest place that holds its files, even if it isn't divided.
  floor = if here.above.size >= unit_depth { here.above.last() } else { none }
  nearest = floor else place
  match @units.get((nearest, wanted)) {
    some(:one(named)) if not here.is_unit => :held(named)
    // Only a link shares a document between units.
    some(:one(named)) if floor is not none and named != place => :misfiled
    none if @hiding.has(nearest) => :held_in_doubt(place)
    else => :held(place)
  }
}
