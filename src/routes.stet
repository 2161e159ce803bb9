// Says which folders are units, and whose documents apply to each. It's only for claims, and is
// written from README.md. A route is the entries that lead from the surveyed folder to another.
import ./places { Layout }
import ./tree { Entry, Tree }

// Returns the position of the folder that a route's first `steps` entries lead to.
pub spec fn folder_after(route: [Entry], steps: Int) -> Int {
  if route.get(steps - 1) is some(entry) and entry.target is :folder(id) { Int(id) } else { 0 }
}

pub spec fn end_of(route: [Entry]) -> Int { folder_after(route, route.size) }

pub spec fn entries_in(found: Tree, folder: Int) -> [Entry] {
  if found.folders.get(folder) is some(listed) { listed.entries } else { [] }
}

// Each entry is in the folder before it, and is a folder or a link that resolves to one.
pub spec fn is_route(found: Tree, route: [Entry]) -> Bool {
  every at, entry in route {
    entry.target is :folder(_) and entries_in(found, folder_after(route, at)).has(entry)
  }
}

// Whether an entry, after a route's first `steps`, is a building, a floor or a unit unless it's
// discounted.
pub spec fn would_be_place(layout: Layout, route: [Entry], steps: Int, entry: Entry) -> Bool {
  steps < layout.unit_depth
    and not layout.is_filing(entry.name)
    and entry.target is :folder(id)
    and every earlier in 0..=steps { folder_after(route, earlier) != Int(id) }
}

// The folder is one of the estate's own buildings, floors or units, `level` folders below the top.
pub spec fn is_own_place(found: Tree, layout: Layout, folder: Int, level: Int) -> Bool {
  decreases level

  if level <= 0 { return level == 0 and folder == 0 }
  level <= layout.unit_depth and any outer in 0..found.folders.size {
    is_own_place(found, layout, outer, level - 1) and has_own_place(found, layout, outer, folder)
  }
}

pub spec fn has_own_place(found: Tree, layout: Layout, outer: Int, folder: Int) -> Bool {
  any entry in entries_in(found, outer) {
    not entry.is_link
      and not layout.is_filing(entry.name)
      and entry.target is :folder(id)
      and Int(id) == folder
  }
}

// The entry is a link that would be a place, but leads to one that's really at another level.
pub spec fn is_discounted(
  found: Tree,
  layout: Layout,
  route: [Entry],
  steps: Int,
  entry: Entry,
) -> Bool {
  would_be_place(layout, route, steps, entry)
    and entry.is_link
    and entry.target is :folder(id)
    and is_at_other_level(found, layout, Int(id), steps + 1)
}

spec fn is_at_other_level(found: Tree, layout: Layout, folder: Int, level: Int) -> Bool {
  opaque
  any other in 0..=layout.unit_depth {
    other != level and is_own_place(found, layout, folder, other)
  }
}

pub spec fn is_subdivision(
  found: Tree,
  layout: Layout,
  route: [Entry],
  steps: Int,
  entry: Entry,
) -> Bool {
  would_be_place(layout, route, steps, entry)
    and not is_discounted(found, layout, route, steps, entry)
}

pub spec fn is_place(found: Tree, layout: Layout, route: [Entry]) -> Bool {
  is_route(found, route)
    and every at, entry in route { is_subdivision(found, layout, route, at, entry) }
}

pub spec fn is_unit(found: Tree, layout: Layout, route: [Entry]) -> Bool {
  is_place(found, layout, route) and every entry in entries_in(found, end_of(route)) {
    not is_subdivision(found, layout, route, route.size, entry)
  }
}

// Something that may be a building, a floor or a unit in this place is out of reach.
pub spec fn may_hide_units(found: Tree, layout: Layout, route: [Entry]) -> Bool {
  route.size < layout.unit_depth
    and found.folders.get(end_of(route)) is some(folder)
    and (folder.failure is not none or any entry in folder.entries {
      entry.target is :unreadable(_) and not layout.is_filing(entry.name)
    })
}

// Whether the folder at the end of `route` may hold a place's documents. It has to be reached from
// the place's own folder. From a building or a floor, the way has to begin with a filing folder.
// It never begins with a link that's discounted.
pub spec fn is_source(found: Tree, layout: Layout, place: [Entry], route: [Entry]) -> Bool {
  is_route(found, route)
    and place.is_prefix_of(route)
    and if route.get(place.size) is some(entry) {
      (is_unit(found, layout, place) or layout.is_filing(entry.name))
        and not is_discounted(found, layout, place, place.size, entry)
    }
}

pub spec fn has_link(route: [Entry]) -> Bool {
  any entry in route { entry.is_link }
}

// The folder is in the surveyed one itself, so no link is needed to reach it.
pub spec fn is_inside(found: Tree, folder: Int) -> Bool {
  any route: List<Entry> {
    is_route(found, route) and not has_link(route) and end_of(route) == folder
  }
}

// Links aside, a folder is in just one other, whose path is shorter. File systems are like that.
pub spec fn is_well_nested(found: Tree) -> Bool {
  every position, folder in found.folders {
    every entry in folder.entries {
      if not entry.is_link and entry.target is :folder(id) {
        path_size(found, Int(id)) > folder.path.size and is_only_entry(found, position, entry)
      }
    }
  }
}

spec fn path_size(found: Tree, folder: Int) -> Int { found.folders.get(folder)?.path.size else 0 }

spec fn is_only_entry(found: Tree, folder: Int, entry: Entry) -> Bool {
  every position, listed in found.folders {
    every other in listed.entries {
      if not other.is_link and other.target == entry.target {
        position == folder and other == entry
      }
    }
  }
}

// A place that's reached without a link is one of the estate's own, as are those on the way to it.
pub proof fn stays_among_own_places(found: Tree, layout: Layout, route: [Entry], steps: Size) {
  require is_place(found, layout, route), not has_link(route), steps <= route.size
  claim is_own_place(found, layout, folder_after(route, steps), steps)
  decreases steps

  if steps > 0 { stays_among_own_places(found, layout, route, steps - 1) }
}

// A document filed under one unit covers another only through a link that resolves. `filed` leads
// through the unit `owner` to a folder, which `route` makes count for another unit, or for a
// `place` above that. Then there's a link on one of them, beyond any first steps that they share.
pub proof fn only_a_link_shares_a_folder(
  found: Tree,
  layout: Layout,
  owner: [Entry],
  filed: [Entry],
  unit: [Entry],
  place: [Entry],
  route: [Entry],
  common: Size,
) {
  require is_well_nested(found)
  require is_unit(found, layout, owner), is_route(found, filed), owner.is_prefix_of(filed)
  require is_unit(found, layout, unit), unit != owner, place.is_prefix_of(unit)
  require is_source(found, layout, place, route), end_of(route) == end_of(filed)
  require common <= min(filed.size, route.size), filed[..common] == route[..common]
  claim has_link(filed[common..]) or has_link(route[common..])

  if not has_link(filed[common..]) and not has_link(route[common..]) {
    one_way_down(found, filed, route, common, filed.size, route.size)

    // So the route itself goes through the owner.
    prove filed == route
    no_source_crosses_a_unit(found, layout, owner, unit, place, route)
  }
}

proof fn no_source_crosses_a_unit(
  found: Tree,
  layout: Layout,
  owner: [Entry],
  unit: [Entry],
  place: [Entry],
  route: [Entry],
) {
  require is_unit(found, layout, owner), owner.is_prefix_of(route)
  require is_unit(found, layout, unit),
    place.is_prefix_of(unit),
    is_source(found, layout, place, route)
  claim unit == owner

  if owner.size <= place.size {
    // The owner is on the way to the unit.
    nothing_divides_a_unit(found, layout, owner, unit)
  } else {
    // The route leaves the place by a folder that isn't a filing one, as only a unit's may.
    prove is_unit(found, layout, place)
    nothing_divides_a_unit(found, layout, place, owner)
  }
}

pub proof fn nothing_divides_a_unit(found: Tree, layout: Layout, unit: [Entry], place: [Entry]) {
  require is_unit(found, layout, unit), is_place(found, layout, place), unit.is_prefix_of(place)
  claim unit == place
}

// With no links, there's only one way from a folder to one that's below it.
proof fn one_way_down(
  found: Tree,
  one: [Entry],
  other: [Entry],
  common: Int,
  steps: Int,
  other_steps: Int,
) {
  require is_well_nested(found), is_route(found, one), is_route(found, other)
  require 0 <= common <= steps <= one.size, common <= other_steps <= other.size
  require one[..common] == other[..common]
  require every at in common..one.size { not one[at].is_link }
  require every at in common..other.size { not other[at].is_link }
  require folder_after(one, steps) == folder_after(other, other_steps)
  claim one[..steps] == other[..other_steps]
  decreases steps

  paths_grow(found, one, common, steps)
  paths_grow(found, other, common, other_steps)
  if steps > common and other_steps > common {
    prove is_only_entry(found, folder_after(one, steps - 1), one[steps - 1])
    one_way_down(found, one, other, common, steps - 1, other_steps - 1)
  }
}

proof fn paths_grow(found: Tree, route: [Entry], start: Int, steps: Int) {
  require is_well_nested(found), is_route(found, route), 0 <= start <= steps <= route.size
  require every at in start..route.size { not route[at].is_link }
  claim steps == start
    or path_size(found, folder_after(route, steps)) > path_size(found, folder_after(route, start))
  decreases steps

  if steps > start { paths_grow(found, route, start, steps - 1) }
}
