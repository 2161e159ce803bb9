// Says which folders are units, and whose documents apply to each. It's only for claims, and is
// written from README.md. A route is the entries that lead from the surveyed folder to another.
import ./places { Layout }
import ./tree { Entry, Tree }

// Returns the position of the folder that a route's first `steps` entries lead to.
pub spec fn folder_after(route: [Entry], steps: Int) -> Int {
  if route.get(steps - 1) is some(entry) and entry.target is :folder(id) { Int(id) } else { 0 }
}

pub spec fn end_of(route: [Entry]) -> Int { folder_after(route, route.size) }

pub spec fn entries_in(found: Tree, folder: Int) -> [Entry] {
  if found.folders.get(folder) is some(listed) { listed.entries } else { [] }
}

// Each entry is in the folder before it, and is a folder or a link that resolves to one.
pub spec fn is_route(found: Tree, route: [Entry]) -> Bool {
  every at, entry in route {
    entry.target is :folder(_) and entries_in(found, folder_after(route, at)).has(entry)
  }
}

// Whether an entry, after a route's first `steps`, is a building, a floor or a unit.
pub spec fn is_subdivision(layout: Layout, route: [Entry], steps: Int, entry: Entry) -> Bool {
  steps < layout.unit_depth
    and not layout.is_filing(entry.name)
    and entry.target is :folder(id)
    and every earlier in 0..=steps { folder_after(route, earlier) != Int(id) }
}

pub spec fn is_place(found: Tree, layout: Layout, route: [Entry]) -> Bool {
  is_route(found, route) and every at, entry in route { is_subdivision(layout, route, at, entry) }
}

pub spec fn is_unit(found: Tree, layout: Layout, route: [Entry]) -> Bool {
  is_place(found, layout, route) and every entry in entries_in(found, end_of(route)) {
    not is_subdivision(layout, route, route.size, entry)
  }
}

// Whether the folder at the end of `route` may hold a place's documents. It has to be reached from
// the place's own folder. From a building or a floor, the way has to begin with a filing folder.
pub spec fn is_source(found: Tree, layout: Layout, place: [Entry], route: [Entry]) -> Bool {
  is_route(found, route)
    and place.is_prefix_of(route)
    and if route.get(place.size) is some(entry) {
      is_unit(found, layout, place) or layout.is_filing(entry.name)
    }
}
