// Works out which folders are buildings, floors and units, and which folders hold their documents.
part sources

import unicode
import ./routes
import ./tree { Entry, Folder, FolderId, Tree }

// Units are `unit_depth` levels below the top. A folder with one of the `filing_names` isn't a
// building, a floor or a unit, but holds documents of the place that it's in.
pub data Layout { unit_depth: Size, filing_names: List<Text> }

// The whole estate, a building, a floor or a unit. `above` has the positions of the places that
// it's in, from the top down. `link` is set if the place's own folder is a link. `route` has the
// entries that lead to it, and `is_linked` says whether any of them is a link. If it
// `may_hide_units`, what it's divided into is out of reach, in whole or in part.
pub data Place {
  name: Text,
  folder: FolderId,
  link: Text?,
  above: List<Size>,
  is_unit: Bool = true,
  is_linked: Bool = false,
  may_hide_units: Bool = false,
  route: ProofOnly<List<Entry>>,
}

// `levels` has the folders that are places without any link, from the top down. `divided` has the
// folders that a link shares as buildings or floors, without their units or discounted links.
pub type Plan {
  pub readonly places: List<Place>,
  layout: Layout,
  levels: List<Set<FolderId>>,
  divided: Set<FolderId>,
}

pub fn Layout.is_filing(self, name: Str) -> Bool {
  @filing_names.any(filing => unicode.name_key(filing) == unicode.name_key(name))
}

// Whatever can't be examined above the units may be a building, a floor or a unit.
pub fn Layout.may_hide_units(self, folder: Folder, level: Size) -> Bool {
  level < @unit_depth
    and (folder.failure is not none
      or folder.entries.any(entry => entry.target is :unreadable(_) and not @is_filing(entry.name)))
}

// A building or a floor that can't be listed is surveyed as one unit, but may be several.
pub fn Place.is_known_unit(self) -> Bool { @is_unit and not @may_hide_units }

// The name that an entry in the place's own folder has, as a place.
pub fn Place.name_of(self, entry: Entry) -> Text {
  if @above.is_empty() { entry.name } else { "{@name}/{entry.name}" }
}

// The place is where its route leads, and `above` has the places on the way.
pub spec fn Place.is_on_route(self, found: Tree, layout: Layout, places: [Place]) -> Bool {
  routes.is_place(found, layout, @route)
    and Int(@folder) == routes.end_of(@route)
    and @is_linked == routes.has_link(@route)
    and @above.size == @route.size
    and every level, outer in @above {
      outer < places.size and places[outer].route == @route[..level]
    }
    and every level, outer in @above {
      Int(places[outer].folder) == routes.folder_after(@route, level)
    }
}

// The place is a unit just if nothing divides it, and all that does is in the plan.
pub spec fn Plan.has_divided(self, found: Tree, place: Place) -> Bool {
  place.is_unit == routes.is_unit(found, @layout, place.route)
    and place.may_hide_units == routes.may_hide_units(found, @layout, place.route)
    and every entry in routes.entries_in(found, Int(place.folder)) {
      if routes.is_subdivision(found, @layout, place.route, place.route.size, entry) {
        any inner in @places { inner.route == place.route + [entry] }
      }
    }
}

pub spec fn Plan.is_plan_of(self, found: Tree, layout: Layout) -> Bool {
  @layout == layout
    and are_levels(@levels, found, layout)
    and @places.first() is some(top)
    and top.route.is_empty()
    and (every folder in @divided {
      any place in @places {
        place.folder == folder
          and (any entry in routes.entries_in(found, Int(folder)) {
            routes.would_be_place(layout, place.route, place.route.size, entry)
          })
          and not (routes.has_link(place.route) and routes.is_inside(found, Int(folder)))
      }
    })
    and every place in @places {
      place.is_on_route(found, layout, @places) and @has_divided(found, place)
    }
}

pub fn Plan.new(found: Tree, layout: Layout) -> Plan {
  claim result.is_plan_of(found, layout)

  // A link to a place at another level never adds a place, and so never a unit.
  claim every place in result.places {
    every own in result.places {
      if place.route.last() is some(entry) and entry.is_link and not routes.has_link(own.route) {
        own.folder != place.folder or own.route.size == place.route.size
      }
    }
  }

  var plan = Plan { places: [], layout, levels: own_levels(found, layout), divided: Set() }
  plan.add(found, Place {
    name: ".",
    folder: found.top(),
    link: none,
    above: [],
    route: proof_only([]),
  })

  prove every own in plan.places {
    if not routes.has_link(own.route) {
      routes.is_own_place(found, layout, Int(own.folder), own.route.size)
    }
  } by {
    routes.stays_among_own_places(found, layout, own.route, own.route.size)
  }

  // A folder in the estate is what it is there, even if a link also makes a place of it.
  inside = folders_inside(found)
  for place in plan.places {
    if place.is_linked and inside.has(place.folder) { continue }
    if found.folders[place.folder].entries.any(entry => plan.would_be_place(found, place, entry)) {
      plan.divided.add(place.folder)
    }
  }

  plan
}

spec fn are_levels(levels: [Set<FolderId>], found: Tree, layout: Layout) -> Bool {
  levels.size == layout.unit_depth + 1
    and every level, folders in levels { is_level(folders, found, layout, level) }
}

spec fn is_level(folders: Set<FolderId>, found: Tree, layout: Layout, level: Int) -> Bool {
  every folder: FolderId {
    folders.has(folder) == routes.is_own_place(found, layout, Int(folder), level)
  }
}

fn own_levels(found: Tree, layout: Layout) -> List<Set<FolderId>> {
  claim are_levels(result, found, layout)

  var levels: List<Set<FolderId>> = [Set.of([found.top()])]
  for level in 0..layout.unit_depth {
    invariant levels.size == level + 1
    invariant every at, folders in levels { is_level(folders, found, layout, at) }

    levels.push(own_places_in(found, layout, levels[level]))
  }

  levels
}

fn own_places_in(found: Tree, layout: Layout, outers: Set<FolderId>) -> Set<FolderId> {
  claim every folder: FolderId {
    result.has(folder)
      == any outer in outers { routes.has_own_place(found, layout, Int(outer), Int(folder)) }
  }

  var inner = Set<FolderId>()
  for outer in outers {
    inner.extend(found.folders[outer].entries.filter_map(entry => {
      :folder(folder) = entry.target else return none
      if entry.is_link or layout.is_filing(entry.name) { none } else { folder }
    }))
  }

  inner
}

// Returns the folders that can be reached from the top without a link.
fn folders_inside(found: Tree) -> Set<FolderId> {
  claim every folder: FolderId {
    if routes.is_inside(found, Int(folder)) { result.has(folder) }
  }

  var inside = Set.of([found.top()]), waiting: List<FolderId> = [found.top()]
  while waiting.pop() is some(outer) {
    invariant inside.has(found.top())
    invariant every folder in inside {
      waiting.has(folder) or has_subfolders(inside, found, folder)
    }

    for done, entry in found.folders[outer].entries {
      invariant inside.has(found.top())
      invariant every folder in inside {
        folder == outer or waiting.has(folder) or has_subfolders(inside, found, folder)
      }

      invariant every earlier in found.folders[outer].entries[..done] {
        if not earlier.is_link and earlier.target is :folder(id) { inside.has(id) }
      }

      if not entry.is_link and entry.target is :folder(inner) and inside.add(inner) {
        waiting.push(inner)
      }
    }
  }

  prove every route: List<Entry> {
    if routes.is_route(found, route) and not routes.has_link(route) {
      any folder in inside { Int(folder) == routes.end_of(route) }
    }
  } by {
    route_stays_in(inside, found, route, route.size)
  }

  inside
}

spec fn has_subfolders(folders: Set<FolderId>, found: Tree, outer: FolderId) -> Bool {
  every entry in routes.entries_in(found, Int(outer)) {
    if not entry.is_link and entry.target is :folder(inner) { folders.has(inner) }
  }
}

// Only a link can lead out of a set that has the top and each of its own folders' subfolders.
proof fn route_stays_in(folders: Set<FolderId>, found: Tree, route: [Entry], steps: Size) {
  require any top in folders { Int(top) == 0 }
  require every folder in folders { has_subfolders(folders, found, folder) }
  require routes.is_route(found, route), not routes.has_link(route), steps <= route.size
  claim any folder in folders { Int(folder) == routes.folder_after(route, steps) }
  decreases steps

  if steps > 0 { route_stays_in(folders, found, route, steps - 1) }
}

// No building, floor or unit is left out of a plan.
pub proof fn every_place_is_planned(plan: Plan, found: Tree, layout: Layout, route: [Entry]) {
  require plan.is_plan_of(found, layout), routes.is_place(found, layout, route)
  claim any place in plan.places { place.route == route }

  if route.last() is some(last) {
    outer = route[..route.size - 1]
    every_place_is_planned(plan, found, layout, outer)
    prove routes.is_subdivision(found, layout, outer, outer.size, last)
  }
}

// Adds a place and all that are in it. It's a unit if there are none.
fn Plan.add(edit self, found: Tree, place: Place) {
  proved require place.is_on_route(found, @layout, @places), are_levels(@levels, found, @layout)
  claim @layout == old @layout, identical(@levels, old @levels), @divided == old @divided
  claim (old @places).is_prefix_of(@places)
  claim @places.get((old @places).size) is some(added) and added.route == place.route
  claim every at in (old @places).size..@places.size {
    @places[at].is_on_route(found, @layout, @places) and @has_divided(found, @places[at])
  }

  inner = @subdivisions(found, place)
  position = @places.size
  may_hide_units = @layout.may_hide_units(found.folders[place.folder], place.above.size)
  @places.push(Place { ..place, is_unit: inner.is_empty(), may_hide_units })

  above = place.above + [position]
  for done, entry in inner {
    invariant every at in position + 1..@places.size {
      @places[at].is_on_route(found, @layout, @places) and @has_divided(found, @places[at])
    }

    invariant every added in inner[..done] {
      any each_place in @places { each_place.route == place.route + [added] }
    }

    :folder(folder) = entry.target else panic("a subdivision is a folder")
    @add(found, Place {
      name: place.name_of(entry),
      folder,
      link: found.folders[place.folder].link_path(entry),
      above: copy above,
      is_linked: place.is_linked or entry.is_link,
      route: proof_only(place.route + [entry]),
    })
  }
}

fn Plan.subdivisions(self, found: Tree, place: Place) -> List<Entry> {
  proved require place.is_on_route(found, @layout, @places), are_levels(@levels, found, @layout)
  spec entries = routes.entries_in(found, Int(place.folder))
  claim every entry in result {
    entries.has(entry)
      and routes.is_subdivision(found, @layout, place.route, place.route.size, entry)
  }

  claim every entry in entries {
    if routes.is_subdivision(found, @layout, place.route, place.route.size, entry) {
      result.has(entry)
    }
  }

  found.folders[place.folder].entries.filter(entry => {
    @would_be_place(found, place, entry) and not @discounts(found, place, entry)
  })
}

fn Plan.would_be_place(self, found: Tree, place: Place, entry: Entry) -> Bool {
  proved require place.is_on_route(found, @layout, @places)
  claim result == routes.would_be_place(@layout, place.route, place.route.size, entry)

  if place.above.size >= @layout.unit_depth { return false }
  :folder(folder) = entry.target else return false
  leads_back_up =
    folder == place.folder or place.above.any(outer => @places[outer].folder == folder)
  not leads_back_up and not @layout.is_filing(entry.name)
}

// Whether an entry in the place's own folder is a link to another level of the estate.
fn Plan.discounts(self, found: Tree, place: Place, entry: Entry) -> Bool {
  proved require place.is_on_route(found, @layout, @places), are_levels(@levels, found, @layout)
  claim result == routes.is_discounted(found, @layout, place.route, place.route.size, entry)

  :folder(folder) = entry.target else return false
  if not entry.is_link or not @would_be_place(found, place, entry) { return false }
  for level, folders in @levels {
    if level != place.above.size + 1 and folders.has(folder) { return true }
  }

  false
}

// Returns the paths of the links to other levels. Several places may have the same folder.
pub fn Plan.discounted_links(self, found: Tree) -> Set<Text> {
  proved require @is_plan_of(found, @layout)
  claim every place in @places { place.has_discounted_links_in(result, found, @layout) }

  var links = Set<Text>()
  for place in @places {
    folder = found.folders[place.folder]
    for entry in folder.entries {
      if @discounts(found, place, entry) { links.add(folder.path_of(entry.name)) }
    }
  }

  links
}

pub spec fn Place.has_discounted_links_in(
  self,
  paths: Set<Text>,
  found: Tree,
  layout: Layout,
) -> Bool {
  folder = found.folders.get(Int(@folder)) else return true
  every entry in folder.entries {
    if routes.is_discounted(found, layout, @route, @route.size, entry) {
      paths.has(folder.path_of(entry.name))
    }
  }
}
