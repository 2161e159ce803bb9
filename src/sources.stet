// Finds the folders that hold a place's documents.
part of places

// A folder that holds a place's documents. `link` is the first link on the way there, if any. The
// folder `is_shared` if the place is a unit and any link of its own leads there. So one of a unit's
// own folders can be shared, though the way to it needs no link.
pub data Source {
  folder: FolderId,
  link: Text?,
  is_shared: Bool = false,
  route: ProofOnly<List<Entry>>,
}

// Returns a place's own folder and those that it leads to, but none that belongs to a place below
// it. Likewise a link to a building shares the building's documents, and not those of its units.
pub fn Plan.sources(self, found: Tree, place: Place) -> List<Source> {
  proved require place.is_on_route(found, @layout, @places), @has_divided(found, place)
  proved require are_levels(@levels, found, @layout)
  claim every source in result { source.is_on_route(found, @layout, place) }
  claim @leaves_out_no_folder(found, place, result)
  claim every source in result { source.is_shared_rightly(place) }

  own = @own_folders(found, place)
  linked = @linked_from(found, place, own)

  // A folder of the place's own keeps its own route, even if a link leads there too.
  var sources = own.sources + linked.sources.filter(source => not own.seen.has(source.folder))
  prove every source in linked.sources {
    any other in sources { other.folder == source.folder }
  }

  prove every source in sources { source.is_on_route(found, @layout, place) }
  prove every source in sources { @has_entered(found, place, source, sources, :both) }
  prove not place.is_unit or has_own_subfolders(found, sources)
  for edit source in sources {
    source.is_shared =
      place.is_known_unit() and (place.link is not none or linked.seen.has(source.folder))
  }

  sources
}

// Walks the folders that need no link beyond the place's own folder.
fn Plan.own_folders(self, found: Tree, place: Place) -> Walk {
  proved require place.is_on_route(found, @layout, @places), @has_divided(found, place)
  proved require are_levels(@levels, found, @layout)
  claim result.sources.first()?.folder == place.folder
  claim every source in result.sources { source.link == place.link }
  claim @has_walked(found, place, result.sources, :subfolders)

  var own = Walk {}
  own.add(Source { folder: place.folder, link: place.link, route: place.route })
  @spread(found, place, :subfolders, edit own)
  own
}

// Walks all that the links in a place's own folders lead to, which may include some of those.
fn Plan.linked_from(self, found: Tree, place: Place, own: Walk) -> Walk {
  proved require place.is_on_route(found, @layout, @places), @has_divided(found, place)
  proved require are_levels(@levels, found, @layout)
  proved require every source in own.sources { source.is_on_route(found, @layout, place) }
  claim every source in own.sources { @has_entered(found, place, source, result.sources, :links) }
  claim every source in result.sources { source.link is not none }
  claim @has_walked(found, place, result.sources, :both)

  var linked = Walk {}
  for source in own.sources { @enter(found, place, source, :links, edit linked) }

  @spread(found, place, :both, edit linked)
  linked
}

pub spec fn Source.is_on_route(self, found: Tree, layout: Layout, place: Place) -> Bool {
  Int(@folder) == routes.end_of(@route) and routes.is_source(found, layout, place.route, @route)
}

// All that a unit reaches by a link is shared, and nothing of a building's or a floor's is.
pub spec fn Source.is_shared_rightly(self, place: Place) -> Bool {
  if place.is_known_unit() { @is_shared or @link is none } else { not @is_shared }
}

// The sources have the place's own folder and all that they share, and a unit's own subfolders
// aren't taken for shared ones.
pub spec fn Plan.leaves_out_no_folder(self, found: Tree, place: Place, sources: [Source]) -> Bool {
  opaque
  sources.first() is some(own)
    and own.folder == place.folder
    and own.link == place.link
    and (not place.is_unit or has_own_subfolders(found, sources))
    and every source in sources { @has_entered(found, place, source, sources, :both) }
}

// Each source is the place's, and such steps lead to no folder that isn't among them.
spec fn Plan.has_walked(self, found: Tree, place: Place, sources: [Source], steps: Steps) -> Bool {
  every source in sources {
    source.is_on_route(found, @layout, place) and @has_entered(found, place, source, sources, steps)
  }
}

// The folders that this source shares by such steps are among `sources`. It doesn't ask
// `Steps.allow`, so that it doesn't share a slip with the walk.
spec fn Plan.has_entered(
  self,
  found: Tree,
  place: Place,
  source: Source,
  sources: [Source],
  steps: Steps,
) -> Bool {
  every entry in routes.entries_in(found, Int(source.folder)) {
    if entry.target is :folder(inner)
        and steps != if entry.is_link { :subfolders } else { :links }
        and @shares(found, place, source, entry) {
      any other in sources { other.folder == inner }
    }
  }
}

spec fn Plan.shares(self, found: Tree, place: Place, source: Source, entry: Entry) -> Bool {
  if source.folder == place.folder
      and routes.is_discounted(found, @layout, place.route, place.route.size, entry) {
    return false
  }

  (place.is_unit and source.link is none)
    or (not @divided.has(source.folder) and (place.is_unit or source.folder != place.folder))
    or @layout.is_filing(entry.name)
}

spec fn has_own_subfolders(found: Tree, sources: [Source]) -> Bool {
  every source in sources {
    every entry in routes.entries_in(found, Int(source.folder)) {
      if source.link is none and not entry.is_link and entry.target is :folder(inner) {
        any other in sources { other.folder == inner and other.link is none }
      }
    }
  }
}

// Which of a folder's entries a walk follows.
type Steps = subfolders | links | both

fn Steps.allow(self, entry: Entry) -> Bool {
  match self {
    :subfolders => not entry.is_link
    :links => entry.is_link
    :both => true
  }
}

// The folders that have been reached, in order, each by the first route that was found to it.
type Walk { sources: List<Source> = [], seen: Set<FolderId> = Set() }
  claim every folder: FolderId {
    @seen.has(folder) == any source in @sources { source.folder == folder }
  }

fn Walk.add(edit self, take source: Source) {
  claim @sources == old @sources + [old source]

  @seen.add(source.folder)
  @sources.push(source)
}

// Adds the folders that the walk's own lead to, and those that they lead to in turn.
fn Plan.spread(self, found: Tree, place: Place, steps: Steps, edit walk: Walk) {
  proved require place.is_on_route(found, @layout, @places), @has_divided(found, place)
  proved require are_levels(@levels, found, @layout)
  proved require every source in walk.sources { source.is_on_route(found, @layout, place) }
  spec is_own = steps is :subfolders
    and every source in (old walk).sources { source.link == place.link }
  spec is_linked = every source in (old walk).sources { source.link is not none }
  claim (old walk.sources).is_prefix_of(walk.sources)
  claim @has_walked(found, place, walk.sources, steps)
  claim every source in walk.sources {
    (if is_own { source.link == place.link }) and if is_linked { source.link is not none }
  }

  var next = 0
  while next < walk.sources.size {
    invariant every source in walk.sources { source.is_on_route(found, @layout, place) }
    invariant every at in 0..next {
      @has_entered(found, place, walk.sources[at], walk.sources, steps)
    }

    @enter(found, place, walk.sources[next], steps, edit walk)
    next += 1
  }
}

// Adds the folders that one source shares by a single step.
fn Plan.enter(self, found: Tree, place: Place, source: Source, steps: Steps, edit walk: Walk) {
  proved require place.is_on_route(found, @layout, @places), @has_divided(found, place)
  proved require are_levels(@levels, found, @layout), source.is_on_route(found, @layout, place)
  claim (old walk.sources).is_prefix_of(walk.sources)
  claim @has_entered(found, place, source, walk.sources, steps)
  claim every at in (old walk.sources).size..walk.sources.size {
    walk.sources[at].is_on_route(found, @layout, place) and walk.sources[at].follows(source, steps)
  }

  folder = found.folders[source.folder]
  is_divided = if place.is_unit {
    source.link is not none and @divided.has(source.folder)
  } else {
    source.folder == place.folder or @divided.has(source.folder)
  }

  for done, entry in folder.entries {
    invariant (old walk.sources).is_prefix_of(walk.sources)
    invariant every at in (old walk.sources).size..walk.sources.size {
      walk.sources[at].is_on_route(found, @layout, place)
        and walk.sources[at].follows(source, steps)
    }

    invariant every earlier in folder.entries[..done] {
      if earlier.target is :folder(id)
          and steps.allow(earlier)
          and @shares(found, place, source, earlier) {
        walk.seen.has(id)
      }
    }

    :folder(inner) = entry.target else continue
    if not steps.allow(entry) or walk.seen.has(inner) { continue }
    if is_divided and not @layout.is_filing(entry.name) { continue }
    if source.folder == place.folder and @discounts(found, place, entry) { continue }
    link = source.link else folder.link_path(entry)
    walk.add(Source { folder: inner, link, route: proof_only(source.route + [entry]) })
  }
}

// A step keeps the first link on the way, or else is that link if it's one.
spec fn Source.follows(self, outer: Source, steps: Steps) -> Bool {
  (if outer.link is not none or steps is :subfolders { @link == outer.link })
    and if steps is :links { @link is not none }
}
