// Works out which folders are buildings, floors and units, and which folders hold their documents.
import unicode
import ./tree { Entry, FolderId, Tree }

// Units are `unit_depth` levels below the top. A folder with one of the `filing_names` isn't a
// building, a floor or a unit, but holds documents of the place that it's in.
pub data Layout { unit_depth: Size, filing_names: List<Text> }

// The whole estate, a building, a floor or a unit. `above` has the positions of the places that
// it's in, from the top down. `link` is set if the place's own folder is a link.
pub data Place {
  name: Text,
  folder: FolderId,
  link: Text?,
  above: List<Size>,
  is_unit: Bool = true,
}

// `divided` has the folders of the places that aren't units.
pub type Plan { pub readonly places: List<Place>, layout: Layout, divided: Set<FolderId> }

// A folder that holds a place's documents. `link` is the first link on the way there, if any.
pub data Source { folder: FolderId, link: Text? }

fn Layout.is_filing(self, name: Str) -> Bool {
  @filing_names.any(filing => unicode.name_key(filing) == unicode.name_key(name))
}

pub fn Plan.new(found: Tree, layout: Layout) -> Plan {
  var plan = Plan { places: [], layout, divided: Set() }
  plan.add(found, Place { name: ".", folder: found.top(), link: none, above: [] })
  plan
}

// Adds a place and all that are in it. It's a unit if there turn out to be none.
fn Plan.add(edit self, found: Tree, place: Place) {
  position = @places.size
  @places.push(place)
  if place.above.size == @layout.unit_depth { return }

  above = place.above + [position]
  for entry in found.folders[place.folder].entries {
    :folder(folder) = entry.target else continue
    leads_back_up = above.any(outer => @places[outer].folder == folder)
    if leads_back_up or @layout.is_filing(entry.name) { continue }

    @places[position].is_unit = false
    @divided.add(place.folder)
    name = if position == 0 { entry.name } else { "{place.name}/{entry.name}" }
    link = found.folders[place.folder].link_path(entry)
    @add(found, Place { name, folder, link, above: copy above })
  }
}

// Returns a place's own folder and those that it leads to, but none that belongs to a place below
// it. Likewise a link to a building shares the building's documents, and not those of its units.
pub fn Plan.sources(self, found: Tree, place: Place) -> List<Source> {
  var sources: List<Source> = [Source { folder: place.folder, link: place.link }]
  var seen = Set.of([place.folder])

  // Links come last, so that one to a folder of the place's own can't make it count as shared.
  for follows_links in [false, true] {
    var next = 0
    while next < sources.size {
      source = sources[next]
      folder = found.folders[source.folder]
      is_divided = (source.link is not none or not place.is_unit) and @divided.has(source.folder)
      for entry in folder.entries {
        :folder(inner) = entry.target else continue
        if entry.is_link and not follows_links { continue }
        if is_divided and not @layout.is_filing(entry.name) { continue }
        if seen.add(inner) {
          sources.push(Source { folder: inner, link: source.link else folder.link_path(entry) })
        }
      }

      next += 1
    }
  }

  sources
}
