// Says which labeled files are unmatched or misfiled, from what became of each.
import ./estate { DocumentId }
import ./placement { Placement }
import ./places { Place }
import ./remarks { Remark }
import ./tally { Tally }
import ./tree { FolderId }

// What became of a labeled file at one place. Links can file a document at several.
pub data Filing { document: DocumentId, placement: Placement, is_inherited: Bool }

// The unit inherits the file from a place that holds it.
spec fn Filing.passes_to(self, places: [Place], unit: Size) -> Bool {
  @is_inherited
    and @placement is :held(holder)
    and places.get(unit) is some(heir)
    and heir.is_unit
    and (heir.above + [unit]).has(holder)
}

// The file is unmatched, or else all that inherit it by this filing are in its `heirs` folder.
spec fn Filing.is_settled(
  self,
  places: [Place],
  remarked: Map<DocumentId, Remark>,
  heirs: Map<DocumentId, FolderId>,
) -> Bool {
  remarked.get(@document) == :unmatched
    or (@placement is not :held_in_doubt(_) and every unit: Size {
      if @passes_to(places, unit) { heirs.get(@document) == places[unit].folder }
    })
}

// A file that's both unmatched and misfiled is called unmatched.
pub fn of(filings: [Filing], places: [Place]) -> Map<DocumentId, Remark> {
  claim every _, remark in result { remark is :unmatched | :misfiled }
  claim every filing in filings {
    if filing.placement is :held_in_doubt(_) { result.get(filing.document) == :unmatched }
  }

  // A file is unmatched if units in different folders inherit it.
  claim every one in filings {
    every other in filings {
      every unit: Size {
        every other_unit: Size {
          if one.document == other.document
              and one.passes_to(places, unit)
              and other.passes_to(places, other_unit)
              and places[unit].folder != places[other_unit].folder {
            result.get(one.document) == :unmatched
          }
        }
      }
    }
  }

  units = tally_units(places)

  // An heir is known by its folder, since a unit with two names is still one unit.
  var remarked = Map<DocumentId, Remark>(), heirs = Map<DocumentId, FolderId>()
  for done, filing in filings {
    invariant every earlier in filings[..done] { earlier.is_settled(places, remarked, heirs) }

    id = filing.document
    match filing.placement {
      :misfiled => if not remarked.has(id) { remarked[id] = :misfiled }
      :held_in_doubt(_) => remarked[id] = :unmatched
      :held(holder) => if filing.is_inherited {
        has_one_heir = units[holder] is :one(unit)
          and heirs.get_or_insert(id, places[unit].folder) == places[unit].folder
        if not has_one_heir { remarked[id] = :unmatched }
      }
    }
  }

  remarked
}

// Returns the units that each place is or has, by their positions.
fn tally_units(places: [Place]) -> Map<Size, Tally<Size>> {
  claim every unit, place in places {
    every outer in place.above + [unit] {
      if place.is_unit {
        result.get(outer) is some(kept) and if kept is :one(one) { one == unit }
      }
    }
  }

  var units = Map<Size, Tally<Size>>()
  for unit, place in places {
    if not place.is_unit { continue }
    for outer in place.above + [unit] { tally.add(edit units, outer, unit) }
  }

  units
}
