// Gives each place the evidence that it holds, and proves where a unit's evidence can come from.
part of estate

// `link` is the first link on the way to the document, if there is one. `filed_at` is the place
// whose folders have it, `place` is the route there, and `route` the one to the folder that it's
// in. `rank` is the order in which it was found, from the top folder down, whichever place holds
// it.
pub data Evidence {
  document: DocumentId,
  validity: Validity,
  link: Text?,
  is_inherited: Bool,
  rank: Size,
  filed_at: ProofOnly<Size>,
  place: ProofOnly<List<Entry>>,
  route: ProofOnly<List<Entry>>,
}

// Holds the documents in each of the place's folders.
fn Estate.gather(edit self, plan: Plan, place: Size, by_folder: [List<DocumentId>]) {
  proved require plan.is_plan_of(@found, @layout), plan.places == @places, place < @places.size
  proved require by_folder.size == @found.folders.size
  proved require every at, ids in by_folder {
    register.are_ids_in(@documents, ids, @found.folders[at], @conventions)
  }

  claim identical(self, Estate {
    ..old self,
    held: @held,
    held_count: @held_count,
    filings: @filings,
  })

  claim @holds_no_less_than(old self), @holds_all_at(plan, place)

  sources = plan.sources(@found, plan.places[place])
  for done, source in sources {
    invariant @holds_no_less_than(old self), @holds_all_from(place, sources[..done])

    @hold_folder(place, source, by_folder[Int(source.folder)])
  }
}

fn Estate.hold_folder(edit self, place: Size, source: Source, ids: [DocumentId]) {
  proved require place < @places.size and source.is_on_route(@found, @layout, @places[place])
  proved require @found.folders.get(Int(source.folder)) is some(folder)
    and register.are_ids_in(@documents, ids, folder, @conventions)
  proved require source.is_shared_rightly(@places[place])
  claim identical(self, Estate {
    ..old self,
    held: @held,
    held_count: @held_count,
    filings: @filings,
  })

  claim @holds_no_less_than(old self), @holds_all_from(place, [source])

  for done, id in ids {
    invariant every earlier in ids[..done] {
      every cover in @documents[earlier].reading.covers {
        @has_placed(place, source, @documents[earlier].label, cover)
      }
    }

    @hold_document(place, source, id)
  }
}

// Gives the document's periods to the place that its label sends it to, if there is one.
fn Estate.hold_document(edit self, place: Size, source: Source, id: DocumentId) {
  proved require place < @places.size and source.is_on_route(@found, @layout, @places[place])
  proved require @found.folders.get(Int(source.folder)) is some(folder)
    and @documents.get(Int(id)) is some(document)
    and documents.is_filed_in(folder, @conventions, document)
  proved require source.is_shared_rightly(@places[place])
  claim identical(self, Estate {
    ..old self,
    held: @held,
    held_count: @held_count,
    filings: @filings,
  })

  claim @holds_no_less_than(old self)
  claim every cover in @documents[id].reading.covers {
    @has_placed(place, source, @documents[id].label, cover)
  }

  document = @documents[id]
  is_inherited = not @places[place].is_unit

  // Labels don't count in a folder that a unit's own link shares.
  label = if source.is_shared { none } else { document.label }
  placed = @by_label.place_file(@places, @layout.unit_depth, place, label)
  if label is not none {
    @filings.push(Filing { document: id, placement: placed, is_inherited })
  }

  holder = placed.holder() else return
  is_in_doubt = placed is :held_in_doubt(_)
  for added, cover in document.reading.covers {
    invariant @holds_only_genuine(), @has_all_filings(), @holds_no_less_than(old self)
    invariant every earlier in document.reading.covers[..added] {
      @holds(
        holder,
        if is_in_doubt {
          Cover { ..earlier, validity: earlier.validity.doubted() }
        } else {
          earlier
        },
      )
    }

    evidence = Evidence {
      document: id,
      validity: if is_in_doubt { cover.validity.doubted() } else { cover.validity },
      link: source.link else document.link,
      is_inherited,
      rank: @held_count,
      filed_at: proof_only(place),
      place: @places[place].route,
      route: source.route,
    }

    prove evidence.is_genuine(cover.kind, @documents, @found, @layout, @conventions)
    prove evidence.belongs_at(holder, @documents, @places, @layout.unit_depth)
    prove holder < @places.size and evidence.place.is_prefix_of(@places[holder].route)
    @held.get_or_insert((holder, cover.kind), []).push(evidence)
    @held_count += 1
  }
}

spec fn Estate.held_at(self, place: Size, kind: Size) -> [Evidence] {
  if @held.get((place, kind)) is some(held) { held } else { [] }
}

// The evidence is a period of this kind, from a document in a folder that counts for its place. It
// may be in doubt where the document isn't.
spec fn Evidence.is_genuine(
  self,
  kind: Size,
  registered: [Document],
  found: Tree,
  layout: Layout,
  conventions: Conventions,
) -> Bool {
  opaque
  routes.is_source(found, layout, @place, @route)
    and found.folders.get(routes.end_of(@route)) is some(folder)
    and registered.get(Int(@document)) is some(document)
    and documents.is_filed_in(folder, conventions, document)
    and any cover in document.reading.covers {
      cover.kind == kind and (@validity == cover.validity or @validity == cover.validity.doubted())
    }
}

// What a unit has is held by that unit. What's filed above the units is held as its label says.
spec fn Evidence.belongs_at(
  self,
  holder: Size,
  registered: [Document],
  all: [Place],
  unit_depth: Size,
) -> Bool {
  all.get(@filed_at) is some(filed)
    and filed.route == @place
    and @is_inherited != filed.is_unit
    and registered.get(Int(@document)) is some(document)
    and if filed.is_unit {
      holder == @filed_at
    } else {
      placement.is_holder(all, unit_depth, @filed_at, document.label, holder)
        and if placement.is_in_doubt(all, unit_depth, @filed_at, document.label) {
          @validity.sure is none
        }
    }
}

spec fn Estate.holds_only_genuine(self) -> Bool {
  every (place, kind), held in @held {
    every evidence in held {
      place < @places.size
        and evidence.place.is_prefix_of(@places[place].route)
        and evidence.belongs_at(place, @documents, @places, @layout.unit_depth)
        and evidence.is_genuine(kind, @documents, @found, @layout, @conventions)
    }
  }
}

// There's a filing for each labeled file that's inherited, and it says which place holds the file.
spec fn Estate.has_all_filings(self) -> Bool {
  every (holder, _), held in @held {
    every evidence in held {
      if evidence.is_inherited
          and @documents.get(Int(evidence.document)) is some(document)
          and document.label is not none {
        @has_filing(evidence.document, holder)
      }
    }
  }
}

spec fn Estate.has_filing(self, id: DocumentId, holder: Size) -> Bool {
  any filing in @filings {
    filing.document == id and filing.is_inherited and filing.placement.holder() == holder
  }
}

// There's evidence of each period in each of the place's folders, wherever its label sends it.
spec fn Estate.holds_all_at(self, plan: Plan, place: Size) -> Bool {
  any sources: List<Source> {
    plan.places.get(place) is some(planned)
      and plan.leaves_out_no_folder(@found, planned, sources)
      and @holds_all_from(place, sources)
  }
}

spec fn Estate.holds_all_from(self, place: Size, sources: [Source]) -> Bool {
  every source in sources {
    every offer: Offer {
      if @found.folders.get(Int(source.folder)) is some(folder)
          and documents.offers(folder, @conventions, offer) {
        @has_placed(place, source, offer.label, offer.cover)
      }
    }
  }
}

// A unit has all that it reaches by a link, whatever its label. A period is only put in doubt if
// the file may be for a unit that's out of reach.
spec fn Estate.has_placed(self, place: Size, source: Source, label: Text?, cover: Cover) -> Bool {
  is_shared = @places.get(place) is some(here) and here.is_known_unit() and source.link is not none
  doubted = Cover { ..cover, validity: cover.validity.doubted() }
  is_in_doubt = placement.is_in_doubt(@places, @layout.unit_depth, place, label)
  (if is_shared or label is none { @holds(place, cover) }) and every holder: Size {
    if placement.is_holder(@places, @layout.unit_depth, place, label, holder) {
      @holds(holder, cover) or (is_in_doubt and @holds(holder, doubted))
    }
  }
}

spec fn Estate.holds(self, place: Size, cover: Cover) -> Bool {
  any evidence in @held_at(place, cover.kind) { evidence.validity == cover.validity }
}

spec fn Estate.holds_no_less_than(self, earlier: Estate) -> Bool {
  every place: Size {
    every kind: Size {
      earlier.held_at(place, kind).is_prefix_of(@held_at(place, kind))
    }
  }
}

// A document filed under one unit covers another only through a link that resolves. `filed` is a
// route through another unit, to the folder that the evidence is in. There's a link on that route
// or on the evidence's own, beyond any first steps that they have in `common`.
pub proof fn only_a_link_shares_a_document(
  estate: Estate,
  duty: Duty,
  evidence: Evidence,
  owner: Place,
  filed: [Entry],
  common: Size,
) {
  require routes.is_well_nested(estate.found)
  require estate.has_duty(duty), estate.evidence(duty).has(evidence)
  require estate.places.has(owner), owner.is_unit, owner.route != estate.places[duty.unit].route
  require routes.is_route(estate.found, filed), owner.route.is_prefix_of(filed)
  require routes.end_of(filed) == routes.end_of(evidence.route)
  require common <= filed.size, filed[..common].is_prefix_of(evidence.route)
  claim routes.has_link(filed[common..]) or routes.has_link(evidence.route[common..])

  unit = estate.places[duty.unit].route
  routes.only_a_link_shares_a_folder(
    estate.found, estate.layout, owner.route, filed, unit, evidence.place, evidence.route, common,
  )
}

// A certificate that names exactly one unit never covers another just by being filed above it, and
// never leaves another's days unknown.
pub proof fn a_label_keeps_a_file_from_other_units(
  estate: Estate,
  duty: Duty,
  evidence: Evidence,
  named: Size,
) {
  require estate.has_duty(duty), estate.evidence_for(duty).has(evidence)
  require estate.places.get(evidence.filed_at) is some(filed) and not filed.is_unit
  require estate.documents.get(Int(evidence.document)) is some(document)
    and document.label is some(label)
    and placement.names(estate.places, evidence.filed_at, label, named)
  claim duty.unit == named

  // Only the named unit holds it, and a unit is above no other.
  unit = estate.places[duty.unit]
  holding =
    (unit.above + [duty.unit]).first_where(at => estate.held_at(at, duty.kind).has(evidence))
  prove holding is not none
  if holding is some(holder) {
    prove evidence.belongs_at(holder, estate.documents, estate.places, estate.layout.unit_depth)
    prove holder == named
    routes.nothing_divides_a_unit(
      estate.found,
      estate.layout,
      estate.places[named].route,
      unit.route,
    )
  }
}

// Where units may be out of reach, a labeled file that's filed above the units covers no day,
// unless a unit that's in reach there has its label.
pub proof fn a_closed_floor_spreads_no_file(
  estate: Estate,
  duty: Duty,
  evidence: Evidence,
  closed: Place,
) {
  require estate.has_duty(duty), estate.evidence_for(duty).has(evidence)
  require estate.places.get(evidence.filed_at) is some(filed) and not filed.is_unit
  require estate.places.has(closed),
    routes.may_hide_units(estate.found, estate.layout, closed.route)
  require closed.above.has(evidence.filed_at) or closed == estate.places[evidence.filed_at]
  require estate.documents.get(Int(evidence.document)) is some(document)
    and document.label is some(label)
    and every unit: Size {
      not placement.has_label(estate.places, evidence.filed_at, label, unit)
    }

  claim evidence.validity.sure is none

  unit = estate.places[duty.unit]
  label = estate.documents[evidence.document].label
  prove placement.is_in_doubt(estate.places, estate.layout.unit_depth, evidence.filed_at, label)
  prove any holder in unit.above + [duty.unit] { estate.held_at(holder, duty.kind).has(evidence) }
}

// The survey calls a day covered only if a real file's name is sure of that day.
pub proof fn cover_comes_from_a_name(estate: Estate, duty: Duty, day: Int) {
  require estate.has_duty(duty), timeline.is_covered(estate.validities_for(duty), day)
  claim if estate.evidence(duty) returns held {
    any evidence in held {
      evidence.validity.sure is some(sure)
        and sure.first <= day <= sure.last
        and any entry in routes.entries_in(estate.found, routes.end_of(evidence.route)) {
          documents.is_named_for(entry, estate.conventions, Cover {
            kind: duty.kind,
            validity: evidence.validity,
          })
        }
    }
  }

  prove any evidence in estate.evidence_for(duty) {
    evidence.validity.sure is some(sure) and sure.first <= day <= sure.last
  }
}
