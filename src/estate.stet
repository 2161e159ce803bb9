// Works out which documents apply to each unit, and by what route.
import ./calendar { Day, Span }
import ./documents { Document, Offer }
import ./kinds { Kind }
import ./label_remarks { Filing }
import ./lost_places
import ./names { Conventions, Cover, Reading }
import ./placement { Index, Placement }
import ./places { Layout, Place, Plan, Source }
import ./register { Register }
import ./remarks { Remark }
import ./routes
import ./scope { Line, Scope }
import ./timeline { Run, Validity }
import ./tree { Entry, Folder, FolderId, Tree }

pub type DocumentId = index of Estate.documents

pub type Estate {
  found: Tree,
  pub readonly kinds: List<Kind>,
  pub readonly documents: List<Document>,
  // Something is out of reach, and may be a whole unit that's missing from the survey.
  pub readonly may_be_incomplete: Bool,
  places: List<Place>,
  by_label: Index,
  // What's filed at each place or linked from it, by place and kind. But a file that names a unit
  // below the place is held by that unit.
  held: Map<(Size, Size), List<Evidence>> = Map(),
  held_count: Size = 0,
  // What became of each labeled file, wherever its label counts.
  filings: List<Filing> = [],
  pub readonly scope: Scope,
  layout: Layout,
  conventions: ProofOnly<Conventions>,
}
  claim every place in @places {
    place.is_on_route(@found, @layout, @places)
      and place.is_unit == routes.is_unit(@found, @layout, place.route)
      and place.may_hide_units == routes.may_hide_units(@found, @layout, place.route)
  }
  claim @by_label.is_index_of(@places), @holds_only_genuine(), @has_all_filings()
  claim every document in @documents { document.reading.explains_its_doubts() }

// One unit's duty to have one kind of certificate, on the days when that's required. Both are
// positions in the estate's lists.
pub data Duty { unit: Size, kind: Size }

// `link` is the first link on the way to the document, if there is one. `filed_at` is the place
// whose folders have it, `place` is the route there, and `route` the one to the folder that it's
// in. `rank` is the order in which it was found, from the top folder down, whichever place holds
// it.
pub data Evidence {
  document: DocumentId,
  validity: Validity,
  link: Text?,
  is_inherited: Bool,
  rank: Size,
  filed_at: ProofOnly<Size>,
  place: ProofOnly<List<Entry>>,
  route: ProofOnly<List<Entry>>,
}

pub spec fn Estate.has_duty(self, duty: Duty) -> Bool {
  @places.get(duty.unit) is some(place) and place.is_unit and duty.kind < @kinds.size
}

pub spec fn Estate.requires(self, duty: Duty, day: Int) -> Bool {
  opaque
  @places.get(duty.unit) is some(unit) and @scope.requires(unit.above + [duty.unit], duty.kind, day)
}

spec fn Estate.held_at(self, place: Size, kind: Size) -> [Evidence] {
  if @held.get((place, kind)) is some(held) { held } else { [] }
}

pub spec fn Estate.evidence_for(self, duty: Duty) -> [Evidence] {
  unit = @places.get(duty.unit) else return []
  (unit.above + [duty.unit]).flat_map(place => @held_at(place, duty.kind))
}

pub spec fn Estate.validities_for(self, duty: Duty) -> [Validity] {
  @evidence_for(duty).map(evidence => evidence.validity)
}

// The list has every kind for every unit, once each and in order.
pub spec fn Estate.has_just(self, duties: [Duty]) -> Bool {
  (every duty: Duty { duties.has(duty) == @has_duty(duty) }) and every i in 0..duties.size {
    every j in i + 1..duties.size {
      (duties[i].unit, duties[i].kind) < (duties[j].unit, duties[j].kind)
    }
  }
}

// The evidence is a period of this kind, from a document in a folder that counts for its place. It
// may be in doubt where the document isn't.
spec fn Evidence.is_genuine(
  self,
  kind: Size,
  registered: [Document],
  found: Tree,
  layout: Layout,
  conventions: Conventions,
) -> Bool {
  opaque
  routes.is_source(found, layout, @place, @route)
    and found.folders.get(routes.end_of(@route)) is some(folder)
    and registered.get(Int(@document)) is some(document)
    and documents.is_filed_in(folder, conventions, document)
    and any cover in document.reading.covers {
      cover.kind == kind and (@validity == cover.validity or @validity == cover.validity.doubted())
    }
}

// What a unit has is held by that unit. What's filed above the units is held as its label says.
spec fn Evidence.belongs_at(
  self,
  holder: Size,
  registered: [Document],
  all: [Place],
  unit_depth: Size,
) -> Bool {
  all.get(@filed_at) is some(filed)
    and filed.route == @place
    and @is_inherited != filed.is_unit
    and registered.get(Int(@document)) is some(document)
    and if filed.is_unit {
      holder == @filed_at
    } else {
      placement.is_holder(all, unit_depth, @filed_at, document.label, holder)
        and if placement.is_in_doubt(all, unit_depth, @filed_at, document.label) {
          @validity.sure is none
        }
    }
}

spec fn Estate.holds_only_genuine(self) -> Bool {
  every (place, kind), held in @held {
    every evidence in held {
      place < @places.size
        and evidence.place.is_prefix_of(@places[place].route)
        and evidence.belongs_at(place, @documents, @places, @layout.unit_depth)
        and evidence.is_genuine(kind, @documents, @found, @layout, @conventions)
    }
  }
}

// There's a filing for each labeled file that's inherited, and it says which place holds the file.
spec fn Estate.has_all_filings(self) -> Bool {
  every (holder, _), held in @held {
    every evidence in held {
      if evidence.is_inherited
          and @documents.get(Int(evidence.document)) is some(document)
          and document.label is not none {
        @has_filing(evidence.document, holder)
      }
    }
  }
}

spec fn Estate.has_filing(self, id: DocumentId, holder: Size) -> Bool {
  any filing in @filings {
    filing.document == id and filing.is_inherited and filing.placement.holder() == holder
  }
}

// There's evidence of each period in each of the place's folders, wherever its label sends it.
spec fn Estate.holds_all_at(self, plan: Plan, place: Size) -> Bool {
  any sources: List<Source> {
    plan.places.get(place) is some(planned)
      and plan.leaves_out_no_folder(@found, planned, sources)
      and @holds_all_from(place, sources)
  }
}

spec fn Estate.holds_all_from(self, place: Size, sources: [Source]) -> Bool {
  every source in sources {
    every offer: Offer {
      if @found.folders.get(Int(source.folder)) is some(folder)
          and documents.offers(folder, @conventions, offer) {
        @has_placed(place, source, offer.label, offer.cover)
      }
    }
  }
}

// A unit has all that it reaches by a link, whatever its label. A period is only put in doubt if
// the file may be for a unit that's out of reach.
spec fn Estate.has_placed(self, place: Size, source: Source, label: Text?, cover: Cover) -> Bool {
  is_shared = @places.get(place) is some(here) and here.is_known_unit() and source.link is not none
  doubted = Cover { ..cover, validity: cover.validity.doubted() }
  is_in_doubt = placement.is_in_doubt(@places, @layout.unit_depth, place, label)
  (if is_shared or label is none { @holds(place, cover) }) and every holder: Size {
    if placement.is_holder(@places, @layout.unit_depth, place, label, holder) {
      @holds(holder, cover) or (is_in_doubt and @holds(holder, doubted))
    }
  }
}

spec fn Estate.holds(self, place: Size, cover: Cover) -> Bool {
  any evidence in @held_at(place, cover.kind) { evidence.validity == cover.validity }
}

spec fn Estate.holds_no_less_than(self, earlier: Estate) -> Bool {
  every place: Size {
    every kind: Size {
      earlier.held_at(place, kind).is_prefix_of(@held_at(place, kind))
    }
  }
}

pub fn Estate.new(found: Tree, layout: Layout, conventions: Conventions) -> Estate {
  spec planned = Plan(found, layout)
  claim result.found == found, result.layout == layout, result.conventions == conventions
  claim result.kinds == conventions.kinds, result.places == planned.places
  claim result.scope.lines.is_empty()

  // No document is lost to a unit that it counts for, so no day is called uncovered for want of
  // one.
  claim every place in 0..planned.places.size { result.holds_all_at(planned, place) }
  claim every folder in found.folders {
    documents.has_all_in(result.documents, folder, conventions)
  }

  // Each link that's discounted for its level has the remark that says so.
  claim every path in planned.discounted_links(found) {
    result.documents.has(Document { path, reading: Reading { remark: :other_level } })
  }

  // Whatever couldn't be examined might have been a unit. Otherwise only a dangling link might.
  claim if result.documents.any(document => document.failure is not none) {
    result.may_be_incomplete
  } else if result.may_be_incomplete {
    any place in planned.places {
      place.route.size < layout.unit_depth
        and any entry in routes.entries_in(found, Int(place.folder)) { entry.target is :nothing }
    }
  }

  // Wherever a building, a floor or a unit could be, a dangling link that names no kind may be one.
  claim every place in planned.places {
    every entry in routes.entries_in(found, Int(place.folder)) {
      if place.route.size < layout.unit_depth
          and entry.target is :nothing
          and conventions.read(entry.name).covers.is_empty() {
        result.may_be_incomplete
      }
    }
  }

  plan = Plan(found, layout)
  Register { documents: listed, by_folder } =
    Register(found, plan.discounted_links(found), conventions)
  may_be_incomplete = listed.any(document => document.failure is not none)
    or lost_places.are_possible(found, plan.places, layout, conventions)
  var estate = Estate {
    found,
    kinds: conventions.kinds,
    documents: listed,
    may_be_incomplete,
    places: plan.places,
    by_label: Index(plan.places),
    scope: Scope([]),
    layout,
    conventions: proof_only(conventions),
  }

  for position in 0..plan.places.size {
    invariant every earlier in 0..position { estate.holds_all_at(plan, earlier) }

    estate.gather(plan, position, by_folder)
  }

  estate
}

fn Estate.gather(edit self, plan: Plan, place: Size, by_folder: [List<DocumentId>]) {
  proved require plan.is_plan_of(@found, @layout), plan.places == @places, place < @places.size
  proved require by_folder.size == @found.folders.size
  proved require every at, ids in by_folder {
    register.are_ids_in(@documents, ids, @found.folders[at], @conventions)
  }

  claim identical(self, Estate {
    ..old self,
    held: @held,
    held_count: @held_count,
    filings: @filings,
  })

  claim @holds_no_less_than(old self), @holds_all_at(plan, place)

  sources = plan.sources(@found, plan.places[place])
  for done, source in sources {
    invariant @holds_no_less_than(old self), @holds_all_from(place, sources[..done])

    @hold(place, source, by_folder[Int(source.folder)])
  }
}

fn Estate.hold(edit self, place: Size, source: Source, ids: [DocumentId]) {
  proved require place < @places.size and source.is_on_route(@found, @layout, @places[place])
  proved require @found.folders.get(Int(source.folder)) is some(folder)
    and register.are_ids_in(@documents, ids, folder, @conventions)
  proved require source.is_shared_rightly(@places[place])
  claim identical(self, Estate {
    ..old self,
    held: @held,
    held_count: @held_count,
    filings: @filings,
  })

  claim @holds_no_less_than(old self), @holds_all_from(place, [source])

  for done, id in ids {
    invariant @holds_no_less_than(old self)
    invariant every earlier in ids[..done] {
      every cover in @documents[earlier].reading.covers {
        @has_placed(place, source, @documents[earlier].label, cover)
      }
    }

    @hold_document(place, source, id)
  }
}

// Gives the document's periods to the place that its label sends it to, if there is one.
fn Estate.hold_document(edit self, place: Size, source: Source, id: DocumentId) {
  proved require place < @places.size and source.is_on_route(@found, @layout, @places[place])
  proved require @found.folders.get(Int(source.folder)) is some(folder)
    and @documents.get(Int(id)) is some(document)
    and documents.is_filed_in(folder, @conventions, document)
  proved require source.is_shared_rightly(@places[place])
  claim identical(self, Estate {
    ..old self,
    held: @held,
    held_count: @held_count,
    filings: @filings,
  })

  claim @holds_no_less_than(old self)
  claim every cover in @documents[id].reading.covers {
    @has_placed(place, source, @documents[id].label, cover)
  }

  document = @documents[id]
  is_inherited = not @places[place].is_unit

  // Labels don't count in a folder that a unit's own link shares.
  label = if source.is_shared { none } else { document.label }
  placed = @by_label.place_file(@places, @layout.unit_depth, place, label)
  if label is not none {
    @filings.push(Filing { document: id, placement: placed, is_inherited })
  }

  holder = placed.holder() else return
  is_in_doubt = placed is :held_in_doubt(_)
  for added, cover in document.reading.covers {
    invariant @holds_only_genuine(), @has_all_filings(), @holds_no_less_than(old self)
    invariant every earlier in document.reading.covers[..added] {
      @holds(
        holder,
        if is_in_doubt {
          Cover { ..earlier, validity: earlier.validity.doubted() }
        } else {
          earlier
        },
      )
    }

    evidence = Evidence {
      document: id,
      validity: if is_in_doubt { cover.validity.doubted() } else { cover.validity },
      link: source.link else document.link,
      is_inherited,
      rank: @held_count,
      filed_at: proof_only(place),
      place: @places[place].route,
      route: source.route,
    }

    prove evidence.is_genuine(cover.kind, @documents, @found, @layout, @conventions)
    prove evidence.belongs_at(holder, @documents, @places, @layout.unit_depth)
    prove holder < @places.size and evidence.place.is_prefix_of(@places[holder].route)
    @held.get_or_insert((holder, cover.kind), []).push(evidence)
    @held_count += 1
  }
}

pub fn Estate.set_scope(edit self, lines: [Line]) {
  // The units and their documents stay as they were.
  claim identical(self, Estate { ..old self, scope: @scope }), @scope.lines == lines
  claim every duty: Duty { @validities_for(duty) == (old self).validities_for(duty) }

  @scope = Scope(lines)
}

pub fn Estate.required_days(self, duty: Duty) -> List<Span> {
  claim every day: Int { timeline.is_in_any(result, day) == @requires(duty, day) }

  @scope.required_days(@places[duty.unit].above + [duty.unit], duty.kind)
}

// A day is excused only by a line for the unit, or for a place that's on the way to it.
pub proof fn only_a_line_excuses_a_day(estate: Estate, duty: Duty, day: Day) {
  require estate.has_duty(duty), not estate.requires(duty, day)
  claim any line in estate.scope.lines {
    estate.places.get(line.place) is some(place)
      and place.route.is_prefix_of(estate.places[duty.unit].route)
      and match line.rule {
        :owned => not line.span.has(day)
        :no(kind) => kind == duty.kind and line.span.has(day)
        :needs(_) => false
      }
  }
}

// Returns every kind for every unit, in order of unit.
pub fn Estate.duties(self) -> List<Duty> {
  claim @has_just(result)

  var duties = List<Duty>()
  for unit, place in @places {
    // The earlier units have all their duties.
    invariant every duty: Duty { duties.has(duty) == (duty.unit < unit and @has_duty(duty)) }

    if place.is_unit {
      added = List.filled_by(@kinds.size, kind => Duty { unit, kind })
      prove every duty: Duty {
        if duty.unit == unit and duty.kind < @kinds.size { added[duty.kind] == duty }
      }

      duties.append(added)
    }
  }

  duties
}

// Returns what the unit holds itself, after what it inherits.
pub fn Estate.evidence(self, duty: Duty) -> List<Evidence> {
  claim result == @evidence_for(duty)

  // It's all from the unit's own folders, or those of the places above it, or where they link to.
  claim every item in result {
    item.place.is_prefix_of(@places[duty.unit].route)
      and item.is_genuine(duty.kind, @documents, @found, @layout, @conventions)
  }

  var evidence = List<Evidence>()
  for place in @places[duty.unit].above + [duty.unit] {
    if @held.get((place, duty.kind)) is some(held) { evidence.extend(held) }
  }

  evidence
}

// A document filed under one unit covers another only through a link that resolves. `filed` is a
// route through another unit, to the folder that the evidence is in. There's a link on that route
// or on the evidence's own, beyond any first steps that they have in `common`.
pub proof fn only_a_link_shares_a_document(
  estate: Estate,
  duty: Duty,
  evidence: Evidence,
  owner: Place,
  filed: [Entry],
  common: Size,
) {
  require routes.is_well_nested(estate.found)
  require estate.has_duty(duty), estate.evidence(duty).has(evidence)
  require estate.places.has(owner), owner.is_unit, owner.route != estate.places[duty.unit].route
  require routes.is_route(estate.found, filed), owner.route.is_prefix_of(filed)
  require routes.end_of(filed) == routes.end_of(evidence.route)
  require common <= filed.size, filed[..common].is_prefix_of(evidence.route)
  claim routes.has_link(filed[common..]) or routes.has_link(evidence.route[common..])

  unit = estate.places[duty.unit].route
  routes.only_a_link_shares_a_folder(
    estate.found, estate.layout, owner.route, filed, unit, evidence.place, evidence.route, common,
  )
}

// A certificate that names exactly one unit never covers another just by being filed above it, and
// never leaves another's days unknown.
pub proof fn a_label_keeps_a_file_from_other_units(
  estate: Estate,
  duty: Duty,
  evidence: Evidence,
  named: Size,
) {
  require estate.has_duty(duty), estate.evidence_for(duty).has(evidence)
  require estate.places.get(evidence.filed_at) is some(filed) and not filed.is_unit
  require estate.documents.get(Int(evidence.document)) is some(document)
    and document.label is some(label)
    and placement.names(estate.places, evidence.filed_at, label, named)
  claim duty.unit == named

  // Only the named unit holds it, and a unit is above no other.
  unit = estate.places[duty.unit]
  holding =
    (unit.above + [duty.unit]).first_where(at => estate.held_at(at, duty.kind).has(evidence))
  prove holding is not none
  if holding is some(holder) {
    prove evidence.belongs_at(holder, estate.documents, estate.places, estate.layout.unit_depth)
    prove holder == named
    routes.nothing_divides_a_unit(
      estate.found,
      estate.layout,
      estate.places[named].route,
      unit.route,
    )
  }
}

// Where units may be out of reach, a labeled file that's filed above the units covers no day,
// unless a unit that's in reach there has its label.
pub proof fn a_closed_floor_spreads_no_file(
  estate: Estate,
  duty: Duty,
  evidence: Evidence,
  closed: Place,
) {
  require estate.has_duty(duty), estate.evidence_for(duty).has(evidence)
  require estate.places.get(evidence.filed_at) is some(filed) and not filed.is_unit
  require estate.places.has(closed),
    routes.may_hide_units(estate.found, estate.layout, closed.route)
  require closed.above.has(evidence.filed_at) or closed == estate.places[evidence.filed_at]
  require estate.documents.get(Int(evidence.document)) is some(document)
    and document.label is some(label)
    and every unit: Size {
      not placement.has_label(estate.places, evidence.filed_at, label, unit)
    }

  claim evidence.validity.sure is none

  unit = estate.places[duty.unit]
  label = estate.documents[evidence.document].label
  prove placement.is_in_doubt(estate.places, estate.layout.unit_depth, evidence.filed_at, label)
  prove any holder in unit.above + [duty.unit] { estate.held_at(holder, duty.kind).has(evidence) }
}

// The survey calls a day covered only if a real file's name is sure of that day.
pub proof fn cover_comes_from_a_name(estate: Estate, duty: Duty, day: Int) {
  require estate.has_duty(duty), timeline.is_covered(estate.validities_for(duty), day)
  claim if estate.evidence(duty) returns held {
    any evidence in held {
      evidence.validity.sure is some(sure)
        and sure.first <= day <= sure.last
        and any entry in routes.entries_in(estate.found, routes.end_of(evidence.route)) {
          documents.is_named_for(entry, estate.conventions, Cover {
            kind: duty.kind,
            validity: evidence.validity,
          })
        }
    }
  }

  prove any evidence in estate.evidence_for(duty) {
    evidence.validity.sure is some(sure) and sure.first <= day <= sure.last
  }
}

pub fn Estate.validities(self, duty: Duty) -> List<Validity> {
  claim result == @validities_for(duty)

  @evidence(duty).map(evidence => evidence.validity)
}

spec fn Estate.inherits(self, duty: Duty, id: DocumentId) -> Bool {
  @has_duty(duty)
    and any evidence in @evidence_for(duty) { evidence.document == id and evidence.is_inherited }
}

// Units in different folders inherit the file, though it has a label.
spec fn Estate.is_unmatched(self, id: DocumentId) -> Bool {
  @documents.get(Int(id)) is some(document) and document.label is not none and any one: Duty {
    any other: Duty {
      @inherits(one, id)
        and @inherits(other, id)
        and @places[one.unit].folder != @places[other.unit].folder
    }
  }
}

// Returns the documents that get a remark for their label, which are never those that have another.
fn Estate.remarked_for_label(self) -> List<Document> {
  @label_remarks().entry_list().filter_map(entry => {
    document = @documents[entry.key]
    if document.reading.remark is not none { return none }
    Document { ..document, reading: Reading { ..document.reading, remark: entry.value } }
  })
}

fn Estate.label_remarks(self) -> Map<DocumentId, Remark> {
  claim every _, remark in result { remark is :unmatched | :misfiled }
  claim every id: DocumentId {
    if @is_unmatched(id) { result.get(id) == :unmatched }
  }

  // A unit inherits only what it or a place above it holds.
  prove every duty: Duty {
    every id: DocumentId {
      if @inherits(duty, id)
          and @documents.get(Int(id)) is some(document)
          and document.label is not none {
        any holder in @places[duty.unit].above + [duty.unit] { @has_filing(id, holder) }
      }
    }
  } by {
    prove any holder in @places[duty.unit].above + [duty.unit] {
      any evidence in @held_at(holder, duty.kind) {
        evidence.document == id and evidence.is_inherited
      }
    }
  }

  label_remarks.of(@filings, @places)
}

// Returns the documents that have a remark, or get one for their label. Those that name no required
// kind are only listed in full.
pub fn Estate.documents_to_check(self, is_full: Bool) -> List<Document> {
  // A document that's doubted or unclear, or in doubt for any other reason, is always listed.
  claim every document in @documents {
    every cover in document.reading.covers {
      if cover.validity.sure != cover.validity.possible { result.has(document) }
    }
  }

  claim every document in @documents {
    if document.reading.is_worth_checking() { result.has(document) }
  }

  // One unit's certificate never covers others in silence.
  claim every id: DocumentId {
    if @is_unmatched(id) and @documents[id].reading.remark != :unrelated {
      any listed in result { listed.path == @documents[id].path }
    }
  }

  // Nothing else is listed, and a label never takes the place of another remark.
  claim every listed in result {
    listed.reading.remark is some(remark)
      and (@documents.has(listed)
        or (remark is :unmatched | :misfiled and @documents.has(Document {
          ..listed,
          reading: Reading { ..listed.reading, remark: none },
        })))
  }

  by_name = @documents.filter(document => {
    if is_full { document.reading.remark is not none } else { document.reading.is_worth_checking() }
  })

  by_name + @remarked_for_label()
}

pub fn Estate.unit_count(self) -> Int { @places.count(place => place.is_unit) }

pub fn Estate.unit_name(self, unit: Size) -> Str { @places[unit].name }

pub fn Estate.place_names(self) -> List<Text> { @places.map(place => place.name) }

// Returns the names of the places that can't be listed, and of what can't be examined in the
// others.
pub fn Estate.unseen_names(self) -> List<Text> {
  var unseen = List<Text>()
  for place in @places {
    folder = @found.folders[place.folder]
    if folder.failure is not none { unseen.push(place.name) }
    for entry in folder.entries {
      if entry.target is :unreadable(_) { unseen.push(place.name_of(entry)) }
    }
  }

  unseen
}

pub fn Estate.document_name(self, id: DocumentId) -> Text { @relative(@documents[id].path) }

pub fn Estate.relative(self, path: Str) -> Text { @found.relative(path) }
