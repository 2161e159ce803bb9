// Works out which documents apply to each unit, and by what route.
part holdings, files_to_check

import ./calendar { Day, Span }
import ./documents { Document, Offer }
import ./kinds { Kind }
import ./label_remarks { Filing }
import ./lost_places
import ./names { Conventions, Cover, Reading }
import ./placement { Index }
import ./places { Layout, Place, Plan, Source }
import ./register { Register }
import ./remarks { Remark }
import ./routes
import ./scope { Line, Scope }
import ./timeline { Validity }
import ./tree { Entry, Tree }

pub type DocumentId = index of Estate.documents

pub type Estate {
  found: Tree,
  pub readonly kinds: List<Kind>,
  pub readonly documents: List<Document>,
  // Something is out of reach, and may be a whole unit that's missing from the survey.
  pub readonly may_be_incomplete: Bool,
  places: List<Place>,
  by_label: Index,
  // What's filed at each place or linked from it, by place and kind. But a file that names a unit
  // below the place is held by that unit.
  held: Map<(Size, Size), List<Evidence>> = Map(),
  held_count: Size = 0,
  // What became of each labeled file, wherever its label counts.
  filings: List<Filing> = [],
  pub readonly scope: Scope,
  layout: Layout,
  conventions: ProofOnly<Conventions>,
}
  claim every place in @places {
    place.is_on_route(@found, @layout, @places)
      and place.is_unit == routes.is_unit(@found, @layout, place.route)
      and place.may_hide_units == routes.may_hide_units(@found, @layout, place.route)
  }
  claim @by_label.is_index_of(@places), @holds_only_genuine(), @has_all_filings()
  claim every document in @documents { document.reading.explains_its_doubts() }

// One unit's duty to have one kind of certificate, on the days when that's required. Both are
// positions in the estate's lists.
pub data Duty { unit: Size, kind: Size }

pub spec fn Estate.has_duty(self, duty: Duty) -> Bool {
  @places.get(duty.unit) is some(place) and place.is_unit and duty.kind < @kinds.size
}

pub spec fn Estate.requires(self, duty: Duty, day: Int) -> Bool {
  opaque
  @places.get(duty.unit) is some(unit) and @scope.requires(unit.above + [duty.unit], duty.kind, day)
}

pub spec fn Estate.evidence_for(self, duty: Duty) -> [Evidence] {
  unit = @places.get(duty.unit) else return []
  (unit.above + [duty.unit]).flat_map(place => @held_at(place, duty.kind))
}

pub spec fn Estate.validities_for(self, duty: Duty) -> [Validity] {
  @evidence_for(duty).map(evidence => evidence.validity)
}

// The list has every kind for every unit, once each and in order.
pub spec fn Estate.has_just(self, duties: [Duty]) -> Bool {
  (every duty: Duty { duties.has(duty) == @has_duty(duty) }) and every i in 0..duties.size {
    every j in i + 1..duties.size {
      (duties[i].unit, duties[i].kind) < (duties[j].unit, duties[j].kind)
    }
  }
}

pub fn Estate.new(found: Tree, layout: Layout, conventions: Conventions) -> Estate {
  spec planned = Plan(found, layout)
  claim result.found == found, result.layout == layout, result.conventions == conventions
  claim result.kinds == conventions.kinds, result.places == planned.places
  claim result.scope.lines.is_empty()

  // No document is lost to a unit that it counts for, so no day is called uncovered for want of
  // one.
  claim every place in 0..planned.places.size { result.holds_all_at(planned, place) }
  claim every folder in found.folders {
    documents.has_all_in(result.documents, folder, conventions)
  }

  // Each link that's discounted for its level has the remark that says so.
  claim every path in planned.discounted_links(found) {
    result.documents.has(Document { path, reading: Reading { remark: :other_level } })
  }

  // Whatever couldn't be examined might have been a unit. Otherwise only a dangling link might.
  claim if result.documents.any(document => document.failure is not none) {
    result.may_be_incomplete
  } else if result.may_be_incomplete {
    any place in planned.places {
      place.route.size < layout.unit_depth
        and any entry in routes.entries_in(found, Int(place.folder)) { entry.target is :nothing }
    }
  }

  // Wherever a building, a floor or a unit could be, a dangling link that names no kind may be one.
  claim every place in planned.places {
    every entry in routes.entries_in(found, Int(place.folder)) {
      if place.route.size < layout.unit_depth
          and entry.target is :nothing
          and conventions.read(entry.name).covers.is_empty() {
        result.may_be_incomplete
      }
    }
  }

  plan = Plan(found, layout)
  Register { documents: listed, by_folder } =
    Register(found, plan.discounted_links(found), conventions)
  may_be_incomplete = listed.any(document => document.failure is not none)
    or lost_places.are_possible(found, plan.places, layout, conventions)
  var estate = Estate {
    found,
    kinds: conventions.kinds,
    documents: listed,
    may_be_incomplete,
    places: plan.places,
    by_label: Index(plan.places),
    scope: Scope([]),
    layout,
    conventions: proof_only(conventions),
  }

  for position in 0..plan.places.size {
    invariant every earlier in 0..position { estate.holds_all_at(plan, earlier) }

    estate.gather(plan, position, by_folder)
  }

  estate
}

pub fn Estate.set_scope(edit self, lines: [Line]) {
  // The units and their documents stay as they were.
  claim identical(self, Estate { ..old self, scope: @scope }), @scope.lines == lines
  claim every duty: Duty { @validities_for(duty) == (old self).validities_for(duty) }

  @scope = Scope(lines)
}

pub fn Estate.required_days(self, duty: Duty) -> List<Span> {
  claim every day: Int { timeline.is_in_any(result, day) == @requires(duty, day) }

  @scope.required_days(@places[duty.unit].above + [duty.unit], duty.kind)
}

// A day is excused only by a line for the unit, or for a place that's on the way to it.
pub proof fn only_a_line_excuses_a_day(estate: Estate, duty: Duty, day: Day) {
  require estate.has_duty(duty), not estate.requires(duty, day)
  claim any line in estate.scope.lines {
    estate.places.get(line.place) is some(place)
      and place.route.is_prefix_of(estate.places[duty.unit].route)
      and match line.rule {
        :owned => not line.span.has(day)
        :no(kind) => kind == duty.kind and line.span.has(day)
        :needs(_) => false
      }
  }
}

// Returns every kind for every unit, in order of unit.
pub fn Estate.duties(self) -> List<Duty> {
  claim @has_just(result)

  var duties = List<Duty>()
  for unit, place in @places {
    // The earlier units have all their duties.
    invariant every duty: Duty { duties.has(duty) == (duty.unit < unit and @has_duty(duty)) }

    if place.is_unit {
      added = List.filled_by(@kinds.size, kind => Duty { unit, kind })
      prove every duty: Duty {
        if duty.unit == unit and duty.kind < @kinds.size { added[duty.kind] == duty }
      }

      duties.append(added)
    }
  }

  duties
}

// Returns what the unit holds itself, after what it inherits.
pub fn Estate.evidence(self, duty: Duty) -> List<Evidence> {
  claim result == @evidence_for(duty)

  // It's all from the unit's own folders, or those of the places above it, or where they link to.
  claim every item in result {
    item.place.is_prefix_of(@places[duty.unit].route)
      and item.is_genuine(duty.kind, @documents, @found, @layout, @conventions)
  }

  var evidence = List<Evidence>()
  for place in @places[duty.unit].above + [duty.unit] {
    if @held.get((place, duty.kind)) is some(held) { evidence.extend(held) }
  }

  evidence
}

pub fn Estate.validities(self, duty: Duty) -> List<Validity> {
  claim result == @validities_for(duty)

  @evidence(duty).map(evidence => evidence.validity)
}

pub fn Estate.unit_count(self) -> Int { @places.count(place => place.is_unit) }

pub fn Estate.unit_name(self, unit: Size) -> Str { @places[unit].name }

pub fn Estate.place_names(self) -> List<Text> { @places.map(place => place.name) }

// Returns the names of the places that can't be listed, and of what can't be examined in the
// others.
pub fn Estate.unseen_names(self) -> List<Text> {
  var unseen = List<Text>()
  for place in @places {
    folder = @found.folders[place.folder]
    if folder.failure is not none { unseen.push(place.name) }
    for entry in folder.entries {
      if entry.target is :unreadable(_) { unseen.push(place.name_of(entry)) }
    }
  }

  unseen
}

pub fn Estate.document_name(self, id: DocumentId) -> Text { @relative(@documents[id].path) }

pub fn Estate.relative(self, path: Str) -> Text { @found.relative(path) }
