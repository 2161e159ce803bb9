// Works out which documents apply to each unit, and by what route.
import ./documents { Document }
import ./kinds { Kind }
import ./names { Conventions }
import ./places { Layout, Place, Plan }
import ./timeline { Run, Validity }
import ./tree { Tree }

pub type DocumentId = index of Estate.documents

pub type Estate {
  found: Tree,
  pub readonly kinds: List<Kind>,
  pub readonly documents: List<Document> = [],
  // Something is out of reach, and may be a whole unit that's missing from the survey.
  pub readonly may_be_incomplete: Bool = false,
  places: List<Place>,
  // What's filed at each place or linked from it, by place and kind.
  held: Map<(Size, Size), List<Evidence>> = Map(),
}

// One unit's duty to have one kind of certificate. Both are positions in the estate's lists.
pub data Duty { unit: Size, kind: Size }

// `link` is the first link on the way to the document, if there is one.
pub data Evidence { document: DocumentId, validity: Validity, link: Text?, is_inherited: Bool }

pub fn Estate.new(found: Tree, layout: Layout, conventions: Conventions) -> Estate {
  plan = Plan(found, layout)
  var estate = Estate { found, kinds: conventions.kinds, places: plan.places }
  by_folder = found.folders.map(folder => estate.register(documents.in_folder(folder, conventions)))
  for position, place in plan.places {
    for source in plan.sources(found, place) {
      for id in by_folder[Int(source.folder)] { estate.hold(position, id, source.link) }
    }
  }

  estate.may_be_incomplete = estate.documents.any(document => document.failure is not none)
    or plan.places.any(place => may_have_lost_a_place(found, place, conventions))
  estate
}

// A dangling link that isn't named like a certificate may be to a building on an unmounted disk.
fn may_have_lost_a_place(found: Tree, place: Place, conventions: Conventions) -> Bool {
  not place.is_unit and found.folders[place.folder].entries.any(entry => {
    entry.target is :nothing and conventions.read(entry.name).covers.is_empty()
  })
}

fn Estate.register(edit self, take added: List<Document>) -> List<DocumentId> {
  start = @documents.size
  @documents.append(added)
  List.filled_by(@documents.size - start, offset => DocumentId.at(@documents, start + offset))
}

fn Estate.hold(edit self, place: Size, id: DocumentId, folder_link: Text?) {
  document = @documents[id]
  for cover in document.reading.covers {
    evidence = Evidence {
      document: id,
      validity: cover.validity,
      link: folder_link else document.link,
      is_inherited: not @places[place].is_unit,
    }

    @held.get_or_insert((place, cover.kind), []).push(evidence)
  }
}

// Returns every kind for every unit, in order of unit.
pub fn Estate.duties(self) -> List<Duty> {
  var duties = List<Duty>()
  for unit, place in @places {
    if place.is_unit {
      duties.append(List.filled_by(@kinds.size, kind => Duty { unit, kind }))
    }
  }

  duties
}

// Returns what the unit holds itself, after what it inherits.
pub fn Estate.evidence(self, duty: Duty) -> List<Evidence> {
  var evidence = List<Evidence>()
  for place in @places[duty.unit].above + [duty.unit] {
    if @held.get((place, duty.kind)) is some(held) { evidence.extend(held) }
  }

  evidence
}

pub fn Estate.validities(self, duty: Duty) -> List<Validity> {
  @evidence(duty).map(evidence => evidence.validity)
}

pub fn Estate.unit_count(self) -> Int { @places.count(place => place.is_unit) }

pub fn Estate.unit_name(self, unit: Size) -> Str { @places[unit].name }

pub fn Estate.document_name(self, id: DocumentId) -> Text { @relative(@documents[id].path) }

pub fn Estate.relative(self, path: Str) -> Text { @found.relative(path) }
