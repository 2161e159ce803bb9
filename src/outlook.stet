// Looks ahead to the cover that's about to run out, and to the renewals that would help most.
import ./calendar { Day, Span }
import ./estate { DocumentId, Duty, Estate }
import ./timeline { Validity, is_covered }
import ./tree { Identity }

// A certificate, and the units that a finding about it affects.
pub data Certificate { document: DocumentId, kind: Size, last_day: Day, units: List<Size> = [] }

// Returns the certificates that end in the coming days, soonest first. Each has the units that
// nothing else is sure to cover on the next day.
pub fn expirations(estate: Estate, coming: Span) -> List<Certificate> {
  var tally = Tally {}
  for duty in estate.duties() {
    last_days = ends_of_cover(estate.validities(duty), coming)
    tally.add(estate, duty, last_day => last_days.has(last_day))
  }

  tally.certificates.values().sorted_by(certificate => certificate.last_day)
}

// Returns the certificates that are worth renewing, with the most units first. A renewal that's
// filed and linked like the old one helps each unit that it reaches, if the unit lacks cover today
// or is about to.
pub fn renewals(estate: Estate, coming: Span) -> List<Certificate> {
  var tally = Tally {}
  for duty in estate.duties() {
    needed_by = first_day_in_need(estate.validities(duty), coming) else continue
    tally.add(estate, duty, last_day => last_day < needed_by)
  }

  // Of several that would help just the same units, the latest is the one to renew.
  var latest = Map<(Size, List<Size>), Certificate>()
  for _, certificate in tally.certificates {
    edit kept = latest.get_or_insert((certificate.kind, certificate.units), certificate)
    if certificate.last_day > kept.last_day { kept = copy certificate }
  }

  latest.values().sorted_by(certificate => (-certificate.units.size, certificate.last_day))
}

fn first_day_in_need(validities: [Validity], coming: Span) -> Int? {
  // Nobody is told to renew for a day that's already covered.
  claim if result is some(day) { not is_covered(validities, day) }

  if not has_cover(validities, coming.first) { return coming.first }
  (try ends_of_cover(validities, coming).min()) + 1
}

fn has_cover(validities: [Validity], day: Int) -> Bool {
  validities.any(validity => validity.sure is some(sure) and sure.has(day))
}

fn ends_of_cover(validities: [Validity], coming: Span) -> List<Day> {
  // Each day on which cover runs out is found, and there are no false alarms.
  claim every day: Day {
    result.has(day)
      == (coming.first <= day <= coming.last
        and is_covered(validities, day)
        and not is_covered(validities, day + 1))
  }

  validities
    .filter_map(validity => validity.sure?.last)
    .filter(day => coming.has(day) and not has_cover(validities, day + 1))
}

// A file counts once, however it's linked, as long as its names agree on the kind and the last day.
type Tally { certificates: Map<(Identity?, Size, Day), Certificate> = Map() }

// Counts the duty's unit under each of its certificates whose last day is of interest.
fn Tally.add(edit self, estate: Estate, duty: Duty, is_of_interest: fn(Day) -> Bool) {
  for evidence in estate.evidence(duty) {
    last_day = evidence.validity.sure?.last else continue
    if not is_of_interest(last_day) { continue }
    edit certificate = @certificates.get_or_insert(
      (estate.documents[evidence.document].identity, duty.kind, last_day),
      Certificate { document: evidence.document, kind: duty.kind, last_day },
    )
    if certificate.units.last() != duty.unit { certificate.units.push(duty.unit) }
  }
}
