// Looks ahead to the cover that's about to run out or to be needed, and to the renewals that would
// help most.
import ./calendar { Day, Span }
import ./estate { DocumentId, Duty, Estate, Evidence }
import ./timeline { Validity, is_covered, is_in_any }
import ./tree { Identity }

// A certificate, and the units that a finding about it affects.
pub data Certificate { document: DocumentId, kind: Size, last_day: Day, units: List<Size> = [] }

// Why a unit is counted under a certificate.
type Concern = expiry | renewal

// The kind is required on this day, and nothing is sure to cover it.
pub spec fn lacks_cover(estate: Estate, duty: Duty, day: Int) -> Bool {
  estate.requires(duty, day) and not is_covered(estate.validities_for(duty), day)
}

spec fn runs_out(estate: Estate, duty: Duty, coming: Span, day: Int) -> Bool {
  coming.first <= day <= coming.last
    and is_covered(estate.validities_for(duty), day)
    and lacks_cover(estate, duty, day + 1)
}

// Cover is lacking today or is about to be, and a certificate with this last day ends before that.
spec fn is_worth_renewing(estate: Estate, duty: Duty, coming: Span, last_day: Int) -> Bool {
  (any day in coming.first..=coming.last + 1 { lacks_cover(estate, duty, day) })
    and every day in coming.first..=last_day { not lacks_cover(estate, duty, day) }
}

// A file counts once, however it's linked, as long as its names agree on the kind and the last day.
data Key { identity: Identity?, kind: Size, last_day: Day }

spec fn identity_of(estate: Estate, id: DocumentId) -> Identity? {
  (try estate.documents.get(Int(id))).identity
}

spec fn Certificate.key(self, estate: Estate) -> Key {
  Key { identity: identity_of(estate, @document), kind: @kind, last_day: @last_day }
}

spec fn is_evidence_of(estate: Estate, key: Key, evidence: Evidence) -> Bool {
  evidence.validity.sure?.last == key.last_day
    and identity_of(estate, evidence.document) == key.identity
}

spec fn reaches(estate: Estate, key: Key, duty: Duty) -> Bool {
  duty.kind == key.kind
    and any evidence in estate.evidence_for(duty) { is_evidence_of(estate, key, evidence) }
}

spec fn affects(estate: Estate, coming: Span, concern: Concern, key: Key, unit: Size) -> Bool {
  duty = Duty { unit, kind: key.kind }
  estate.has_duty(duty) and reaches(estate, key, duty) and match concern {
    :expiry => runs_out(estate, duty, coming, key.last_day)
    :renewal => is_worth_renewing(estate, duty, coming, key.last_day)
  }
}

spec fn is_rising(units: [Size]) -> Bool {
  every i in 0..units.size {
    every j in i + 1..units.size { units[i] < units[j] }
  }
}

// The list has just the units that the certificate affects, once each, and there's at least one.
spec fn are_affected(
  estate: Estate,
  coming: Span,
  concern: Concern,
  key: Key,
  units: [Size],
) -> Bool {
  not units.is_empty() and is_rising(units) and every unit: Size {
    units.has(unit) == affects(estate, coming, concern, key, unit)
  }
}

spec fn Certificate.is_right(self, estate: Estate, coming: Span, concern: Concern) -> Bool {
  are_affected(estate, coming, concern, @key(estate), @units)
}

// Returns the certificates that end in the coming days, soonest first. Each has the units that
// need the kind on the next day, and that nothing else is sure to cover then.
pub fn expirations(estate: Estate, coming: Span) -> List<Certificate> {
  claim are_expirations(result, estate, coming)

  counted = tally(estate, coming, :expiry)
  prove every duty: Duty {
    every day: Day {
      if estate.has_duty(duty) and runs_out(estate, duty, coming, day) {
        any key: Key {
          key.kind == duty.kind
            and key.last_day == day
            and affects(estate, coming, :expiry, key, duty.unit)
        }
      }
    }
  } by {
    some_certificate_ends(estate, coming, duty, day)
  }

  listed = counted.values().sorted_by(certificate => certificate.last_day)
  prove every key: Key {
    every unit: Size {
      if affects(estate, coming, :expiry, key, unit) {
        any certificate in listed {
          certificate.kind == key.kind
            and certificate.last_day == key.last_day
            and certificate.units.has(unit)
        }
      }
    }
  }

  listed
}

// When cover runs out, it's because one of the unit's certificates ends.
proof fn some_certificate_ends(estate: Estate, coming: Span, duty: Duty, day: Day) {
  require estate.has_duty(duty), runs_out(estate, duty, coming, day)
  claim any key: Key {
    key.kind == duty.kind
      and key.last_day == day
      and affects(estate, coming, :expiry, key, duty.unit)
  }

  ending = estate.evidence_for(duty)
    .first_where(evidence => evidence.validity.sure is some(sure) and sure.last == day)
  prove ending is not none
  if ending is some(evidence) {
    key = Key { identity: identity_of(estate, evidence.document), kind: duty.kind, last_day: day }

    prove is_evidence_of(estate, key, evidence)
    prove affects(estate, coming, :expiry, key, duty.unit)
  }
}

pub spec fn are_expirations(listed: [Certificate], estate: Estate, coming: Span) -> Bool {
  opaque

  // No cover that's still needed runs out without a warning.
  is_complete = every duty: Duty {
    every day: Day {
      if estate.has_duty(duty) and runs_out(estate, duty, coming, day) {
        any certificate in listed {
          certificate.kind == duty.kind
            and certificate.last_day == day
            and certificate.units.has(duty.unit)
        }
      }
    }
  }

  is_complete
    and (every certificate in listed { certificate.is_right(estate, coming, :expiry) })
    and every at in 1..listed.size { listed[at - 1].last_day <= listed[at].last_day }
}

// The units that need a kind from this day, and have no sure cover then.
pub data NewNeed { first_day: Day, kind: Size, units: List<Size> }

spec fn is_new_need(estate: Estate, duty: Duty, coming: Span, day: Int) -> Bool {
  estate.has_duty(duty)
    and coming.first < day <= coming.last
    and lacks_cover(estate, duty, day)
    and not estate.requires(duty, day - 1)
}

// Returns what's newly required from tomorrow on, in order of day and kind.
pub fn new_needs(estate: Estate, coming: Span) -> List<NewNeed> {
  claim are_new_needs(result, estate, coming)

  needs_by_day(estate, coming)
    .map(((first_day, kind), units) => NewNeed { first_day, kind, units })
    .sorted_by(need => (need.first_day, need.kind))
}

// The units that newly need a kind, by day and kind.
type Needs = Map<(Day, Size), List<Size>>

spec fn has_need(needs: Needs, duty: Duty, day: Day) -> Bool {
  needs.get((day, duty.kind)) is some(units) and units.has(duty.unit)
}

spec fn rise_to(needs: Needs, last_unit: Int) -> Bool {
  every _, units in needs {
    is_rising(units) and units.last() is some(last) and last <= last_unit
  }
}

fn needs_by_day(estate: Estate, coming: Span) -> Needs {
  claim every _, units in result { not units.is_empty() and is_rising(units) }
  claim every duty: Duty {
    every day: Day {
      has_need(result, duty, day) == is_new_need(estate, duty, coming, day)
    }
  }

  var needs = Needs()
  duties = estate.duties()
  for done, duty in duties {
    invariant every other: Duty {
      every day: Day {
        has_need(needs, other, day)
          == (duties[..done].has(other) and is_new_need(estate, other, coming, day))
      }
    }

    add_needs(edit needs, duty, days_of_new_need(estate, duty, coming))
  }

  needs
}

fn add_needs(edit needs: Needs, duty: Duty, days: [Day]) {
  proved require rise_to(needs, duty.unit)
  claim rise_to(needs, duty.unit)
  claim every other: Duty {
    every day: Day {
      has_need(needs, other, day)
        == (has_need(old needs, other, day) or (other == duty and days.has(day)))
    }
  }

  for day in days {
    edit units = needs.get_or_insert((day, duty.kind), [])
    if units.last() != duty.unit { units.push(duty.unit) }
  }
}

pub spec fn are_new_needs(listed: [NewNeed], estate: Estate, coming: Span) -> Bool {
  opaque

  is_complete = every duty: Duty {
    every day: Day {
      if is_new_need(estate, duty, coming, day) {
        any need in listed {
          need.kind == duty.kind and need.first_day == day and need.units.has(duty.unit)
        }
      }
    }
  }

  is_complete
    and (every need in listed {
      not need.units.is_empty() and is_rising(need.units) and every unit in need.units {
        is_new_need(estate, Duty { unit, kind: need.kind }, coming, need.first_day)
      }
    })
    and every at in 1..listed.size {
      (listed[at - 1].first_day, listed[at - 1].kind) < (listed[at].first_day, listed[at].kind)
    }
}

fn days_of_new_need(estate: Estate, duty: Duty, coming: Span) -> List<Day> {
  proved require estate.has_duty(duty)
  claim every day: Day { result.has(day) == is_new_need(estate, duty, coming, day) }

  // Most duties don't begin in these days, and gathering their documents would be slow.
  if not estate.required_days(duty).any(span => coming.has(span.first)) { return [] }
  Standing(estate, duty).new_needs(coming.first + 1, coming.last)
}

// A unit that has all it needs today is warned of each coming day on which it won't, by an
// expiration before that day or by a new need that's no later.
pub proof fn no_lack_without_a_warning(
  estate: Estate,
  coming: Span,
  expiring: [Certificate],
  needs: [NewNeed],
  duty: Duty,
  day: Day,
) {
  require are_expirations(expiring, estate, coming), are_new_needs(needs, estate, coming)
  require estate.has_duty(duty), not lacks_cover(estate, duty, coming.first)
  require coming.has(day), lacks_cover(estate, duty, day)
  claim (any certificate in expiring {
    certificate.kind == duty.kind
      and certificate.units.has(duty.unit)
      and certificate.last_day < day
  })
    or any need in needs {
      need.kind == duty.kind and need.units.has(duty.unit) and need.first_day <= day
    }

  decreases day - coming.first

  if lacks_cover(estate, duty, day - 1) {
    no_lack_without_a_warning(estate, coming, expiring, needs, duty, day - 1)
  }
}

// Returns the certificates that are worth renewing, with the most units first. A renewal that's
// filed and linked like the old one helps each unit that it reaches, if the unit lacks cover today
// or is about to.
pub fn renewals(estate: Estate, coming: Span) -> List<Certificate> {
  claim are_renewals(result, estate, coming)

  latest_of_each_group(tally(estate, coming, :renewal))
    .sorted_by(certificate => (-certificate.units.size, certificate.last_day))
}

pub spec fn are_renewals(listed: [Certificate], estate: Estate, coming: Span) -> Bool {
  opaque

  // One that would help a unit is left out only for one that's no older, and helps the same units.
  is_complete = every key: Key {
    every unit: Size {
      if affects(estate, coming, :renewal, key, unit) {
        any certificate in listed {
          certificate.kind == key.kind
            and certificate.last_day >= key.last_day
            and are_affected(estate, coming, :renewal, key, certificate.units)
        }
      }
    }
  }

  is_complete
    and (every certificate in listed { certificate.is_right(estate, coming, :renewal) })
    and every i in 0..listed.size {
      every j in i..listed.size { listed[i].units.size >= listed[j].units.size }
    }
}

// Of several that would help just the same units, the latest is the one to renew.
fn latest_of_each_group(counted: Tally) -> List<Certificate> {
  claim every kept in result {
    any _, certificate in counted { certificate == kept }
  }

  claim every _, certificate in counted {
    any kept in result {
      kept.kind == certificate.kind
        and kept.units == certificate.units
        and kept.last_day >= certificate.last_day
    }
  }

  var latest = Map<(Size, List<Size>), Certificate>()
  for _, certificate in counted {
    invariant every group, kept in latest {
      group == (kept.kind, kept.units) and any _, other in counted { other == kept }
    }

    invariant every key, other in counted {
      _rest.has(key)
        or (latest.get((other.kind, other.units)) is some(kept) and kept.last_day >= other.last_day)
    }

    edit kept = latest.get_or_insert((certificate.kind, certificate.units), certificate)
    if certificate.last_day > kept.last_day { kept = copy certificate }
  }

  latest.values()
}

fn first_day_in_need(estate: Estate, duty: Duty, coming: Span) -> Int? {
  // It's the first required day without cover, from today through the day after the coming ones.
  claim match result {
    some(day) => coming.first <= day <= coming.last + 1
      and lacks_cover(estate, duty, day)
      and every earlier in coming.first..day { not lacks_cover(estate, duty, earlier) }
    none => every day in coming.first..=coming.last + 1 { not lacks_cover(estate, duty, day) }
  }

  standing = Standing(estate, duty)
  if standing.lacks_cover(coming.first) { return coming.first }
  onsets = standing.ends_of_cover(coming).map(day => day + 1)
    + standing.new_needs(coming.first + 1, coming.last + 1).map(day => Int(day))
  proof lack_has_an_onset(estate, duty, coming.first, (onsets.min() else coming.last + 2) - 1)
  onsets.min()
}

// A unit only comes to lack cover where that runs out, or where the kind is newly required.
proof fn lack_has_an_onset(estate: Estate, duty: Duty, first: Int, last: Int) {
  require first <= last, not lacks_cover(estate, duty, first)
  require every day in first + 1..=last {
    if lacks_cover(estate, duty, day) { lacks_cover(estate, duty, day - 1) }
  }

  claim every day in first..=last { not lacks_cover(estate, duty, day) }
  decreases last - first

  if last > first { lack_has_an_onset(estate, duty, first, last - 1) }
}

// When a unit needs a kind, and what it has of that kind.
data Standing { required: List<Span>, validities: List<Validity> }

fn Standing.new(estate: Estate, duty: Duty) -> Standing {
  claim result.validities == estate.validities_for(duty)
  claim every day: Int {
    is_in_any(result.required, day) == estate.requires(duty, day)
  }

  Standing { required: estate.required_days(duty), validities: estate.validities(duty) }
}

fn Standing.is_required(self, day: Int) -> Bool { @required.any(span => span.has(day)) }

fn Standing.lacks_cover(self, day: Int) -> Bool {
  claim result == (is_in_any(@required, day) and not is_covered(@validities, day))

  @is_required(day)
    and not @validities.any(validity => validity.sure is some(sure) and sure.has(day))
}

fn Standing.ends_of_cover(self, coming: Span) -> List<Day> {
  // Each day on which cover runs out is found, and there are no false alarms.
  claim every day: Day {
    result.has(day)
      == (coming.has(day)
        and is_covered(@validities, day)
        and is_in_any(@required, day + 1)
        and not is_covered(@validities, day + 1))
  }

  @validities
    .filter_map(validity => validity.sure?.last)
    .filter(day => coming.has(day) and @lacks_cover(day + 1))
}

// Returns the days from `first` through `last` on which the kind becomes required, without cover.
fn Standing.new_needs(self, first: Int, last: Int) -> List<Day> {
  claim every day: Day {
    result.has(day)
      == (first <= day <= last
        and is_in_any(@required, day)
        and not is_in_any(@required, day - 1)
        and not is_covered(@validities, day))
  }

  @required
    .map(span => span.first)
    .filter(day => first <= day <= last and not @is_required(day - 1) and @lacks_cover(day))
}

type Tally = Map<Key, Certificate>

spec fn is_counted(counted: Tally, key: Key, unit: Size) -> Bool {
  counted.get(key) is some(certificate) and certificate.units.has(unit)
}

spec fn is_in_order(counted: Tally, estate: Estate, last_unit: Int) -> Bool {
  every key, certificate in counted {
    certificate.key(estate) == key
      and is_rising(certificate.units)
      and certificate.units.last() is some(last)
      and last <= last_unit
  }
}

// Counts each unit under each of its certificates that's of concern.
fn tally(estate: Estate, coming: Span, concern: Concern) -> Tally {
  claim every key, certificate in result {
    certificate.key(estate) == key and are_affected(estate, coming, concern, key, certificate.units)
  }

  claim every key: Key {
    every unit: Size {
      if affects(estate, coming, concern, key, unit) { is_counted(result, key, unit) }
    }
  }

  var counted = Tally()
  duties = estate.duties()
  for done, duty in duties {
    invariant is_in_order(counted, estate, if done == 0 { 0 } else { duties[done - 1].unit })
    invariant every key: Key {
      every unit: Size {
        is_counted(counted, key, unit)
          == (duties[..done].has(Duty { unit, kind: key.kind })
            and affects(estate, coming, concern, key, unit))
      }
    }

    count_duty(edit counted, estate, coming, concern, duty)
  }

  counted
}

fn count_duty(edit counted: Tally, estate: Estate, coming: Span, concern: Concern, duty: Duty) {
  proved require estate.has_duty(duty), is_in_order(counted, estate, duty.unit)
  claim is_in_order(counted, estate, duty.unit)
  claim every key: Key {
    every unit: Size {
      is_counted(counted, key, unit)
        == (is_counted(old counted, key, unit)
          or (unit == duty.unit
            and key.kind == duty.kind
            and affects(estate, coming, concern, key, unit)))
    }
  }

  match concern {
    :expiry => {
      last_days = Standing(estate, duty).ends_of_cover(coming)
      count_unit(edit counted, estate, duty, last_day => last_days.has(last_day))
    }
    :renewal => {
      needed_by = first_day_in_need(estate, duty, coming) else return
      count_unit(edit counted, estate, duty, last_day => last_day < needed_by)
    }
  }
}

// Counts the duty's unit under each of its certificates whose last day is of interest.
fn count_unit(edit counted: Tally, estate: Estate, duty: Duty, is_of_interest: fn(Day) -> Bool) {
  proved require is_in_order(counted, estate, duty.unit)
  claim is_in_order(counted, estate, duty.unit)
  claim every key: Key {
    every unit: Size {
      is_counted(counted, key, unit)
        == (is_counted(old counted, key, unit)
          or (unit == duty.unit and reaches(estate, key, duty) and is_of_interest(key.last_day)))
    }
  }

  held = estate.evidence(duty)
  for done, evidence in held {
    invariant is_in_order(counted, estate, duty.unit)
    invariant every key: Key {
      every unit: Size {
        is_counted(counted, key, unit)
          == (is_counted(old counted, key, unit)
            or (unit == duty.unit
              and key.kind == duty.kind
              and is_of_interest(key.last_day)
              and any earlier in held[..done] { is_evidence_of(estate, key, earlier) }))
      }
    }

    last_day = evidence.validity.sure?.last else continue
    if not is_of_interest(last_day) { continue }
    edit certificate = counted.get_or_insert(
      Key { identity: estate.documents[evidence.document].identity, kind: duty.kind, last_day },
      Certificate { document: evidence.document, kind: duty.kind, last_day },
    )
    if certificate.units.last() != duty.unit { certificate.units.push(duty.unit) }
  }
}
