// All that a survey finds.
import ./calendar { Span }
import ./estate { Duty, Estate }
import ./outlook { Certificate }
import ./timeline { Mark, Run, Validity }

// Today is the last of the surveyed days, and the first of the coming ones.
pub type Survey {
  pub readonly estate: Estate,
  pub readonly surveyed: Span,
  pub readonly coming: Span,
  pub readonly expirations: List<Certificate>,
  pub readonly renewals: List<Certificate>,
  histories: List<History>,
}
  claim @estate.has_just(@histories.map(history => history.duty))
  claim every history in @histories {
    timeline.are_marks_of(history.runs, @surveyed, @estate.validities_for(history.duty))
  }
  claim outlook.are_expirations(@expirations, @estate, @coming)
  claim outlook.are_renewals(@renewals, @estate, @coming)

// How one duty was met on each surveyed day.
data History { duty: Duty, runs: List<Run> }

pub fn Survey.new(take estate: Estate, surveyed: Span, coming: Span) -> Survey {
  claim identical(result.estate, old estate), result.surveyed == surveyed, result.coming == coming

  histories = estate.duties().map(duty => {
    History { duty, runs: timeline.mark_days(surveyed, estate.validities(duty)) }
  })

  expirations = outlook.expirations(estate, coming)
  renewals = outlook.renewals(estate, coming)
  Survey { estate, surveyed, coming, histories, expirations, renewals }
}

pub spec fn Survey.mark(self, duty: Duty, day: Int) -> Mark {
  timeline.mark_on(@estate.validities_for(duty), day)
}

// Every unit is covered today for every kind, and no unit can have been missed.
pub spec fn Survey.deserves_all_clear(self) -> Bool {
  not @estate.may_be_incomplete and every duty: Duty {
    if @estate.has_duty(duty) { @mark(duty, @surveyed.last) == :covered }
  }
}

pub fn Survey.is_all_clear(self) -> Bool {
  claim result == @deserves_all_clear()

  @histories.all(history => history.mark_today() is :covered) and not @estate.may_be_incomplete
}

// One kind's row of the summary.
pub data Totals {
  units: Int = 0,
  covered_today: Int = 0,
  covered_days: Int = 0,
  uncovered_days: Int = 0,
  unknown_days: Int = 0,
}

spec fn Survey.days_marked(self, duty: Duty, mark: Mark) -> Int {
  timeline.days_marked(@estate.validities_for(duty), @surveyed.first, @surveyed.last, mark)
}

pub fn Survey.totals(self, kind: Size) -> Totals {
  // By the claim on Survey, this has the kind's duty for each unit, once.
  spec duties = @histories.filter(history => history.duty.kind == kind).map(history => history.duty)
  claim result.units == duties.size
  claim result.covered_today == duties.count(duty => @mark(duty, @surveyed.last) == :covered)
  claim result.covered_days == duties.sum(duty => @days_marked(duty, :covered))
  claim result.uncovered_days == duties.sum(duty => @days_marked(duty, :uncovered))
  claim result.unknown_days == duties.sum(duty => @days_marked(duty, :unknown))

  var totals = Totals {}
  for history in @histories {
    if history.duty.kind != kind { continue }
    proof timeline.runs_add_up(history.runs, @surveyed, @estate.validities_for(history.duty))
    totals.units += 1
    if history.mark_today() is :covered { totals.covered_today += 1 }
    totals.covered_days += history.day_count(:covered)
    totals.uncovered_days += history.day_count(:uncovered)
    totals.unknown_days += history.day_count(:unknown)
  }

  totals
}

// Days on which a unit isn't sure to have been covered.
pub data Gap { duty: Duty, run: Run }

// Returns the gaps in order of unit, kind and day.
pub fn Survey.gaps(self) -> List<Gap> {
  // A required day that isn't covered is in exactly one gap, and no other day is in any.
  claim every duty: Duty {
    every day: Int {
      is_missed = @estate.has_duty(duty) and @surveyed.has(day) and @mark(duty, day) != :covered
      result.count(gap => gap.duty == duty and gap.run.span.has(day))
        == if is_missed { 1 } else { 0 }
    }
  }

  claim every gap in result {
    every day in gap.run.span.first..=gap.run.span.last { gap.run.mark == @mark(gap.duty, day) }
  }

  var gaps = List<Gap>()
  for done, history in @histories {
    invariant every duty: Duty {
      every day: Int {
        is_missed = @histories[..done].any(earlier => earlier.duty == duty)
          and @surveyed.has(day)
          and @mark(duty, day) != :covered
        gaps.count(gap => gap.duty == duty and gap.run.span.has(day))
          == if is_missed { 1 } else { 0 }
      }
    }

    gaps.append(
      history.gaps(proof_only(@surveyed), proof_only(@estate.validities_for(history.duty)))
    )
  }

  gaps
}

fn History.gaps(self, surveyed: ProofOnly<Span>, validities: ProofOnly<[Validity]>) -> List<Gap> {
  proved require timeline.are_marks_of(@runs, surveyed, validities)
  claim every gap in result {
    gap.duty == @duty and every day in gap.run.span.first..=gap.run.span.last {
      gap.run.mark == timeline.mark_on(validities, day)
    }
  }

  claim every duty: Duty {
    every day: Int {
      is_missed =
        duty == @duty and surveyed.has(day) and timeline.mark_on(validities, day) != :covered
      result.count(gap => gap.duty == duty and gap.run.span.has(day))
        == if is_missed { 1 } else { 0 }
    }
  }

  @runs.filter(run => run.mark != :covered).map(run => Gap { duty: @duty, run })
}

fn History.mark_today(self) -> Mark { (@runs.last() else panic("today is a surveyed day")).mark }

fn History.day_count(self, mark: Mark) -> Int {
  @runs.sum(run => if run.mark == mark { run.span.day_count() } else { 0 })
}
