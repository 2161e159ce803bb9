// All that a survey finds.
import ./calendar { Span }
import ./estate { Duty, Estate }
import ./outlook { Certificate, NewNeed }
import ./timeline { Mark, Run, Validity }

// Today is the last of the surveyed days, and the first of the coming ones.
pub type Survey {
  pub readonly estate: Estate,
  pub readonly surveyed: Span,
  pub readonly coming: Span,
  pub readonly expirations: List<Certificate>,
  pub readonly new_needs: List<NewNeed>,
  pub readonly renewals: List<Certificate>,
  histories: List<History>,
}
  claim @estate.has_just(@histories.map(history => history.duty))
  claim every history in @histories {
    timeline.are_marks_of(
      history.runs,
      @surveyed,
      history.required,
      @estate.validities_for(history.duty),
    )
  }
  claim every history in @histories {
    every day: Int {
      timeline.is_in_any(history.required, day) == @estate.requires(history.duty, day)
    }
  }
  claim outlook.are_expirations(@expirations, @estate, @coming)
  claim outlook.are_new_needs(@new_needs, @estate, @coming)
  claim outlook.are_renewals(@renewals, @estate, @coming)

// How one duty was met on each surveyed day.
data History { duty: Duty, runs: List<Run>, required: ProofOnly<List<Span>> }

fn History.new(estate: Estate, duty: Duty, surveyed: Span) -> History {
  required = estate.required_days(duty)
  runs = timeline.mark_days(surveyed, required, estate.validities(duty))
  History { duty, runs, required: proof_only(required) }
}

pub fn Survey.new(take estate: Estate, surveyed: Span, coming: Span) -> Survey {
  claim identical(result.estate, old estate), result.surveyed == surveyed, result.coming == coming

  histories = estate.duties().map(duty => History(estate, duty, surveyed))
  expirations = outlook.expirations(estate, coming)
  new_needs = outlook.new_needs(estate, coming)
  renewals = outlook.renewals(estate, coming)
  Survey { estate, surveyed, coming, histories, expirations, new_needs, renewals }
}

// A required day's mark goes by the documents alone, so it's the one that it has with no scope.
pub spec fn Survey.mark(self, duty: Duty, day: Int) -> Mark {
  if not @estate.requires(duty, day) { return :not_required }
  timeline.mark_on(@estate.validities_for(duty), day)
}

// Every unit is covered today for every kind that it needs, and no unit can have been missed.
pub spec fn Survey.deserves_all_clear(self) -> Bool {
  not @estate.may_be_incomplete and every duty: Duty {
    if @estate.has_duty(duty) and @estate.requires(duty, @surveyed.last) {
      @mark(duty, @surveyed.last) == :covered
    }
  }
}

pub fn Survey.is_all_clear(self) -> Bool {
  claim result == @deserves_all_clear()

  // Each history ends with today's mark.
  prove every history in @histories {
    history.runs.last()?.mark == @mark(history.duty, @surveyed.last)
  } by {
    history_adds_up(self, history)
  }

  @histories.all(history => history.mark_today() is :covered | :not_required)
    and not @estate.may_be_incomplete
}

// One kind's row of the summary.
pub data Totals {
  required_today: Int = 0,
  covered_today: Int = 0,
  covered_days: Int = 0,
  uncovered_days: Int = 0,
  unknown_days: Int = 0,
  not_required_days: Int = 0,
}

spec fn Survey.days_marked(self, duty: Duty, mark: Mark) -> Int {
  range_list(@surveyed.first, @surveyed.last + 1).count(day => @mark(duty, day) == mark)
}

pub fn Survey.totals(self, kind: Size) -> Totals {
  // By the claim on Survey, this has the kind's duty for each unit, once.
  spec duties = @histories.filter(history => history.duty.kind == kind).map(history => history.duty)
  claim result.required_today == duties.count(duty => @estate.requires(duty, @surveyed.last))
  claim result.covered_today == duties.count(duty => @mark(duty, @surveyed.last) == :covered)
  claim result.covered_days == duties.sum(duty => @days_marked(duty, :covered))
  claim result.uncovered_days == duties.sum(duty => @days_marked(duty, :uncovered))
  claim result.unknown_days == duties.sum(duty => @days_marked(duty, :unknown))
  claim result.not_required_days == duties.sum(duty => @days_marked(duty, :not_required))

  var totals = Totals {}
  for history in @histories {
    if history.duty.kind != kind { continue }
    proof history_adds_up(self, history)
    if history.mark_today() is not :not_required { totals.required_today += 1 }
    if history.mark_today() is :covered { totals.covered_today += 1 }
    totals.covered_days += history.day_count(:covered)
    totals.uncovered_days += history.day_count(:uncovered)
    totals.unknown_days += history.day_count(:unknown)
    totals.not_required_days += history.day_count(:not_required)
  }

  totals
}

proof fn history_adds_up(findings: Survey, history: History) {
  require findings.histories.has(history)
  claim history.runs.last()?.mark == findings.mark(history.duty, findings.surveyed.last)
  claim every mark: Mark {
    history.runs.sum(run => if run.mark == mark { run.span.day_count() } else { 0 })
      == findings.days_marked(history.duty, mark)
  }

  validities = findings.estate.validities_for(history.duty)
  timeline.runs_add_up(history.runs, findings.surveyed, history.required, validities)
  prove every day: Int {
    timeline.mark_within(history.required, validities, day) == findings.mark(history.duty, day)
  }
}

// Required days on which a unit isn't sure to have been covered.
pub data Gap { duty: Duty, run: Run }

// Returns the gaps in order of unit, kind and day.
pub fn Survey.gaps(self) -> List<Gap> {
  // A required day that isn't covered is in exactly one gap, and no other day is in any.
  claim every duty: Duty {
    every day: Int {
      is_missed = @estate.has_duty(duty)
        and @surveyed.has(day)
        and @estate.requires(duty, day)
        and @mark(duty, day) != :covered
      result.count(gap => gap.duty == duty and gap.run.span.has(day))
        == if is_missed { 1 } else { 0 }
    }
  }

  claim every gap in result {
    every day in gap.run.span.first..=gap.run.span.last { gap.run.mark == @mark(gap.duty, day) }
  }

  var gaps = List<Gap>()
  for done, history in @histories {
    invariant every duty: Duty {
      every day: Int {
        is_missed = @histories[..done].any(earlier => earlier.duty == duty)
          and @surveyed.has(day)
          and @estate.requires(duty, day)
          and @mark(duty, day) != :covered
        gaps.count(gap => gap.duty == duty and gap.run.span.has(day))
          == if is_missed { 1 } else { 0 }
      }
    }

    gaps.append(
      history.gaps(proof_only(@surveyed), proof_only(@estate.validities_for(history.duty)))
    )
  }

  gaps
}

fn History.gaps(self, surveyed: ProofOnly<Span>, validities: ProofOnly<[Validity]>) -> List<Gap> {
  proved require timeline.are_marks_of(@runs, surveyed, @required, validities)
  claim every gap in result {
    gap.duty == @duty and every day in gap.run.span.first..=gap.run.span.last {
      gap.run.mark == timeline.mark_within(@required, validities, day)
    }
  }

  claim every duty: Duty {
    every day: Int {
      is_missed = duty == @duty
        and surveyed.has(day)
        and timeline.mark_within(@required, validities, day) is :uncovered | :unknown
      result.count(gap => gap.duty == duty and gap.run.span.has(day))
        == if is_missed { 1 } else { 0 }
    }
  }

  @runs.filter(run => run.mark is :uncovered | :unknown).map(run => Gap { duty: @duty, run })
}

fn History.mark_today(self) -> Mark { (@runs.last() else panic("today is a surveyed day")).mark }

fn History.day_count(self, mark: Mark) -> Int {
  @runs.sum(run => if run.mark == mark { run.span.day_count() } else { 0 })
}
