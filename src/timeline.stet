// Marks each required day as covered, uncovered or unknown.
import ./calendar { Day, Span }

// The days that a document is sure to cover, and all the days that it might cover.
pub data Validity { sure: Span?, possible: Span }

pub fn Validity.doubted(self) -> Validity { Validity { ..self, sure: none } }

// `not_required` stands for a day that has no mark.
pub type Mark = covered | uncovered | unknown | not_required

// Consecutive days that have the same mark.
pub data Run { span: Span, mark: Mark }

pub spec fn is_covered(validities: [Validity], day: Int) -> Bool {
  any validity in validities {
    validity.sure is some(span) and span.first <= day <= span.last
  }
}

spec fn might_be_covered(validities: [Validity], day: Int) -> Bool {
  any validity in validities { validity.possible.first <= day <= validity.possible.last }
}

// The mark that README.md gives a required day.
pub spec fn mark_on(validities: [Validity], day: Int) -> Mark {
  if is_covered(validities, day) { return :covered }
  if might_be_covered(validities, day) { :unknown } else { :uncovered }
}

pub spec fn mark_within(required: [Span], validities: [Validity], day: Int) -> Mark {
  if is_in_any(required, day) { mark_on(validities, day) } else { :not_required }
}

pub spec fn days_marked(
  required: [Span],
  validities: [Validity],
  first: Int,
  last: Int,
  mark: Mark,
) -> Int {
  range_list(first, last + 1).count(day => mark_within(required, validities, day) == mark)
}

// The runs follow one another from `first` through `last`, and neighbors have different marks.
spec fn are_consecutive(runs: [Run], first: Int, last: Int) -> Bool {
  if runs.is_empty() { return last == first - 1 }
  runs[0].span.first == first
    and runs[runs.size - 1].span.last == last
    and every at in 1..runs.size {
      runs[at].span.first == runs[at - 1].span.last + 1 and runs[at].mark != runs[at - 1].mark
    }
}

spec fn have_right_marks(runs: [Run], required: [Span], validities: [Validity]) -> Bool {
  every run in runs {
    every day in run.span.first..=run.span.last {
      run.mark == mark_within(required, validities, day)
    }
  }
}

// The runs give each surveyed day its right mark, once and in order.
pub spec fn are_marks_of(
  runs: [Run],
  surveyed: Span,
  required: [Span],
  validities: [Validity],
) -> Bool {
  opaque
  are_consecutive(runs, surveyed.first, surveyed.last)
    and have_right_marks(runs, required, validities)
    and every day: Int {
      runs.count(run => run.span.has(day)) == if surveyed.has(day) { 1 } else { 0 }
    }
}

// The lengths of the runs with a mark add up to the number of days that should have it.
pub proof fn runs_add_up(runs: [Run], surveyed: Span, required: [Span], validities: [Validity]) {
  require are_marks_of(runs, surveyed, required, validities)
  claim every mark: Mark {
    runs.sum(run => if run.mark == mark { run.span.day_count() } else { 0 })
      == days_marked(required, validities, surveyed.first, surveyed.last, mark)
  } by {
    consecutive_runs_add_up(runs, surveyed.first, surveyed.last, required, validities, mark)
  }
}

proof fn consecutive_runs_add_up(
  runs: [Run],
  first: Int,
  last: Int,
  required: [Span],
  validities: [Validity],
  mark: Mark,
) {
  require are_consecutive(runs, first, last), have_right_marks(runs, required, validities)
  claim first <= last + 1
  claim runs.sum(run => if run.mark == mark { run.span.day_count() } else { 0 })
    == days_marked(required, validities, first, last, mark)

  if runs.last() is some(run) {
    consecutive_runs_add_up(
      runs[..runs.size - 1],
      first,
      run.span.first - 1,
      required,
      validities,
      mark,
    )
    prove days_marked(required, validities, run.span.first, last, mark)
      == if run.mark == mark { run.span.day_count() } else { 0 }
  }
}

pub spec fn is_in_any(spans: [Span], day: Int) -> Bool {
  any span in spans { span.first <= day <= span.last }
}

// Returns the surveyed days in order, as the longest runs that have one mark.
pub fn mark_days(surveyed: Span, required: [Span], validities: [Validity]) -> List<Run> {
  // Every surveyed day is marked exactly once, and no other day is marked.
  claim every day: Int {
    result.count(run => run.span.has(day)) == if surveyed.has(day) { 1 } else { 0 }
  }

  claim every run in result {
    every day in run.span.first..=run.span.last {
      (run.mark == :not_required) != is_in_any(required, day) and match run.mark {
        :not_required => true
        :covered => is_covered(validities, day)
        :unknown => not is_covered(validities, day) and might_be_covered(validities, day)
        :uncovered => not is_covered(validities, day) and not might_be_covered(validities, day)
      }
    }
  }

  claim are_marks_of(result, surveyed, required, validities)

  sure = validities.filter_map(validity => validity.sure).sorted_by(span => span.first)
  possible = validities.map(validity => validity.possible).sorted_by(span => span.first)
  sweep(surveyed, required.sorted_by(span => span.first), sure, possible)
}

spec fn is_in_order(spans: [Span]) -> Bool {
  every i in 0..spans.size {
    every j in i..spans.size { spans[i].first <= spans[j].first }
  }
}

spec fn mark_of(required: [Span], sure: [Span], possible: [Span], day: Int) -> Mark {
  if not is_in_any(required, day) {
    :not_required
  } else if is_in_any(sure, day) {
    :covered
  } else if is_in_any(possible, day) {
    :unknown
  } else {
    :uncovered
  }
}

fn sweep(surveyed: Span, required: [Span], sure: [Span], possible: [Span]) -> List<Run> {
  proved require is_in_order(required), is_in_order(sure), is_in_order(possible)
  claim every day: Int {
    result.count(run => run.span.has(day)) == if surveyed.has(day) { 1 } else { 0 }
  }

  claim every run in result {
    every day in run.span.first..=run.span.last {
      run.mark == mark_of(required, sure, possible, day)
    }
  }

  claim are_consecutive(result, surveyed.first, surveyed.last)

  var runs = List<Run>(), first: Int = surveyed.first
  var required_ended: Size = 0, sure_ended: Size = 0, possible_ended: Size = 0
  while first <= surveyed.last {
    // The surveyed days before `first` are marked once each, and no others are marked yet.
    invariant every day: Int {
      runs.count(run => run.span.has(day)) == if surveyed.first <= day < first { 1 } else { 0 }
    }

    invariant first <= surveyed.last + 1, are_consecutive(runs, surveyed.first, first - 1)

    needed = stretch_from(first, required, edit required_ended)
    surely = stretch_from(first, sure, edit sure_ended)
    possibly = stretch_from(first, possible, edit possible_ended)
    mark: Mark = if not needed.is_inside {
      :not_required
    } else if surely.is_inside {
      :covered
    } else if possibly.is_inside {
      :unknown
    } else {
      :uncovered
    }

    last = min(
      min(surveyed.last, needed.last),
      if surely.is_inside { surely.last } else { min(surely.last, possibly.last) },
    )
    if runs.last() is some(previous) and previous.mark == mark {
      runs[runs.size - 1] = Run { span: Span { first: previous.span.first, last }, mark }
    } else {
      runs.push(Run { span: Span { first, last }, mark })
    }

    first = last + 1
  }

  runs
}

// Returns the days that are in some of `spans` and none of `removed`.
pub fn without(spans: [Span], removed: [Span]) -> List<Span> {
  claim every day: Int {
    is_in_any(result, day) == (is_in_any(spans, day) and not is_in_any(removed, day))
  }

  offered = spans.sorted_by(span => span.first)
  barred = removed.sorted_by(span => span.first)
  var kept = List<Span>(), first: Int = calendar.all_time.first
  var offered_ended: Size = 0, barred_ended: Size = 0
  while first <= calendar.all_time.last {
    invariant every day: Int {
      is_in_any(kept, day)
        == (day < first and is_in_any(offered, day) and not is_in_any(barred, day))
    }

    offer = stretch_from(first, offered, edit offered_ended)
    bar = stretch_from(first, barred, edit barred_ended)
    last = min(offer.last, bar.last)
    if offer.is_inside and not bar.is_inside { kept.push(Span { first, last }) }
    first = last + 1
  }

  kept
}

// Days up to `last` that are all inside some spans, or all outside them.
data Stretch { is_inside: Bool, last: Day }

spec fn have_ended(spans: [Span], count: Int, day: Int) -> Bool {
  count <= spans.size and every i in 0..count { spans[i].last < day }
}

// `ended` counts the leading spans that are over, so that a sweep passes each of them only once.
fn stretch_from(first: Day, spans: [Span], edit ended: Size) -> Stretch {
  proved require is_in_order(spans), have_ended(spans, ended, first)
  claim have_ended(spans, ended, first), first <= result.last
  claim every day in first..=result.last { is_in_any(spans, day) == result.is_inside }

  while ended < spans.size and spans[ended].last < first { ended += 1 }

  next = spans.get(ended) else return Stretch { is_inside: false, last: calendar.all_time.last }
  if next.first <= first {
    Stretch { is_inside: true, last: next.last }
  } else {
    Stretch { is_inside: false, last: next.first - 1 }
  }
}
