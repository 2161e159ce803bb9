// So few days make spans touch and overlap often.
type NearDay = Int where 0 <= it <= 20

const always: List<Span> = [calendar.all_time]

fn between(a: Day, b: Day) -> Span { Span { first: min(a, b), last: max(a, b) } }

test "with no documents, all of time is one gap" {
  expect mark_days(calendar.all_time, always, [])
    == [Run { span: calendar.all_time, mark: :uncovered }]
}

test "a renewal on the next day leaves no gap, and one a day later does" {
  spans = [between(11, 30), between(0, 4), between(5, 9)]
  expect mark_days(between(2, 20), always, spans.map(span => Validity {
    sure: span,
    possible: span,
  }))
    == [
      Run { span: between(2, 9), mark: :covered },
      Run { span: between(10, 10), mark: :uncovered },
      Run { span: between(11, 20), mark: :covered },
    ]
}

test "the runs match a calendar that's painted a day at a time" (
  documents: List<(NearDay, NearDay, Bool)>,
  excused: List<(NearDay, NearDay)>,
) {
  var painted = List.filled(21, Mark.uncovered), validities = List<Validity>()
  for (a, b, is_sure) in documents {
    span = between(a, b)
    validities.push(Validity { sure: if is_sure { span } else { none }, possible: span })
    for day in span.first..=span.last {
      if painted[day] != :covered {
        painted[day] = if is_sure { :covered } else { :unknown }
      }
    }
  }

  expect_painted(mark_days(between(3, 17), always, validities), painted[3..18])

  for (a, b) in excused {
    for day in min(a, b)..=max(a, b) { painted[day] = :not_required }
  }

  required = without(always, excused.map(((a, b)) => between(a, b)))
  expect_painted(mark_days(between(3, 17), required.reversed(), validities), painted[3..18])
}

fn expect_painted(runs: [Run], painted: [Mark]) {
  expect runs.flat_map(run => List.filled(run.span.day_count(), run.mark)) == painted
  for i in 1..runs.size { expect runs[i - 1].mark != runs[i].mark }
}

test "spans lose just the days that are removed, however they overlap" {
  expect without([between(5, 9), between(0, 6)], [between(8, 20), between(2, 3), between(3, 3)])
    == [between(0, 1), between(4, 6), between(7, 7)]
  expect without([calendar.all_time], [calendar.all_time]).is_empty()
}
