// All that a survey finds.
import ./calendar { Span }
import ./estate { Duty, Estate }
import ./outlook { Certificate }
import ./timeline { Mark, Run }

// Today is the last of the required days, and the first of the coming ones.
pub data Survey {
  estate: Estate,
  required: Span,
  coming: Span,
  histories: List<History>,
  expirations: List<Certificate>,
  renewals: List<Certificate>,
}

// How one duty was met on each required day.
pub data History { duty: Duty, runs: List<Run> }

pub fn Survey.new(take estate: Estate, required: Span, coming: Span) -> Survey {
  histories = estate.duties().map(duty => {
    History { duty, runs: timeline.mark_days(required, estate.validities(duty)) }
  })

  expirations = outlook.expirations(estate, coming)
  renewals = outlook.renewals(estate, coming)
  Survey { estate, required, coming, histories, expirations, renewals }
}

pub fn Survey.is_all_clear(self) -> Bool {
  @histories.all(history => history.mark_today() is :covered) and not @estate.may_be_incomplete
}

pub fn History.mark_today(self) -> Mark {
  (@runs.last() else panic("today is a required day")).mark
}

pub fn History.day_count(self, mark: Mark) -> Int {
  @runs.sum(run => if run.mark == mark { run.span.day_count() } else { 0 })
}
