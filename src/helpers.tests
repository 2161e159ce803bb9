import time
import ./calendar { Day, Span, day_text }

pub fn day(text: Str) -> Day {
  (time.Date.parse(text) else panic("not a date")).day_number()
}

pub fn span_text(span: Span) -> Text {
  if span == calendar.all_time { return "always" }
  if span.first == span.last {
    day_text(span.first)
  } else {
    "{day_text(span.first)}..{day_text(span.last)}"
  }
}
