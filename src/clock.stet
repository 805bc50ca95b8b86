// Times of day, in whole minutes.

pub const minutes_per_day = 24 * 60

// A time of day, counted from midnight.
pub type Time = Int where 0 <= it <= minutes_per_day

// A length of time.
pub type Minutes = Int where 0 <= it <= minutes_per_day

// The end isn't part of a span, so one span can start as another ends.
pub data Span { start: Time, end: Time } where start < end

pub fn Span.overlaps(self, other: Span) -> Bool { @start < other.end and other.start < @end }

pub fn Span.covers(self, other: Span) -> Bool { @start <= other.start and other.end <= @end }

pub fn Span.minutes(self) -> Minutes { @end - @start }

pub fn Span.text(self) -> Text { "{time_text(@start)}-{time_text(@end)}" }

pub fn time_text(time: Time) -> Text { "{(time / 60).zero_pad(2)}:{(time % 60).zero_pad(2)}" }

// Reads a time on the 24-hour clock, such as 9:05 or 17:30.
fn parse_time(text: Str) -> Time? {
  (hour_text, some(minute_text)) = text.trim().cut(':') else return none
  if hour_text.size > 2 or minute_text.size != 2 { return none }

  hour = try hour_text.parse_digits(10)
  minute = try minute_text.parse_digits(10)
  if hour > 24 or minute > 59 { return none }
  Time.of(hour * 60 + minute)
}

// Reads a span such as 17:00-18:30. A word processor may have turned its hyphen into a dash.
pub fn parse_span(text: Str) -> Span? {
  plain = text.replace("–", "-")
  (start_text, some(end_text)) = plain.cut('-') else return none
  start = try parse_time(start_text)
  end = try parse_time(end_text)
  if start < end { Span { start, end } } else { none }
}

pub spec fn includes(spans: [Span], minute: Int) -> Bool {
  any span in spans { span.start <= minute < span.end }
}

// In order, and with a gap between any two.
pub spec fn is_spaced(spans: [Span]) -> Bool {
  every i in 0..spans.size {
    every j in 0..i { spans[j].end < spans[i].start }
  }
}

// Sorts the spans, and joins those that touch or overlap, so that a meeting can run across a join.
pub fn merge(spans: [Span]) -> List<Span> {
  claim is_spaced(result)
  claim every minute: Int { includes(result, minute) == includes(spans, minute) }

  sorted = spans.sorted_by(span => span.start)
  var merged = List<Span>()
  for at, span in sorted {
    invariant every done in merged {
      every later in sorted[at..] { done.start <= later.start }
    }

    invariant every minute: Int { includes(merged, minute) == includes(sorted[..at], minute) }

    if merged.last() is some(last) and span.start <= last.end {
      merged[merged.size - 1] = Span { start: last.start, end: max(last.end, span.end) }
    } else {
      merged.push(span)
    }
  }

  merged
}

// The parts of the spans that are also in `others`. Both lists have to be in order.
pub fn intersect(spans: [Span], others: [Span]) -> List<Span> {
  var common = List<Span>()
  for span in spans {
    for other in others {
      if span.overlaps(other) {
        common.push(Span { start: max(span.start, other.start), end: min(span.end, other.end) })
      }
    }
  }

  common
}

// Takes the time from `start` to `end` out of the spans. Those two may lie outside the day.
pub fn take_out(edit spans: List<Span>, start: Int, end: Int) {
  for at in reverse 0..spans.size {
    span = spans[at]
    if span.end <= start { break }
    if end <= span.start { continue }

    _ = spans.remove(at)
    if end < span.end { spans.insert(at, Span { start: end, end: span.end }) }
    if span.start < start { spans.insert(at, Span { start: span.start, end: start }) }
  }
}
