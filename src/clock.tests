test "reads spans as people type them" {
  expect parse_span("17:00-18:30") == Span { start: 1020, end: 1110 }
  expect parse_span("9:05 – 24:00") == Span { start: 545, end: 1440 }
}

test "refuses what isn't a span" {
  text = each(
    "",
    "17:00",
    "17-18",
    "17:0-18:00",
    "17:60-19:00",
    "23:00-24:01",
    "18:00-17:00",
    "17:00-17:00",
    "+7:00-18:00",
    "5:00pm-6:00pm",
    "17:00-18:00-19:00",
  )
  expect parse_span(text) is none
}

// The reader's proof takes `parse_span` on trust, so this tries every time that can be typed.
test "every hour and minute is read as that time, or refused" {
  for hour in 0..100 {
    for minute in 0..100 {
      time = hour * 60 + minute
      is_real = minute < 60 and time <= 1440
      for typed in ["{hour}:{minute.zero_pad(2)}", "{hour.zero_pad(2)}:{minute.zero_pad(2)}"] {
        expect parse_span("{typed}-24:00")?.start
          == if is_real and time < 1440 { time } else { none }
        expect parse_span("00:00-{typed}")?.end == if is_real and time > 0 { time } else { none }
      }
    }
  }
}

test "a span reads back from its text" (span: Span) { expect parse_span(span.text()) == span }

fn has_minute(spans: [Span], minute: Int) -> Bool {
  spans.any(span => span.start <= minute < span.end)
}

test "merging keeps the same minutes, in order and with a gap between spans" (spans: List<Span>) {
  merged = merge(spans)
  for minute in 0..minutes_per_day {
    expect has_minute(merged, minute) == has_minute(spans, minute)
  }

  for at in 1..merged.size { expect merged[at - 1].end < merged[at].start }
}

test "intersecting and taking out agree with a look at each minute" (
  ours: List<Span>,
  theirs: List<Span>,
  busy: Span,
) {
  var left = intersect(merge(ours), merge(theirs))
  take_out(edit left, busy.start, busy.end)
  for minute in 0..minutes_per_day {
    is_common = has_minute(ours, minute) and has_minute(theirs, minute)
    expect has_minute(left, minute) == (is_common and not has_minute([busy], minute))
  }

  expect left == merge(left)
}
