import ./evening { Appointment, RequestId }
import ./samples

// Books each request at its time in `times`, and gives each family's arrival, or "-".
fn arrivals(lines: Str, times: [Str]) -> List<Text> {
  evening = samples.small_evening(lines)
  var meetings = List<Appointment>()
  for id, text in times {
    time = clock.parse_span(text) else continue
    meetings.push(evening.appointment(RequestId(id), time.start, none))
  }

  schedule = Schedule.approve(evening, meetings) else panic("the times break a rule")
  List.filled_by(evening.families.size, id => {
    time_for(schedule, FamilyId(id)).map(time => clock.time_text(time)) else "-"
  })
}

// The family's first meeting is at 17:30, and is for its second request.
fn arrival_alone(early: Int, free: Str) -> Text {
  lines = "arrive early: {early}\nfamily: F\nfree: {free}\nAna sees: A, B"
  arrivals(lines, ["18:00-18:10", "17:30-17:40"])[0]
}

test arrival_alone {
  15, "17:00-19:00"              => "17:15"
  0, "17:00-19:00"               => "17:30"
  31, "16:00-19:00"              => "17:00"
  1440, "17:00-19:00"            => "17:00"
  15, "17:30-19:00"              => "17:30"
  15, "17:00-17:24, 17:25-19:00" => "17:25"
  15, "17:25-19:00, 17:00-17:25" => "17:15"
  15, "17:18-17:28, 17:25-19:00" => "17:18"
  15, "17:20-17:40, 18:00-19:00" => "17:20"
}

test "there's no arrival time without the line, or without a meeting" {
  people = "family: F\nAna sees: A\nfamily: G\nfree: none\nBo sees: A"
  times = ["17:30-17:40", "unmet"]
  expect arrivals(people, times) == ["-", "-"]
  expect arrivals("arrive early: 5\n" + people, times) == ["17:25", "-"]
}
