import ./evening { Appointment, RequestId }
import ./samples

// Books each request at its time in `times`, and gives each family's arrival, or "-".
fn arrivals(lines: Str, times: [Str]) -> List<Text> {
  evening = samples.small_evening(lines)
  var meetings = List<Appointment>()
  for id, text in times {
    time = clock.parse_span(text) else continue
    meetings.push(evening.appointment(RequestId(id), time.start, none))
  }

  schedule = Schedule.approve(evening, meetings) else panic("the times break a rule")
  List.filled_by(evening.families.size, id => {
    time_for(schedule, FamilyId(id)).map(time => clock.time_text(time)) else "-"
  })
}

// The family's first meeting is at 17:30, and is for its second request.
fn arrival_alone(early: Int, free: Str) -> Text {
  lines = "arrive early: {early}\nfamily: F\nfree: {free}\nAna sees: A, B"
  arrivals(lines, ["18:00-18:10", "17:30-17:40"])[0]
}

test arrival_alone {
  15, "17:00-19:00"              => "17:15"
  0, "17:00-19:00"               => "17:30"
  31, "16:00-19:00"              => "17:00"
  1440, "17:00-19:00"            => "17:00"
  15, "17:30-19:00"              => "17:30"
  15, "17:00-17:24, 17:25-19:00" => "17:25"
  15, "17:25-19:00, 17:00-17:25" => "17:15"
  15, "17:18-17:28, 17:25-19:00" => "17:18"
  15, "17:20-17:40, 18:00-19:00" => "17:20"
}

test "there's no arrival time without the line, or without a meeting" {
  people = "family: F\nAna sees: A\nfamily: G\nfree: none\nBo sees: A"
  times = ["17:30-17:40", "unmet"]
  expect arrivals(people, times) == ["-", "-"]
  expect arrivals("arrive early: 5\n" + people, times) == ["17:25", "-"]
}

// Jo's meetings run from 17:20 to 17:50. Kim is apart from nobody, and starts when Sam does.
fn arrivals_after_jo(separation: Int, sam: Str) -> List<Text> {
  (jo_asks, sam_asks) = each(("apart from: Sam", ""), ("", "apart from: Jo"))
  lines = """
    arrive early: 15
    separation: {separation}
    family: Jo
      {jo_asks}
      Ana sees: A, B
    family: Sam
      {sam_asks}
      Ana sees: A
    family: Kim
      Bo sees: C
    """
  arrivals(lines, ["17:40-17:50", "17:20-17:30", sam, sam])
}

test "a household isn't asked to come until one that it's apart from has had time to leave" {
  expect arrivals_after_jo(5, "17:55-18:05") == ["17:05", "17:55", "17:40"]
  expect arrivals_after_jo(0, "17:50-18:00") == ["17:05", "17:50", "17:35"]
  expect arrivals_after_jo(5, "18:09-18:19") == ["17:05", "17:55", "17:54"]
  expect arrivals_after_jo(5, "18:11-18:21") == ["17:05", "17:56", "17:56"]
}

test "a household that's apart from several waits for the last of those that come before it" {
  lines = """
    arrive early: 1440
    family: Sam
      apart from: Jo, Kim, Lee, Max
      Ana sees: A
    family: Jo
      Ana sees: A
    family: Kim
      Ana sees: A
    family: Lee
      Ana sees: A
    family: Max
      free: none
      Ana sees: A
    """
  expect arrivals(lines, ["18:00-18:10", "17:30-17:40", "17:10-17:20", "18:40-18:50", "unmet"])
    == ["17:45", "17:00", "17:00", "18:15", "-"]
}
