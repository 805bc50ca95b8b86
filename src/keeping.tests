import ./samples { small_evening }

fn kept_from(evening: Evening, lines: [Str]) -> List<Text> {
  sent = bookings.read_list("bookings: Sample\n{lines.join("\n")}", evening)
  samples.visits_text(evening, choose(evening, sent))
}

const two_families = "family: F\nAna sees: A, B\nfamily: G\nBo sees: A\n"

test "of two meetings that clash, the one that's listed first is kept" {
  evening = small_evening(two_families)
  ana = "17:00-17:10, F, Ana, A, A"
  bo = "17:09-17:19, G, Bo, A, A"
  expect kept_from(evening, [ana, bo]) == ["17:00 A", ""]
  expect kept_from(evening, [bo, ana]) == ["", "17:09 A"]
}

test "a meeting with a new room or length keeps its start, but after those that are as listed" {
  evening = small_evening(two_families)
  ana = each(
    "17:00-17:10, F, Ana, A, Gym",
    "17:00-17:05, F, Ana, A, A",
    "17:00-17:10, F, Ana, A, A, I",
  )
  expect kept_from(evening, [ana, "17:10-17:20, G, Bo, A, A"]) == ["17:00 A", "17:10 A"]
  expect kept_from(evening, [ana, "17:05-17:15, G, Bo, A, A"]) == ["", "17:05 A"]
}

test "a time that the evening doesn't offer isn't kept" {
  evening = small_evening("step: 5\n{two_families}", free: [("A", "17:00-18:00")])
  time = each("5:00-5:10", "17:01-17:11", "17:55-18:05", "17:55-18:00", "23:59-24:00")
  expect kept_from(evening, ["{time}, G, Bo, A, A"]) == ["", ""]
}

test "walks and separate households count, and withdrawn or unmet lines hold no time" {
  evening = small_evening("{two_families}apart from: F")
  lines = [
    "17:00-17:10, H, Cy, A, A",
    "unmet, G, Bo, A",
    "17:00-17:10, F, Ana, A, A",
    "17:11-17:21, F, Ana, B, B",
  ]
  expect kept_from(evening, lines) == ["17:00 A", ""]
  expect kept_from(evening, [
    "17:00-17:10, F, Ana, A, A",
    "17:30-17:40, G, Bo, A, A",
    "18:00-18:10, F, Ana, B, B",
  ]) == ["17:00 A", "17:30 A"]
}

test "a kept start has the listed interpreter, or else the first who can do it" {
  evening = small_evening("""
    interpreter: H
      speaks: Farsi
    interpreter: I
      speaks: Urdu
      free: 17:00-18:00
    interpreter: J
      speaks: Urdu
    interpreter: K
      speaks: Urdu
    family: F
      language: Urdu
      Ana sees: A
    """)
  expect kept_from(evening, ["17:00-17:10, F, Ana, A, Gym, k"]) == ["17:00 A with K"]
  expect kept_from(evening, ["17:00-17:10, F, Ana, A, A{each("", ", H", ", Gone")}"])
    == ["17:00 A with I"]
  expect kept_from(evening, ["18:00-18:10, F, Ana, A, A, I"]) == ["18:00 A with J"]
}
