import random
import ./samples

test "groups lines into sections, whatever their spacing" {
  file = "\u{FEFF}# Staff\r\nTeacher :  Ms\u{A0}Okafor \r\n\tfree: 17:00-18:00\r\n\r\nfamily: Diaz"
  expect parse(file) == [
    Section {
      kind: :teacher,
      heading: Field { line: 2, key: "Teacher", value: "Ms Okafor" },
      fields: [Field { line: 3, key: "free", value: "17:00-18:00" }],
    },
    Section { kind: :family, heading: Field { line: 5, key: "family", value: "Diaz" }, fields: [] },
  ]
}

test "a line that can't be read is named" {
  expect parse("room: A1") fails Mistake { line: 1, .. }
  expect parse("teacher: Bell\nroom A1") fails Mistake { line: 2, .. }
  expect parse("teacher: Bell\n\nroom: ") fails Mistake { line: 3, .. }
  expect parse("teacher: Bell\u{1B}[2J") fails Mistake { line: 1, .. }
  expect parse(concat(["family: Mu", [0xF1], "oz"])) fails Mistake { line: 1, .. }
}

test "a line that can't be read is reported before one that has no section" {
  expect parse("room: A1\nteacher: Bell\nroom A1") fails Mistake { line: 3, .. }
  expect parse("room: A1\nroom: A2\nteacher: Bell") fails Mistake { line: 1, .. }
}

test "a field that's missing, repeated or unknown is a mistake" {
  section = parse("teacher: Bell\nRoom: A1\nfree: none\nfree: none")[0]
  expect section.required("room").value == "A1"
  expect section.optional("minutes") is none
  expect section.required("minutes") fails Mistake { line: 1, .. }
  expect section.optional("free") fails Mistake { line: 4, .. }
  expect section.allow_only(["room"]) fails Mistake { line: 3, .. }
  section.allow_only(["room", "free"])
}

test "a list has no empty items" {
  expect Field { line: 1, key: "to", value: "A1, Main hall" }.items() == ["A1", "Main hall"]
  expect Field { line: 1, key: "to", value: "A1,, A2" }.items() fails Mistake { line: 1, .. }
}

test "a pasted name loses its direction marks" {
  expect parse("family: \u{200F}حداد\u{200E}")[0].heading.value == "حداد"
}

test "lines are numbered as an editor numbers them" {
  expect parse("teacher: Bell\r\n\r\u{C}\nroom A1") fails Mistake { line: 4, .. }
}

test "a comment is never read as part of a line, wherever it begins" (seed: u32) {
  var rng = random.new(seed), lines = samples.random_file(seed).lines().map(line => "{line}")
  at = rng.below(lines.size)
  column = if rng.chance(0.5) { lines[at].size } else { rng.between(1, lines[at].size) }
  lines[at] = lines[at][..column] + each(" # moved", "#moved", "#", "# 4", "##4", "#4 # new", "#٤")
  _ = parse(lines.join("\n")) catch e {
    expect e.line == at + 1 and e.message.contains("a comment needs its own line")
    return
  }

  panic("accepted {lines[at]}")
}

test "a number sign before a digit is allowed, on either side of the colon" {
  number = "#{each(0..10)}"
  expect parse("family: Jo\nTwin {number} sees: {number}")[0].fields
    == [Field { line: 2, key: "Twin {number} sees", value: number }]
}

const marks = ["# ", "#", "  ## ", "# # ", "\t#\u{A0}\u{200B}"]

test "whichever lines are commented out, the rest never end up under another heading" (seed: u32) {
  var rng = random.new(seed), lines = List<Text>()
  for line in samples.random_file(seed).lines() {
    lines.push(if rng.chance(0.3) { line.upper_ascii().replace(": ", " :") } else { line })
    if rng.chance(0.2) {
      lines.push(["", "# note: the family rang", "# family"][rng.below(3)])
    }
  }

  var remaining = List<Section>(), stranding = List<Int>()
  for section in parse(lines.join("\n")) {
    has_heading = rng.chance(0.7)
    fields = section.fields.filter(_ => rng.chance(if has_heading { 0.8 } else { 0.1 }))
    var gone = section.fields.filter(field => not fields.has(field))
    if has_heading {
      remaining.push(Section { ..section, fields })
    } else {
      gone.push(section.heading)
      if not fields.is_empty() { stranding.push(section.heading.line) }
    }

    for field in gone {
      lines[field.line - 1].insert(0, marks[rng.below(marks.size)])
    }
  }

  sections = parse(lines.join("\n")) catch e {
    expect e.line == stranding.first() and e.message.contains("comment out the whole section")
    return
  }

  expect sections == remaining and stranding == []
}

// The line of the mistake, if there's one, when these lines come between a family's heading and
// its request.
fn refused_line(lines: Str) -> Int? {
  _ = parse("family: Jo\n{lines}\nAna sees: Bell") catch e { return e.line }
  none
}

test refused_line {
  "# family: Sam\n# teacher: Cox\n# room: A1" => 3
  "# family: Sam # cancelled"                 => 2
  "# twins\u{2028}# family: Sam"              => 2
  "# family: Sam\nfamily: Kim"                => none
  "# family:"                                 => none
  "# the family: Sam"                         => none
}
