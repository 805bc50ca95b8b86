// Reads the "family" sections: each household, its requests, and those that it's apart from.

import ../clock { Span }
import ../evening { Family, FamilyId, LanguageId, Request, TeacherId }
import ../meaning
import ../outline { Field, Section }
import ../spelling
import ./name_table { NameTable }
import ./values

// Returns the child's name, if this is a line such as "Linh sees: Ms Okafor".
fn child_named_by(field: Field) -> Str? {
  (child, some(verb)) = field.key.cut_last(' ') else return none
  if verb.equals_no_case_ascii("sees") { child } else { none }
}

const family_keys: List<Str> = ["free", "language", "apart from"]

fn read_family(section: Section, hours: Span, edit languages: NameTable) -> Family {
  claim (old languages.typed).is_prefix_of(languages.typed)
  claim if succeeds {
    meaning.gives_family(section, hours, languages.typed, result)
  }

  for field in section.fields {
    if child_named_by(field) is none and not field.has_key_in(family_keys) {
      // A request's key varies with the child, so the message gives its form.
      fail field.unexpected(family_keys + ["CHILD sees"])
    }
  }

  language = section.optional("language").map(field => values.read_name(field))
  Family {
    name: values.read_name(section.heading),
    language: if language is some(name) and not values.says_none(name) {
      LanguageId(languages.find_or_add(name))
    } else {
      none
    },
    free: values.read_free(section, hours),
  }
}

fn read_requests(section: Section, family: FamilyId, teachers: NameTable) -> List<Request> {
  claim if succeeds { meaning.has_each_once(result) }
  claim if succeeds { meaning.has_one_child_each(result) }
  claim if succeeds {
    every request: Request {
      result.has(request)
        == (request.family == family
          and any field in section.fields { meaning.asks_for(field, teachers.typed, request) })
    }
  }

  var requests = List<Request>(), asked = Set<(Text, TeacherId)>()
  for field in section.fields {
    invariant every request in requests {
      asked.has((spelling.name_key(request.child), request.teacher))
    }

    child = child_named_by(field) else continue
    if child.has(',') {
      fail field.mistake("a child's name can't have a comma in it: write one line for each child")
    }

    names = field.items()
    spec earlier = requests
    for at, name in names {
      invariant every request: Request {
        requests.has(request)
          == (earlier.has(request)
            or (request.family == family and request.child == child and any done in names[..at] {
              meaning.is_named(teachers.typed, Int(request.teacher), done)
            }))
      }

      teacher = TeacherId(teachers.find(name, field))
      if not asked.add((spelling.name_key(child), teacher)) {
        fail field.mistake("{child} already has a request for {name}")
      }

      requests.push(Request { family, child, teacher })
    }
  }

  // If a "family:" line were followed by nothing, its requests were probably left out by mistake.
  if requests.is_empty() {
    fail section.heading.mistake("this family needs a line such as \"Linh sees: Ms Okafor\"")
  }

  requests
}

fn read_separate(
  section: Section,
  family: FamilyId,
  families: NameTable,
) -> List<(FamilyId, FamilyId)> {
  claim if succeeds {
    every pair: (FamilyId, FamilyId) {
      result.has(pair)
        == (pair.0 == family
          and families.typed.get(Int(pair.1)) is some(name)
          and meaning.lists(section, "apart from", name))
    }
  }

  field = section.optional("apart from") else return []
  others = families.find_all(field).map(at => FamilyId(at))
  if others.has(family) { fail field.mistake("a family can't be apart from itself") }
  others.map(other => (family, other))
}

pub data Households {
  families: List<Family>,
  requests: List<Request>,
  separate: List<(FamilyId, FamilyId)>,
}

pub fn read_households(
  sections: [Section],
  hours: Span,
  teachers: NameTable,
  edit languages: NameTable,
) -> Households {
  claim (old languages.typed).is_prefix_of(languages.typed)
  claim if succeeds {
    meaning.gives_families(sections, hours, languages.typed, result.families)
  }

  claim if succeeds {
    meaning.gives_requests(sections, teachers.typed, result.requests)
  }

  claim if succeeds { meaning.gives_pairs(sections, result.separate) }
  claim if succeeds {
    meaning.has_no_repeats(result.families.map(family => family.name))
  }

  names = NameTable.of_headings("family", sections)
  var families = List<Family>(), requests = List<Request>()
  var separate = List<(FamilyId, FamilyId)>()
  for index, section in sections {
    invariant meaning.gives_families(sections[..index], hours, languages.typed, families)
    invariant meaning.has_each_once(requests) and meaning.has_one_child_each(requests)
    invariant every request: Request {
      requests.has(request)
        == (Int(request.family) < index and meaning.is_asked(sections, teachers.typed, request))
    }

    invariant every pair: (FamilyId, FamilyId) {
      separate.has(pair)
        == (Int(pair.0) < index and meaning.asks_to_be_apart(sections, pair.0, pair.1))
    }

    families.push(read_family(section, hours, edit languages))
    requests.append(read_requests(section, FamilyId(index), teachers))
    separate.append(read_separate(section, FamilyId(index), names))
  }

  Households { families, requests, separate }
}
