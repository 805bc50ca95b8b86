import ./clock { Span }
import ./evening { InterpreterId, RequestId }
import ./reader

const school = """
  evening: Spring
    hours: 00:00-02:00
    minutes: 10
    walking: 3
  teacher: Okafor
    room: A1
  teacher: Bell
    room: A2
    free: 00:00-01:30
  interpreter: Amal
    speaks: Arabic
    free: 00:00-01:00
  interpreter: Rosa
    speaks: Spanish
  family: Diaz
    Ana sees: Okafor, Bell
  family: Cole
    free: 00:00-01:40
    apart from: Diaz
    Ana sees: Okafor
  family: Haddad
    language: Arabic
    Nour sees: Okafor
  family: Saleh
    language: Arabic
    Omar sees: Bell
  """

type Asked = diaz_okafor | diaz_bell | cole_okafor | haddad_okafor | saleh_bell

const amal = InterpreterId(0)
const rosa = InterpreterId(1)

fn at(start: Int, asked: Asked, interpreter: InterpreterId? = none) -> Appointment {
  evening = reader.read_evening(school) catch _ { panic("the school is valid") }
  request = evening.requests[Int(asked)]
  Appointment {
    request: RequestId(Int(asked)),
    family: request.family,
    teacher: request.teacher,
    room: evening.teachers[request.teacher].room,
    interpreter,
    time: Span { start, end: start + 10 },
  }
}

fn is_approved(meetings: [Appointment]) -> Bool { is_valid(reader.read_evening(school), meetings) }

test "nothing is booked twice" {
  expect not is_approved([at(0, :diaz_bell), at(30, :diaz_bell)])
}

test "a teacher's meetings can touch but not overlap" {
  expect is_approved([at(0, :diaz_okafor), at(10, :haddad_okafor, amal)])
  expect not is_approved([at(0, :diaz_okafor), at(9, :haddad_okafor, amal)])
}

test "families and interpreters need time to walk" {
  expect is_approved([at(0, :diaz_okafor), at(13, :diaz_bell)])
  expect not is_approved([at(0, :diaz_okafor), at(12, :diaz_bell)])
  expect is_approved([at(13, :haddad_okafor, amal), at(0, :saleh_bell, amal)])
  expect not is_approved([at(12, :haddad_okafor, amal), at(0, :saleh_bell, amal)])
}

test "a separate household can't come just after the other's visit, or during a gap in it" {
  expect is_approved([at(0, :diaz_bell), at(15, :cole_okafor)])
  expect not is_approved([at(0, :diaz_bell), at(14, :cole_okafor)])
  expect not is_approved([at(0, :diaz_bell), at(30, :cole_okafor), at(60, :diaz_okafor)])
}

test "everyone has to be free for the whole meeting" {
  expect is_approved([at(80, :diaz_bell)]) and not is_approved([at(81, :diaz_bell)])
  expect is_approved([at(90, :cole_okafor)]) and not is_approved([at(91, :cole_okafor)])
  expect is_approved([at(50, :saleh_bell, amal)]) and not is_approved([at(51, :saleh_bell, amal)])
}

test "an interpreter comes when needed, and speaks the language" {
  expect not is_approved([at(0, :saleh_bell)])
  expect not is_approved([at(0, :saleh_bell, rosa)])
  expect not is_approved([at(0, :diaz_bell, amal)])
}

test "a meeting can't be cut short, moved or given to another family" {
  meeting = at(0, :diaz_bell)
  expect not is_approved([Appointment { ..meeting, time: Span { start: 0, end: 9 } }])
  expect not is_approved([Appointment { ..meeting, room: at(0, :diaz_okafor).room }])
  expect not is_approved([Appointment { ..meeting, family: at(0, :cole_okafor).family }])
}

test "a meeting starts on a step, counted from the opening time, and ends by closing time" {
  evening = Evening { ..reader.read_evening(school), hours: Span { start: 7, end: 62 }, step: 5 }
  starts =
    List.filled_by(80, start => start).filter(start => is_valid(evening, [at(start, :diaz_bell)]))
  expect starts == [7, 12, 17, 22, 27, 32, 37, 42, 47, 52]
}
