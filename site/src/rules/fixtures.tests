// The courses and the flights that several files' tests share. None of them needs the page.
import ./course { Course }
import ./design { Design, Name }
import ./layout { Layout }
import ./pilot { Pilot }
import ./plan_code { read_code }
import ./plane { Point, distance, point }
import ./race { Race }

pub fn design_of(name: Str, code: Str) -> Design {
  Design {
    name: Name.of(name) else panic("bad name"),
    plan: read_code(code) else panic("bad code"),
  }
}

// The Long Valley, with Marigold moved to (720, 850), which is as near to Poppy as it may stand.
pub const tight_valley_code = "110.800_345_480.850_720.850_1260.590_1020.150_620.360_230.200_none"

// The lofts are all far to the east, so a turn near the truck is in open country.
pub const open_code = "200.500_0_1020.200_1260.200_1020.500_1260.500_1020.800_1260.800_none"

pub fn open_course() -> Course { :made(design_of("Open", open_code)) }

// These are at the limits. The truck faces into a corner or an edge, and the lofts are as far out
// or as tight as they can be. The falcon's circle touches two edges, or runs over the truck.
pub const awkward_codes: List<Text> = [
  "100.100_225_340.140_1260.140_140.860_1260.860_700.860_700.140_none",
  "1300.500_0_140.140_380.140_620.140_140.380_380.380_620.380_none",
  "100.500_180_340.500_580.500_820.500_1060.500_1260.140_1260.860_350.500",
  "700.900_90_140.140_140.380_140.620_140.860_1260.140_1260.860_250.250",
]

pub fn awkward_courses() -> List<Course> {
  awkward_codes.map(code => Course.made(design_of("Awkward", code)))
}

// On The Long Valley, a leader that makes for this from the start flies straight over Poppy.
pub const past_poppy = point(1300.0, 950.0)

// One that has nearly reached Poppy has to turn hard for this, and so sends strangers down there.
pub const careless_target = point(100.0, 990.0)

// Flies on to that time: straight for 5 seconds, hard left for 2, and then straight.
pub fn scatter_until(edit race: Race, seconds: Int) {
  while race.steps < seconds * 30 {
    race.step(if 150 <= race.steps < 210 { :bank(-1.0) } else { :straight })
  }
}

// That same flight on the open course, this many seconds in.
pub fn open_race_at(seconds: Int) -> Race {
  var race = Race(open_course())
  scatter_until(edit race, seconds)
  race
}

// The race that the demonstration shows, flown to its end.
pub fn piloted_race(course: Course) -> Race {
  var race = Race(course), pilot = Pilot()
  while not race.is_over() { race.step(pilot.steer(race)) }
  race
}

// This measures the layout that would be flown, as a ruler would.
pub fn is_fit_to_fly(layout: Layout) -> Bool {
  places = layout.lofts[..] + [layout.truck]
  room_around(layout.truck) >= 100.0
    and layout.lofts.all(loft => room_around(loft) >= 140.0)
    and (layout.falcon is none or room_around(layout.falcon else layout.truck) >= 250.0)
    and places.all(place => places.count(other => distance(place, other) < 240.0) == 1)
}

fn room_around(place: Point) -> F64 {
  min(min(place.x, 1400.0 - place.x), min(place.y, 1000.0 - place.y))
}
