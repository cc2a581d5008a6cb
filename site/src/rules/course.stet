// The country that a race is flown over.
import ./design { Design }
import ./layout { Layout }
import ./plan { Plan, Sketch }
import ./plan_code { code_of, codes_differ }
import ./plane { Point, point }

pub type Course = valley | village | corners | moor | made(Design)

pub const the_four: List<Course> = [:valley, :village, :corners, :moor]

pub fn Course.title(self) -> Text {
  match self {
    :valley => "The Long Valley"
    :village => "The Village"
    :corners => "Four Corners"
    :moor => "Falcon Moor"
    :made(design) => design.name.text
  }
}

pub fn Course.blurb(self) -> Str? {
  match self {
    :valley => "Wide, easy bends."
    :village => "Close lofts, and no room to turn."
    :corners => "Every ring is on a bend."
    :moor => "Cross its circle at the right time."
    :made(_) => none
  }
}

// What the course's record is saved under. A player's course goes by its layout, and not its name.
pub fn Course.key(self) -> Text {
  match self {
    :valley => "valley"
    :village => "village"
    :corners => "corners"
    :moor => "moor"
    :made(design) => code_of(design.plan)
  }
}

// No player's layout is one of the four's, whose trucks face between the maker's steps.
pub spec fn are_laid_out_alike(a: Course, b: Course) -> Bool {
  if a is :made(one) and b is :made(other) { one.plan == other.plan } else { a == b }
}

pub proof fn keys_go_by_layout(a: Course, b: Course) {
  claim (a.key() == b.key()) == are_laid_out_alike(a, b)

  if a is :made(one) and b is :made(other) { codes_differ(one.plan, other.plan) }
}

// This picks the fields and woods that the course is drawn over.
pub table scenery_of(course: Course) -> Int {
  :valley  => 0
  :village => 1
  :corners => 2
  :moor    => 3
  :made(_) => players_scenery
}

pub const players_scenery = 4

pub fn Course.layout(self) -> Layout {
  match self {
    :valley => valley
    :village => village
    :corners => corners
    :moor => moor
    :made(design) => design.plan.sketch.layout()
  }
}

// A good line round the course.
pub fn Course.marks(self) -> List<Point> {
  match self {
    :valley => [
      point(550.0, 780.0), point(890.0, 720.0), point(1170.0, 600.0), point(1260.0, 380.0),
      point(970.0, 220.0), point(690.0, 360.0), point(220.0, 400.0),
    ]
    :village => [
      point(500.0, 330.0), point(760.0, 250.0), point(1050.0, 330.0), point(1120.0, 620.0),
      point(880.0, 760.0), point(560.0, 760.0), point(380.0, 560.0), point(750.0, 490.0),
    ]
    :corners => [
      point(680.0, 710.0), point(1130.0, 790.0), point(1260.0, 520.0), point(1110.0, 120.0),
      point(760.0, 270.0), point(210.0, 190.0), point(90.0, 540.0), point(110.0, 800.0),
    ]
    :moor => [
      point(270.0, 800.0), point(750.0, 950.0), point(1100.0, 830.0), point(1320.0, 370.0),
      point(1100.0, 170.0), point(760.0, 400.0), point(460.0, 410.0), point(370.0, 140.0),
    ]
    :made(_) => []
  }
}

const valley = Layout {
  truck: point(110.0, 800.0),
  heading: -0.15,
  lofts: [
    point(480.0, 850.0), point(880.0, 660.0), point(1260.0, 590.0),
    point(1020.0, 150.0), point(620.0, 360.0), point(230.0, 200.0),
  ],
}

const village = Layout {
  truck: point(110.0, 520.0),
  heading: -0.3,
  lofts: [
    point(500.0, 370.0), point(1000.0, 400.0), point(560.0, 710.0), point(750.0, 240.0),
    point(740.0, 510.0), point(900.0, 720.0),
  ],
}

// A leader that's left alone flies round the map's edge. Marigold stands a little in from its
// corner, or that would bring enough birds home for bronze.
const corners = Layout {
  truck: point(330.0, 520.0),
  heading: 0.2,
  lofts: [
    point(1220.0, 180.0), point(200.0, 820.0), point(700.0, 340.0), point(180.0, 180.0),
    point(1220.0, 820.0), point(740.0, 680.0),
  ],
}

const moor = Layout {
  truck: point(110.0, 520.0),
  heading: 0.15,
  lofts: [
    point(720.0, 500.0), point(1060.0, 170.0), point(1090.0, 820.0), point(370.0, 810.0),
    point(340.0, 190.0), point(1230.0, 490.0),
  ],
  falcon: point(720.0, 500.0),
}

// The plan that the maker starts from.
pub fn copy_of(course: Course) -> Plan {
  if course is :made(design) { return design.plan }
  Plan.of(Sketch.of_layout(course.layout())) else panic("one of the four breaks the limits")
}
