// The country that a race is flown over: one of the four presets, or a course that a player made.
import ./design { Design }
import ./layout { Layout }
import ./plan { Plan, Sketch }
import ./plane { Point }
import ./presets { Preset }

pub type Course = valley | village | corners | moor | made(Design)

pub const the_four: List<Course> = [:valley, :village, :corners, :moor]

// Every player's course is drawn over the same fields, which are none of the four's.
pub const players_scenery = 4

pub fn Course.preset(self) -> read Preset {
  proved require self is not :made(_)

  match self {
    :valley => presets.valley
    :village => presets.village
    :corners => presets.corners
    :moor => presets.moor
    :made(_) => panic("a player's course has no preset")
  }
}

pub fn Course.title(self) -> Text {
  if self is :made(design) { design.name.text } else { @preset().title }
}

pub fn Course.blurb(self) -> Str? {
  if self is :made(_) { none } else { @preset().blurb }
}

pub fn Course.scenery(self) -> Int {
  if self is :made(_) { players_scenery } else { @preset().scenery }
}

pub fn Course.layout(self) -> Layout {
  if self is :made(design) { design.plan.sketch.layout() } else { @preset().layout }
}

pub fn Course.marks(self) -> List<Point> {
  if self is :made(_) { [] } else { @preset().marks }
}

// The plan that the maker starts from.
pub fn copy_of(course: Course) -> Plan {
  if course is :made(design) { return design.plan }
  Plan.of(Sketch.of_layout(course.layout())) else panic("one of the four breaks the limits")
}
