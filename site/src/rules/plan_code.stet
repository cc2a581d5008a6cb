// A layout as a line of text. It's what a link carries, and what a layout's record is kept under.
import ./plan { Bearing, Coordinate, Plan, Sketch, Spot }

// The truck, its bearing, the six lofts and the falcon, as in "110.800_345_480.850_…_none". The
// falcon is there even when it's off, so that a code that's been cut short is no layout's.
pub fn code_of(plan: Plan) -> Text { fields_of(plan.sketch).join("_") }

fn fields_of(sketch: Sketch) -> List<Text> {
  [a, b, c, d, e, f] = sketch.lofts
  [
    spell(sketch.truck),
    "{sketch.bearing}",
    spell(a),
    spell(b),
    spell(c),
    spell(d),
    spell(e),
    spell(f),
    if sketch.falcon is some(center) { spell(center) } else { "none" },
  ]
}

fn spell(spot: Spot) -> Text {
  claim read_spot(result) == spot and not result.has('_') and result != "none"

  "{spot.x}.{spot.y}"
}

// It's none for a code that can't be read, or that breaks a limit.
pub fn read_code(code: Str) -> Plan? { Plan.of(try read_fields(code.split('_').list())) }

fn read_fields(fields: [Str]) -> Sketch? {
  [truck, bearing, a, b, c, d, e, f, falcon] = fields else return none
  Sketch {
    truck: try read_spot(truck),
    bearing: try Bearing.of(try bearing.to_int()),
    lofts: [
      try read_spot(a), try read_spot(b), try read_spot(c),
      try read_spot(d), try read_spot(e), try read_spot(f),
    ],
    falcon: if falcon == "none" { none } else { some(try read_spot(falcon)) },
  }
}

fn read_spot(text: Str) -> Spot? {
  (x, some(y)) = text.cut('.') else return none
  Spot { x: try Coordinate.of(try x.to_int()), y: try Coordinate.of(try y.to_int()) }
}

// A code gives back the very layout that it was made from.
pub proof fn code_reads_back(plan: Plan) {
  claim read_code(code_of(plan)) == plan

  fields = fields_of(plan.sketch)
  prove every field in fields { not field.has('_') }
  parts = code_of(plan).split('_').list()
  prove read_fields(parts) == plan.sketch
}

// No two layouts share a code.
pub proof fn codes_differ(a: Plan, b: Plan) {
  claim if code_of(a) == code_of(b) { a == b }

  (ours, theirs) = (fields_of(a.sketch), fields_of(b.sketch))
  prove every field in ours { not field.has('_') }
  prove every field in theirs { not field.has('_') }
  prove code_of(a).parts('_') == ours and code_of(b).parts('_') == theirs
}
