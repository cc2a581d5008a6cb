// The six lofts, and how many of the truck's two hundred birds belong to each.
pub table Loft | label: Str | color: Literal | birds: Int {
  poppy        | "Poppy"    | "#e5433d"      | 34
  marigold     | "Marigold" | "#f09a0a"      | 34
  fern         | "Fern"     | "#12a37f"      | 33
  bluebell     | "Bluebell" | "#2f7fee"      | 33
  thistle      | "Thistle"  | "#8d55e0"      | 33
  foxglove     | "Foxglove" | "#f065b5"      | 33
}

// A value for each loft, in the order of `Loft.all`.
pub fn by_loft<T>(value_for: fn(Loft) -> T) -> [T; 6] {
  [
    value_for(:poppy), value_for(:marigold), value_for(:fern), value_for(:bluebell),
    value_for(:thistle), value_for(:foxglove),
  ]
}

expect by_loft(loft => Int(loft)) == [0, 1, 2, 3, 4, 5]

pub const flock_size = 200

expect Loft.all.sum(loft => loft.birds) == flock_size
