// What the maker says about its pieces.
import ./plan { Bearing, Obstacle, Piece }

pub fn label_of(piece: Piece) -> Str {
  match piece {
    :truck => "Truck"
    :loft(loft) => loft.label
    :falcon => "Falcon"
  }
}

fn subject_of(piece: Piece) -> Str {
  match piece {
    :truck => "The truck"
    :loft(loft) => loft.label
    :falcon => "The falcon's circle"
  }
}

fn object_of(obstacle: Obstacle) -> Str {
  match obstacle {
    :edge => "the edge"
    :other(:loft(loft)) => loft.label
    :other(_) => "the truck"
  }
}

pub fn too_near_words(piece: Piece, obstacle: Obstacle) -> Text {
  "{subject_of(piece)} is too near {object_of(obstacle)}."
}

pub fn went_back_words(piece: Piece, obstacle: Obstacle) -> Text {
  "{subject_of(piece)} was too near {object_of(obstacle)}, so it went back."
}

pub fn compass_words(bearing: Bearing) -> Text {
  match bearing {
    0 => "east"
    90 => "south"
    180 => "west"
    270 => "north"
    1..=89 => "{bearing}° south of east"
    91..=179 => "{180 - bearing}° south of west"
    181..=269 => "{bearing - 180}° north of west"
    else => "{360 - bearing}° north of east"
  }
}

expect compass_words(105) == "75° south of west" and compass_words(210) == "30° north of west"
