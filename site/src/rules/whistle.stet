// The player's one whistle in a race, which calls the stragglers back to the leader.
import ./leader { steps_a_second }
import ./plane { Point }

pub const earshot = 300.0

// A bird that hears it answers for no longer than this.
pub const longest_answer = 4 * steps_a_second

// Where it was blown, and how many steps the race had run by then.
pub data Whistle { place: Point, step: Int }
