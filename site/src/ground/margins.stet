// How near an ant comes to a stone or to the field's edge, and the margins that have to agree with
// that. Each is measured from a stone's rim, or from the edge, to the ant's middle.

// She stays this far from a stone, and slides along one that's in her way.
pub const clearance: F32 = 0.5

// Sliding off one stone may squeeze her toward another, but never closer than this. So a walk may
// pass this close, and she has to be shoved only if a new stone is closer.
pub const squeeze: F32 = 0.1

// She stays this far inside the field. So does whatever is shoved, or her first step might wedge
// her, and a way through a gap ends here.
pub const edge: F32 = 1

// She fits through a gap that's this wide, between two stones or between a stone and the edge.
pub const narrowest_gap: F32 = 2 * clearance
pub const narrowest_gap_at_edge: F32 = clearance + edge

// A cell is open if its center is this far from every obstacle. That's a little more than she
// needs, so whatever is put there is clear of them.
pub const open_cell: F32 = clearance + 0.1

// A way through a gap is traced until it's this near an obstacle. That's a little less than she
// needs, since the middle of the narrowest gap is just her clearance from each side.
pub const way_through_gap: F32 = clearance - 0.1

// A stone blocks a line of sight that passes this near. That's less than her clearance, so a stone
// doesn't hide an ant who's only standing beside it.
pub const sight: F32 = 0.3

expect squeeze < sight < clearance and squeeze < way_through_gap < clearance < open_cell
