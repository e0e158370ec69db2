// Says which cuts are the same.
part sameness/shapes, sameness/pieces, sameness/looks

import ./ear { Frame }
import ./geometry { Contour, Point }
import ./grouping
import ./outlines { Outline }
import ./places { Kind, Place, all_places }

// How a cut is drawn, whatever it's called. Terms have the same shape if their outlines look alike.
pub type Shape = Size

// The entry that a cut is looked up under. Terms share one if they have the same shape, or if the
// book shows them taking the same piece. Looks are numbered from 0, the most visible.
pub type Look = Int

// Cuts that can't be told apart on an ear have the same number.
pub type Piece = Size

// Cuts that are within 1.5 mm of each other can't be told apart on a living ear.
const look_tolerance = 15.0

fn are_close(first: Contour, second: Contour) -> Bool { first.is_close_to(second, look_tolerance) }
