// Says when two cuts are the same. That has several answers, since different jobs ask.
//
// A *term* is one definition in a description: a name, and the outline that it stands for. Two
// families' "biehkki" are two terms. The types below each number what they regard as one:
//
//   Word    terms with the same name                     "Reads like"
//   Shape   terms with the same outline, at any place    what a name may mean in `compare`
//   Look    terms with the same entry in the key         the key, and the order of the marks
//   Piece   terms at places, which take the same skin    where a cut lies, and mirror images
//   Gap     a piece in the left or the right ear         twins, counts and comparisons
//
// "The same cut", with no more said, means the same piece.
part sameness/shapes, sameness/pieces, sameness/looks

import ./ear { Frame }
import ./geometry { Contour, Point }
import ./grouping
import ./outlines { Outline }
import ./places { Kind, Place, Side, all_places }

// Terms have one word if their names match, however they're drawn. src/spelling decides that.
pub type Word = Int

// Terms have one shape if they're of one kind and their outlines are close, whatever they're
// called. A notch has the same shape whether it's drawn from its middle or from its corner.
pub type Shape = Size

// Terms have one look if they have one shape, or if the book shows them taking one piece. So a look
// may have several shapes. Looks are numbered from 0, the most visible.
pub type Look = Int

// A term takes a different piece at each place. Another may take that piece too, with a different
// shape, from a different place, or even as a different kind of cut.
pub type Piece = Size

// What a cut leaves on the animal, however it was described.
pub data Gap { side: Side, piece: Piece }

pub fn Gap.mirrored(self) -> Gap { Gap { ..self, side: @side.other() } }

// Borders that are within 1.5 mm of each other can't be told apart on a living ear. That goes for
// shapes and pieces alike.
const tolerance = 15.0

fn are_close(first: Contour, second: Contour) -> Bool { first.is_close_to(second, tolerance) }
