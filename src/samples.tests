// Small registers for the tests of other modules.
import ./descriptions { Source }
import ./marks { Register }

// From the most visible to the least.
pub const shared_cuts = """
  tip cut: fork
  outline: -20,0 0,30 20,0
  edge cut: scoop
  outline: -14,0 -7,9 7,9 14,0
  tip cut: slit
  outline: -3,0 0,18 3,0
  edge cut: notch
  outline: -4,0 0,8 4,0
  hole: hole
  outline: -3,0 0,3 3,0 0,-3
  """

// The text is read as the file f, after the shared cuts.
pub fn register(text: Str) -> Register {
  Register.read([Source { file: "cuts", text: shared_cuts }, Source { file: "f", text }])
}
