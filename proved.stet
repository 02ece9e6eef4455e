// This file is only here for its proofs, and the package's users can't import it.

import ./fields { Residue, Residues }
import ./series { Series, Workspace }

// A coefficient comes out the same after any other requests, whether or not those fail.
pub fn ask_again(
  edit space: Workspace<Residues>,
  series: Series,
  index: Size,
  between: [(Series, Size)],
) -> (Residue, Residue)? {
  claim succeeds and if result is some((first, again)) { first == again }

  first = space.coefficient(series, index) catch _ { return none }
  for (other, other_index) in between {
    invariant space.remembers(series, index, first)

    _ = space.coefficient(other, other_index) catch _ { continue }
  }

  (first, space.coefficient(series, index))
}
