// The ways in which a clue can fail to fit. Each reason follows words such as "Refused:".
pub table Misfit   | reason: Str {
  too_many_decoys  | "a plate has at most 5 decoys."
  too_many_stripes | "a plate has at most 30 stripes."
  near_disc        | "it’s too near a disc."
  near_stripe      | "it’s too near a stripe, or the gap in one."
  line_in_use      | "another stripe is already on that line."
  overhang         | "it hangs too far off the grid."
  near_shape       | "it’s too near the shape for a decoy."
  narrow_bite      | "a decoy’s bite has to be at least 10 degrees."
  no_triangle      | "a decoy and the dots that it faces can’t be in line."
  no_ink           | "a disc needs some ink left."
  holed            | "a disc can have a bite, but not a hole."
  bitten_twice     | "a disc can’t be bitten twice."
  along_edge       | "a stripe can’t run along an edge."
  between_dots     | "a stripe can’t break between dots."
  no_gap           | "a stripe needs a gap, where the shape lies over it."
  bare_end         | "a stripe needs ink at both ends."
}
