// The ways in which a clue can fail to fit. Each reason follows words such as "Refused:".
pub table Misfit | reason: Str {
  too_many_decoys | "a plate has at most 5 decoys."
  too_many_stripes | "a plate has at most 30 stripes."
  near_disc | "that’s too near a disc."
  near_stripe | "that’s too near a stripe, or its gap."
  line_in_use | "another stripe is already on that line."
  overhang | "the disc would hang too far off the grid."
  near_shape | "that’s too near the shape for a decoy."
  narrow_bite | "a decoy’s bite has to be at least 10 degrees."
  no_triangle | "a decoy and the dots that it faces can’t be in line."
  no_ink | "no ink would be left."
  holed | "the disc would have a hole in it, and not a bite."
  bitten_twice | "the disc would be bitten twice."
  along_edge | "a stripe can’t run along an edge."
  between_dots | "the stripe would break between dots."
  no_gap | "the stripe would have no gap."
  bare_end | "a stripe needs ink at both ends."
}
