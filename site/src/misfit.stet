// The ways in which a clue can fail to fit. Each reason follows words such as "Refused:".
pub table Misfit | reason: Str {
  no_ink | "no ink would be left."
  holed | "the disc would have a hole in it, and not a bite."
  bitten_twice | "the disc would be bitten twice."
  along_edge | "a stripe can’t run along an edge."
  between_dots | "the stripe would break between dots."
  no_gap | "the stripe would have no gap."
  bare_end | "a stripe needs ink at both ends."
}
