import ./helpers { covering, decoy_at, disc_at, line, square, stripe_at }

fn misfit_of(placed: Placement, others: [Placement] = []) -> Misfit? {
  _ = cut_among(placed, covering(square), others) catch reason { return reason }
  none
}

test "a disc has ink left and one bite at most, and overhangs the grid by 0.6 at most" {
  expect misfit_of(disc_at(8, 8)) == :no_ink
  expect misfit_of(disc_at(10, 10, radius: 22)) == :bitten_twice
  (x, y) = each((1, 8), (15, 8), (8, 1), (8, 15))
  expect misfit_of(disc_at(x, y, radius: 16)) is none
  expect misfit_of(disc_at(x, y, radius: 17)) == :overhang
  expect misfit_of(decoy_at(x, y, line(4, 4, 12, 12), radius: 17)) == :overhang
}

test "a disc keeps 0.3 from another, even one that doesn't fit" {
  expect misfit_of(disc_at(4, 4, radius: 22), others: [disc_at(8, 4)]) is none
  expect misfit_of(disc_at(4, 4, radius: 23), others: [disc_at(8, 4)]) == :near_disc
  expect misfit_of(disc_at(8, 4), others: [disc_at(8, 7)]) == :near_disc
  expect misfit_of(disc_at(12, 4), others: [decoy_at(14, 2, line(4, 4, 12, 12))]) == :near_disc
}

test "a disc and a stripe's gap keep 0.3 apart, whichever comes first" {
  across = stripe_at(2, 10, 14, 10)
  expect misfit_of(disc_at(8, 12, radius: 17), others: [across]) is none
  expect misfit_of(across, others: [disc_at(8, 12, radius: 17)]) is none
  expect misfit_of(disc_at(8, 12, radius: 18), others: [across]) == :near_stripe
  expect misfit_of(across, others: [disc_at(8, 12, radius: 18)]) == :near_disc
}

test "stripes may slope and cross, and each that doesn't fit has its reason" {
  others = [stripe_at(2, 5, 14, 11), stripe_at(6, 2, 6, 14)]
  expect misfit_of(others[0], others: others[1..]) is none
  expect misfit_of(others[1], others: others[..1]) is none
  expect misfit_of(stripe_at(2, 5, 14, 9), others: others) == :between_dots
  expect misfit_of(stripe_at(2, 4, 14, 4), others: others) == :along_edge
  expect misfit_of(stripe_at(2, 8, 8, 8), others: others) == :bare_end
  expect misfit_of(stripe_at(1, 1, 15, 1), others: others) == :no_gap
  expect misfit_of(stripe_at(1, 1, 1, 1), others: others) == :no_gap
  expect misfit_of(stripe_at(6, 1, 6, 15), others: others) == :line_in_use
}

test "a decoy stays 0.3 outside the shape" {
  facing = line(4, 4, 4, 12)
  expect misfit_of(decoy_at(2, 8, facing, radius: 17)) is none
  expect misfit_of(decoy_at(2, 8, facing, radius: 18)) == :near_shape
  expect misfit_of(decoy_at(8, 8, facing)) == :near_shape
}

test "a decoy has one bite, of at least 10 degrees" {
  expect misfit_of(decoy_at(2, 2, line(12, 9, 11, 11))) is none  // 10.008
  expect misfit_of(decoy_at(14, 2, line(4, 4, 4, 5))) == :narrow_bite
  expect misfit_of(decoy_at(14, 2, line(4, 4, 4, 4))) == :narrow_bite
  expect misfit_of(decoy_at(14, 2, each(line(14, 0, 14, 9), line(14, 2, 4, 4)))) == :no_triangle
  expect misfit_of(decoy_at(14, 2, line(13, 2, 14, 3))) == :holed
  expect misfit_of(decoy_at(14, 2, line(13, 0, 13, 9))) == :bitten_twice
}

test "a plate has at most 5 decoys" {
  decoys = List.filled_by(6, index => decoy_at(3 + 2 * index, 1, line(4, 12, 12, 12), radius: 8))
  expect misfit_of(decoys[5], others: decoys[..4] + [disc_at(4, 12)]) is none
  expect misfit_of(decoys[5], others: decoys[..5]) == :too_many_decoys
  expect misfit_of(disc_at(4, 12), others: decoys[..5]) is none
}

test "a plate has at most 30 stripes" {
  stripes = helpers.stripes_across_square()
  expect misfit_of(stripes[30], others: stripes[..29]) is none
  expect misfit_of(stripes[30], others: stripes[..30]) == :too_many_stripes
}
