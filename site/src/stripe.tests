import ./helpers { covering, line, points, square }

fn across() -> Stripe { Stripe.under(covering(square), line(1, 8, 15, 8)) }

test "a stripe breaks where it passes under the shape" {
  expect across().breaks() == points([(4, 8), (12, 8)])
  expect (across().inked.size, across().missing.size) == (6, 8)
}

test "a stripe is explained by crossing at its breaks, at any angle" {
  expect across().is_explained_by(covering(square))
  expect across().is_explained_by(covering([(8, 0), (14, 12), (2, 12)]))
  expect across().is_explained_by(covering([(4, 8), (8, 9), (12, 8), (8, 7)]))
}

test "a stripe is contradicted by covering ink, or by leaving some of the gap" {
  expect not across().is_explained_by(covering([(3, 4), (12, 4), (12, 12), (3, 12)]))
  expect not across().is_explained_by(covering([(5, 4), (12, 4), (12, 12), (5, 12)]))
  expect not across().is_explained_by(covering([(4, 7), (12, 7), (12, 16), (5, 16)]))
}

test "an edge that runs along a gap doesn't cover it" {
  expect not across().is_explained_by(covering([(4, 8), (12, 8), (8, 12)]))
  expect not across().is_explained_by(covering([(4, 8), (12, 8), (8, 4)]))
}

test "a stripe whose gap couldn't be read exactly isn't a clue" {
  expect Stripe.under(covering(square), line(0, 1, 16, 1)) fails :no_gap
  expect Stripe.under(covering(square), line(0, 8, 8, 8)) fails :bare_end
  expect Stripe.under(covering(square), line(1, 5, 15, 12)) fails :between_dots
  expect Stripe.under(
    covering(square),
    each(line(2, 4, 14, 4), line(2, 12, 14, 12)),
  ) fails :along_edge
}
