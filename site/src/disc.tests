import ./helpers { covering, line, square }

fn under_square(x: Int, y: Int) -> Disc { Disc.under(covering(square), Point(x, y), 15) }

test "a bite lists its steps in order, even where the outline starts inside it" {
  expect under_square(4, 4).bite
    == [line(4, 6, 4, 5), line(4, 5, 4, 4), line(4, 4, 5, 4), line(5, 4, 6, 4)]
}

test "a notch is explained by any shape with that corner, drawn either way round" {
  notch = under_square(4, 4)
  expect notch.is_explained_by(covering([(4, 4), (9, 4), (4, 9)]))
  expect notch.is_explained_by(covering([(4, 4), (4, 9), (9, 4), (5, 4)]))
}

test "a notch is contradicted by a corner that's a little too wide or too narrow" {
  notch = under_square(4, 4)
  expect not notch.is_explained_by(covering([(4, 4), (16, 3), (4, 9)]))
  expect not notch.is_explained_by(covering([(4, 4), (16, 5), (4, 9)]))
}

test "a notch is contradicted by a shape that follows it but covers the ink's side" {
  around = covering([(4, 4), (9, 4), (9, 0), (0, 0), (0, 9), (4, 9)])
  expect not under_square(4, 4).is_explained_by(around)
}

test "a slice has to be covered from its own side, wherever the disc's center is" {
  above = covering([(4, 4), (12, 4), (12, 0), (4, 0)])
  slice = under_square(8, each(3, 4, 5))
  expect slice.is_explained_by(covering(square)) and not slice.is_explained_by(above)
}

test "an outline may graze a disc's rim, but not pass inside it" {
  grazing = covering([(0, 0), (16, 0), (16, 1), (0, 1)])
  radius = each(10, 11)
  whole = Disc.under(covering(square), Point(8, 2), radius)
  expect whole.is_explained_by(grazing) == (radius == 10)
}

test "a notch is contradicted by a shape that misses it, or is too small to fill it" {
  expect not under_square(4, 4).is_explained_by(covering([(9, 9), (12, 9), (9, 12)]))
  expect not under_square(4, 4).is_explained_by(covering([(4, 4), (6, 4), (4, 6)]))
}

test "a whole disc has to be left alone" {
  whole = under_square(14, 8)
  expect whole.bite.is_empty() and whole.is_explained_by(covering(square))
  expect not whole.is_explained_by(covering([(4, 4), (13, 4), (13, 12)]))
  expect not whole.is_explained_by(covering([(4, 4), (16, 4), (16, 12), (4, 12)]))
}

test "a disc that's hidden, cut in two or holed isn't a clue" {
  expect Disc.under(covering(square), Point(8, 8), 15) fails :no_ink
  expect Disc.under(
    covering([(0, 7), (16, 7), (16, 8), (0, 8)]),
    Point(8, 8),
    15,
  ) fails :bitten_twice
  expect Disc.under(covering([(8, 8), (9, 8), (8, 9)]), Point(8, 8), 15) fails :holed
}
