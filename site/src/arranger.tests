import ./helpers { closed, decoy_at, disc_at, line, square, stripe_at }

fn on_square(edited: [Placement]) -> Arranger {
  Arranger(:select, Draft { outline: closed(square), edited })
}

fn drag(edit clues: Arranger, from: (Int, Int), to: (Int, Int)) {
  clues.press(Point(from.0, from.1))
  clues.release(Point(to.0, to.1))
}

fn dragged(placed: Placement, from: (Int, Int), to: (Int, Int)) -> List<Placement> {
  var clues = on_square([placed])
  drag(edit clues, from, to)
  clues.placements
}

test "a disc is dragged by any part of it, and keeps its size" {
  expect dragged(disc_at(4, 4, radius: 20), (4, 4), (8, 4)) == [disc_at(8, 4, radius: 20)]
  expect dragged(disc_at(4, 4), (3, 3), (7, 3)) == [disc_at(8, 4)]
  expect dragged(disc_at(4, 4), (1, 4), (5, 4)) == [disc_at(4, 4)]
}

test "either end of a stripe moves, or all of it, as far as the grid goes" {
  across = stripe_at(2, 8, 14, 8)
  expect dragged(across, (2, 8), (2, 14)) == [stripe_at(14, 8, 2, 14)]
  expect dragged(across, (14, 8), (16, 8)) == [stripe_at(2, 8, 16, 8)]
  expect dragged(across, (8, 8), (9, 10)) == [stripe_at(3, 10, 15, 10)]
  expect dragged(stripe_at(1, 8, 15, 8), (8, 8), (2, 6)) == [stripe_at(0, 6, 14, 6)]
}

test "a decoy moves and faces the same dots, and once it's selected either dot moves" {
  var clues = on_square([disc_at(4, 4), decoy_at(14, 2, line(4, 4, 12, 12))])
  drag(edit clues, (14, 2), (14, 1))
  expect clues.selected == decoy_at(14, 1, line(4, 4, 12, 12))
  drag(edit clues, (4, 4), (16, 13))
  drag(edit clues, (12, 12), (0, 1))
  drag(edit clues, (16, 13), (14, 9))
  expect clues.placements == [disc_at(4, 4), decoy_at(14, 1, line(0, 1, 14, 9))]
}

test "picking a dot again selects each clue that's there in turn" {
  stripes = [stripe_at(2, 8, 14, 8), stripe_at(2, 8, 14, 14)]
  var clues = on_square(stripes)
  for index in 0..4 {
    drag(edit clues, (2, 8), (2, 8))
    expect clues.selected == stripes[index % 2]
  }

  drag(edit clues, (2, 8), (0, 7))
  expect clues.placements == [stripe_at(0, 7, 14, 14), stripes[0]]
}

test "a clue that doesn't fit keeps its place, and can be mended while another still doesn't" {
  var clues = on_square([disc_at(4, 4), disc_at(8, 7), stripe_at(0, 15, 16, 15)])
  drag(edit clues, (4, 4), (8, 4))
  expect clues.refused?.misfit == :near_disc
  drag(edit clues, (8, 7), (8, 7))
  expect clues.refused is none and clues.selected == disc_at(8, 7)
  drag(edit clues, (8, 7), (8, 8))
  expect clues.refused?.misfit == :no_ink
  drag(edit clues, (8, 7), (12, 7))
  expect clues.placements == [disc_at(4, 4), disc_at(12, 7), stripe_at(0, 15, 16, 15)]
}

// The first clue is the one that's selected.
fn all_resized(placements: [Placement]) -> Arranger {
  var clues = Arranger { ..on_square(placements), selected: placements[0] }
  clues.resize_all()
  expect clues.selected == placements[0]
  clues
}

test "every disc takes the selected one's radius, whether it's bitten, whole or a decoy" {
  (facing, across) = (line(4, 4, 12, 12), stripe_at(2, 8, 14, 8))
  before = [disc_at(4, 4, radius: 12), disc_at(2, 14), decoy_at(14, 2, facing, radius: 20), across]
  expect all_resized(before).placements
    == [before[0], disc_at(2, 14, radius: 12), decoy_at(14, 2, facing, radius: 12), across]
}

test "no disc is resized if one of them wouldn't fit" {
  (others, misfit): (List<Placement>, Misfit) = each(
    ([disc_at(8, 4)], :near_disc),
    ([disc_at(12, 6), stripe_at(2, 8, 14, 8)], :near_stripe),
    ([disc_at(1, 12)], :overhang),
    ([disc_at(6, 11)], :bitten_twice),
    ([decoy_at(14, 7, line(12, 4, 12, 12))], :near_shape),
  )
  before = [disc_at(4, 4, radius: 21), disc_at(12, 12)] + others
  clues = all_resized(before)
  expect clues.placements == in_order(before)
  expect clues.refused?.misfit == misfit and clues.refused?.placed == others[0].with_radius(21)
}

test "a disc can't be shrunk with the rest until it has no ink" {
  expect all_resized([disc_at(12, 12, radius: 8), disc_at(8, 5)]).refused?.misfit == :no_ink
}

test "each disc is tried among the others at their new size" {
  // The first needs the room that the second gives up.
  traded = all_resized([disc_at(12, 12), disc_at(4, 4, radius: 8), disc_at(8, 4, radius: 25)])
  expect traded.placements == [disc_at(4, 4), disc_at(8, 4), disc_at(12, 12)]

  // Either of these could grow alone.
  crowded = all_resized([disc_at(12, 12, radius: 20), disc_at(4, 4), disc_at(8, 4)])
  expect crowded.refused?.misfit == :near_disc
}

test "a clue that no longer fits stops the resizing only if it would change and not be mended" {
  left_alone = [disc_at(8, 8, radius: 12), disc_at(4, 4), stripe_at(0, 15, 16, 15)]
  expect all_resized(left_alone).placements[0] == disc_at(4, 4, radius: 12)
  mended = all_resized([disc_at(12, 12), disc_at(5, 6, radius: 22)])
  expect mended.placements == [disc_at(5, 6), disc_at(12, 12)]
  expect all_resized([disc_at(4, 4, radius: 12), disc_at(8, 8)]).refused?.misfit == :no_ink
}

test "resizing all the discs puts back one that's being dragged, unless there's nothing to do" {
  radius: Radius = each(12, 15)
  var clues = on_square([disc_at(4, 4), disc_at(12, 12, radius: radius)])
  clues.press(Point(4, 4))
  clues.resize_all()
  clues.release(Point(8, 4))
  expect clues.placements == [disc_at(if radius == 15 { 8 } else { 4 }, 4), disc_at(12, 12)]
}

test "a plate that's packed with discs is resized all at once" {
  var packed = List<Placement>()
  for y in 1..16 by 2 {
    for x in 1..16 by 2 {
      is_outside = not (4 < x < 12 and 4 < y < 12)
      if is_outside { packed.push(disc_at(x, y, radius: 8 + (x + y + 2) / 2 % 2)) }
    }
  }

  expect packed.size == 48 and packed.count(placed => placed.with_radius(8) != placed) == 24
  expect all_resized(packed).placements == packed.map(placed => placed.with_radius(8))
}
