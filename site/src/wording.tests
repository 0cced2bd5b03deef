import ./helpers { closed, square }
import ./layout { Layout }

test clues_left {
  1, 0 => "1 clue is contradicted. Red shows where."
  2, 1 => "2 clues are contradicted, and only 1 is a decoy."
  1, 1 => "1 clue is contradicted, and it isn’t a decoy."
  2, 2 => "2 clues are contradicted, and at least one is real."
}

test "the score knows the hidden shape however it's pinned, and praises a better one" {
  var layout = Layout(closed(square))
  expect layout.add(:disc(Point(4, 4), 15))
  made = layout.finish()
  expect score(made, closed([(8, 4), (4, 4), (4, 12), (12, 12), (12, 4)]))
    == "You found it with 4 corners, which is par."
  expect score(made, closed([(4, 4), (12, 4), (4, 12)]))
    == "You found a shape of your own that fits, with 3 corners, which beats the par of 4!"
}
