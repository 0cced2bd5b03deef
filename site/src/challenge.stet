// Finds the puzzle that an address names, along with the words that go with it.
import ./plates
import ./puzzle { Puzzle }

// `title` and `lesson` show while it's played, and `phantom` and `afterword` once it's won.
pub data Challenge {
  id: Text,
  series: Text,
  title: Text,
  lesson: Text,
  phantom: Text,
  afterword: Text,
  puzzle: Puzzle,
  next_id: Text? = none,
}

pub fn find(id: Str) -> Challenge? {
  number = try id.parse_digits(10)
  if 1 <= number <= plates.all.size { by_hand(number) } else { none }
}

pub fn by_hand(number: Int) -> Challenge {
  plate = plates.all[number - 1]
  Challenge {
    id: "{number}",
    series: "Plate {number} of {plates.all.size}",
    title: plate.title,
    lesson: plate.lesson,
    phantom: plate.phantom,
    afterword: plate.afterword,
    puzzle: plate.puzzle(),
    next_id: if number < plates.all.size { "{number + 1}" } else { none },
  }
}
