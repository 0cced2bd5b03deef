// Proves that whatever is spelled reads back as it was.
part of spelling

pub proof fn outline_reads_back(outline: Outline) { claim parse(spell(outline)) == outline }

pub proof fn clues_read_back(placements: List<Placement>) {
  claim parse_clues(spell_clues(placements)) == placements
}

spec fn is_letters(word: [u8]) -> Bool {
  every byte in word { 'a' <= byte <= 'z' }
}

spec fn has_dot_at(word: [u8], at: Int, dot: Point) -> Bool {
  0 <= at < word.size - 1 and number_of(word[at]) == dot.x and number_of(word[at + 1]) == dot.y
}

spec fn is_word_for(word: [u8], band: Band) -> Bool {
  word.size == 2 * band.pins.size + (if band.is_closed { 1 } else { 0 })
    and (if band.is_closed { word[word.size - 1] == 'z' })
    and every i, pin in band.pins { has_dot_at(word, 2 * i, pin) }
}

spec fn are_words_for(text: [u8], placements: [Placement]) -> Bool {
  if text.is_empty() { return placements.is_empty() }
  words = text.parts(' ')
  words.size == placements.size and every i, placed in placements { parse_clue(words[i]) == placed }
}
