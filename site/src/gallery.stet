// All the plates at a glance. One that hasn't been solved has its clues turned, to keep its secret.
import icons { Icon }
import ./challenge { Challenge }
import ./figure { Scattered }
import ./plates
import ./progress
import ./rays { Rays }

pub view Gallery() {
  live challenges = List.filled_by(plates.all.size, index => challenge.numbered(index + 1))
  live found = @challenges.count(it => progress.best(it.id) is not none)

  <main class="gallery">
    <title>"Plates · The Shape That Isn’t There"</title>
    <header>
      <h1>"The plates"</h1>
      <p class="lesson">
        "{@found} of {@challenges.size} found, {@challenges.count(is_at_par)} at par"
      </p>
    </header>
    <ul>
      for index, entry in @challenges key entry.id { <Card entry={entry} index={index}/> }
    </ul>
  </main>
}

fn is_at_par(entry: Challenge) -> Bool {
  progress.best(entry.id) is some(corners) and corners <= entry.puzzle.par()
}

view Card(entry: Challenge, index: Int) {
  best = progress.best(entry.id)

  <li>
    <a href="?plate={entry.id}">
      <svg class="paper" viewBox={figure.view_box} aria-hidden="true">
        if best is not none {
          <Rays outline={entry.puzzle.hidden} count={72} number={index}/>
        }
        for position, clue in entry.puzzle.clues key position {
          if best is none or not clue.is_decoy() {
            <Scattered ink={clue.ink} index={position} is_turned={best is none}/>
          }
        }
      </svg>
      <span class="series">{entry.series}</span>
      if best is some(corners) {
        <strong>{entry.phantom}</strong>
        <span class="best" class.par={is_at_par(entry)}>
          <Icon name={if is_at_par(entry) { icons.star } else { icons.check }}/>
          "{corners} corners, par {entry.puzzle.par()}"
        </span>
      } else {
        <strong>{entry.title}</strong>
      }
    </a>
  </li>
}
