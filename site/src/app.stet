import ./figure { Dots, Printed }
import ./plates

view Page() {
  <main class="row">
    for plate in plates.all key plate.title {
      <svg class="paper" width="300" viewBox={figure.view_box} role="img" aria-label={plate.title}>
        for index, clue in plate.puzzle().clues key index { <Printed ink={clue.ink}/> }
        <Dots/>
      </svg>
    }
  </main>
}
