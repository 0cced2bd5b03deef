import ./board { Board }
import ./desk { Desk, Tools }
import ./editor { Editor }
import ./figure { Dots, Printed }
import ./outline { Outline }
import ./plates

view Page() {
  var editor = Editor(Outline())

  <Desk editor={edit @editor}>
    <Board editor={edit @editor}>
      <Dots/>
      for index, clue in plates.all[0].puzzle().clues key index { <Printed ink={clue.ink}/> }
    </Board>
    <section><Tools editor={edit @editor}/></section>
  </Desk>
}
