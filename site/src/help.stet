// The rules and the controls.
import widgets/dialog
import widgets/shortcuts
import ./desk

pub view Help(on.close) {
  <dialog.Dialog class="help" aria-label="How to play" on.close={on.close()}>
    <h2 tabindex="-1" autofocus>"How to play"</h2>
    <p>
      "An invisible shape lies on the paper, and hides parts of the discs and stripes. "
      "Stretch an outline that would cover exactly the missing parts."
    </p>
    <ul>
      <li>"Corners go on dots, and the outline can’t touch or cross itself."</li>
      <li>"Some discs are decoys. You’re told how many, and needn’t explain them."</li>
      <li>"Any outline that explains the rest within the allowance wins. Match par for a star."</li>
      <li>"A pin on a straight edge doesn’t count as a corner."</li>
    </ul>
    <h3>"Stretching"</h3>
    <ul>
      <li>"Pick dots one after another, and then your first pin to close the outline."</li>
      <li>"Drag a pin to move it. While the outline is open, its last pin draws the next edge."</li>
      <li>"Once the outline is closed, drag an edge for a new pin."</li>
      <li>"To remove a pin, drop it on its neighbor, or pick it and choose Unpin."</li>
    </ul>
    <h3>"Keys"</h3>
    <p>"On the plate, the arrows move, and Enter or Space lays, lifts and drops a pin."</p>
    <shortcuts.Sheet commands={desk.outline_commands}/>
    <h3>"Laying out your own plate"</h3>
    <p>
      "In Make, close your outline, and then choose a tool. Clues are scattered until you edit one, and stay put after that."
    </p>
    <ul>
      <li>
        "With Disc, pick its center. With Stripe, pick its two ends. With Decoy, pick its center and then the two dots that it faces."
      </li>
      <li>
        "With Select, drag a clue, either end of a stripe, or a dot that the selected decoy faces. Where clues share a dot, pick it again for the next one."
      </li>
      <li>"Change the selected disc’s radius with − and +, or from the list between them."</li>
      <li>
        "All this size gives every disc and decoy the selected one’s radius, unless one of them wouldn’t fit."
      </li>
      <li>"Remove takes out the selected clue, and Remove all leaves just the outline."</li>
      <li>
        "By keys, the arrows move, and Enter or Space picks a dot. With Select, it lifts and drops a clue, which stays selected."
      </li>
    </ul>
    <shortcuts.Sheet commands={desk.clue_commands}/>
    <footer><button class="primary" on.click={on.close()}>"Got it"</button></footer>
  </dialog.Dialog>
}
