// The controls for arranging clues, and the aids that they draw on the plate.
import icons { Icon }
import ./arranger { Arranger, ClueTool }
import ./editor { Editor }
import ./grid { Point, Segment }
import ./paths
import ./placement { Placement, largest_radius, smallest_radius }
import ./sketch { Trace }
import ./wording

pub view ClueTools(edit editor: Editor) {
  <div class="clue-tools">
    <div class="segmented" role="group" aria-label="What to edit">
      <button aria-pressed={@editor.mode.tool() == :outline} on.click={@editor.choose(:outline)}>
        "Outline"
      </button>
      for tool in ClueTool.all {
        <button
          aria-pressed={@editor.mode.tool() == :clues(tool)}
          disabled={not @editor.draft.outline.band.is_closed}
          on.click={@editor.choose(:clues(tool))}
        >
          {tool.label}
        </button>
      }
    </div>
    if @editor.mode is :arranging(clues) {
      <p id="advice" class="muted" aria-live="polite">{wording.advice(clues)}</p>
      <div class="clue-buttons">
        if clues.selected_radius() is some(radius) {
          <Sizer editor={edit @editor} radius={radius}/>
          <button
            class="resize-all"
            disabled={not clues.can_resize_all()}
            on.click={@editor.resize_all()}
          >
            "All this size"
          </button>
        }
        <button
          class="remove-all"
          disabled={clues.placements.is_empty()}
          on.click={@editor.remove_all_clues()}
        >
          "Remove all"
        </button>
      </div>
    }
  </div>
}

// The list can jump over sizes that don't fit, where the buttons would be refused.
view Sizer(edit editor: Editor, radius: Int) {
  <button
    class="icon"
    aria-label="Smaller"
    disabled={@editor.grown(-1) is none}
    on.click={@editor.grow(-1)}
  >
    <Icon name={icons.minus}/>
  </button>
  <select aria-label="Radius" value={radius} on.change={@editor.grow(value - radius)}>
    for tenths in smallest_radius..=largest_radius {
      <option value={tenths}>"Radius {tenths / 10}.{tenths % 10}"</option>
    }
  </select>
  <button
    class="icon"
    aria-label="Larger"
    disabled={@editor.grown(1) is none}
    on.click={@editor.grow(1)}
  >
    <Icon name={icons.plus}/>
  </button>
}

// Shows the selected clue, or the one that a gesture is about to make.
pub view ClueAids(clues: Arranger, cursor: Point) {
  <g class="aids">
    if clues.preview(cursor) is some(held) {
      <g class="held" class.blocked={held.misfit is not none}><Highlight placed={held.placed}/></g>
    } else if clues.gesture is some(:adding(dots)) {
      <Spokes from={dots[0]} to={dots[1..] + [cursor]}/>
    } else if clues.selected is some(placed) {
      <g class="chosen"><Highlight placed={placed}/></g>
    }
    if clues.refused is some(tried) and tried.is_one_of_many {
      <Trace placed={tried.placed} class="blocked"/>
    }
  </g>
}

view Highlight(placed: Placement) {
  <Trace placed={placed} class="trace"/>
  match placed {
    :disc(center, _) => <Knob at={center}/>
    :decoy(center, _, facing) => <Spokes from={center} to={[facing.from, facing.to]}/>
    :stripe(line) => for index, end in [line.from, line.to] key index { <Knob at={end}/> }
  }
}

view Spokes(from: Point, to: [Point]) {
  <path class="spokes" d={paths.of_segments(to.map(dot => Segment(from, dot)))}/>
  for index, dot in [from] + to key index { <Knob at={dot}/> }
}

// It's square, so that it isn't taken for a pin.
view Knob(at: Point) {
  <rect class="knob" x={F64(at.x) - 0.3} y={F64(at.y) - 0.3} width="0.6" height="0.6" rx="0.08"/>
}
