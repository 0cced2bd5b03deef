// Draws the player's outline, with the aids that show what a gesture is about to do.
import ./editor { Editor }
import ./grid { Point, Segment }
import ./outline { Band }
import ./paths
import ./stretch

pub view RubberBand(editor: Editor, is_aiming: Bool) {
  live band = editor.preview()
  live is_held = editor.mode is :stretching(pins) and pins.grip is not none

  <g class="rubber-band erasable">
    if @is_held {
      <SightLines band={@band} through={editor.cursor}/>
    } else if is_aiming {
      <Reach band={@band} to={editor.cursor}/>
    }
    <path class="band" d={paths.of_band(@band)}/>
    <Tangle band={@band}/>
    if editor.mode is :stretching(pins) and pins.refused is some(refused) {
      <g class="refused"><Tangle band={refused}/></g>
    }
    for index, pin in @band.pins key index {
      <circle
        class="pin"
        class.selected={editor.mode is :stretching(pins) and pins.selected == pin}
        class.closes={index == 0 and stretch.can_close(@band)}
        cx={pin.x}
        cy={pin.y}
        r={if @band.is_corner(index) { 0.24 } else { 0.14 }}
      />
    }
    if is_aiming or @is_held {
      <circle class="cursor" cx={editor.cursor.x} cy={editor.cursor.y} r="0.45"/>
    }
  </g>
}

// The leg that a press would add to an open band.
view Reach(band: Band, to: Point) {
  last = band.pins.last() else return

  if stretch.grip_at(band, to) is not (:end | :first) { return }

  leg = Band { pins: [last, to] }

  <SightLines band={leg} through={to}/>
  <path
    class="reach"
    class.blocked={stretch.pulled(band, :end, to).find_tangle() is not none}
    d={paths.of_band(leg)}
  />
}

// Carries the legs at a point on across the paper, to line them up with distant clues.
view SightLines(band: Band, through: Point) {
  for index, leg in band.legs() key index {
    if leg.from == through or leg.to == through {
      <line
        class="sight-line"
        x1={leg.from.x - grid.size * leg.dx()}
        y1={leg.from.y - grid.size * leg.dy()}
        x2={leg.to.x + grid.size * leg.dx()}
        y2={leg.to.y + grid.size * leg.dy()}
      />
    }
  }
}

view Tangle(band: Band) {
  (first, second) = band.find_tangle() else return

  <path class="tangle" d={paths.of_segments([first, second])}/>
}
