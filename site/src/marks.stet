// Shows which clues an outline explains, and just where it goes wrong with the rest.
import ./figure { Printed }
import ./outline { Band }
import ./paths
import ./puzzle { Clue, Ink, Verdict }
import ./wording

// This goes under the ink. What's missing from a contradicted clue is drawn in pale red, and then
// the outline's inside hides as much of that as it explains.
pub view Underlay(clues: [Clue], verdicts: [Verdict], band: Band) {
  if not band.is_closed { return }
  <g class="unexplained">
    for index, clue in clues key index {
      if verdicts[index] == :contradicted { <Unbitten ink={clue.ink}/> }
    }
  </g>
  <path class="inside" d={paths.of_band(band)}/>
}

view Unbitten(ink: Ink) {
  match ink {
    :disc(disc) => <circle cx={disc.center.x} cy={disc.center.y} r={paths.radius_of(disc) - 0.02}/>
    :stripe(stripe) => <path d={paths.of_segments(stripe.missing)}/>
  }
}

// This goes over the ink. It turns any that's covered red, and gives each clue a tick or a cross.
pub view Overlay(clues: [Clue], verdicts: [Verdict], band: Band) {
  if band.is_closed {
    <clipPath id="inside"><path d={paths.of_band(band)}/></clipPath>
    <g class="covered" clip-path="url(#inside)">
      for index, clue in clues key index {
        if verdicts[index] == :contradicted { <Printed ink={clue.ink}/> }
      }
    </g>
  }
  for index, position in paths.mark_positions(clues) key index {
    <Mark ink={clues[index].ink} verdict={verdicts[index]} position={position}/>
  }
}

view Mark(ink: Ink, verdict: Verdict, position: paths.Position) {
  <g
    class="mark {verdict.name}"
    transform="translate({position.x} {position.y})"
    role="img"
    aria-label="{wording.describe(ink)}: {verdict.name}"
  >
    if verdict != :undecided { <Badge key={verdict} verdict={verdict}/> }
  </g>
}

view Badge(verdict: Verdict) {
  <g class="seal">
    <circle r="0.38"/>
    <path
      d={
        if verdict == :explained {
          "M-.17 0l.12 .13l.22-.25"
        } else {
          "M-.13-.13l.26 .26m0-.26l-.26 .26"
        }
      }
    />
  </g>
}
