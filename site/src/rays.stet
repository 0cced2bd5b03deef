// Fine lines that spread from behind a shape and stop at its edge, which brings its phantom out.
import ./cover { Cover }
import ./grid
import ./outline { Outline }
import ./paths

// `number` tells apart several on one page.
pub view Rays(outline: Outline, count: Int, number: Int = 0, is_turning: Bool = false) {
  live center = Cover(outline).deepest_point()

  <clipPath id="outside-{number}">
    <path clip-rule="evenodd" d="M-99-99H99V99H-99Z{paths.of_band(outline.band)}"/>
  </clipPath>
  <g class="rays" clip-path="url(#outside-{number})">
    <g transform="translate({@center.x} {@center.y})">
      <path class.turning={is_turning} d={paths.of_rays(count, F64(2 * grid.size))}/>
    </g>
  </g>
}
