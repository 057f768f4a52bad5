// The marks on the pilot's way, and the ring round its tightest cell. They aren't on the canvas,
// since they have to lie over the labels too.
import ../rules/bay
import ../rules/pilot { Way }
import ../viewing

pub view WayMarks(way: Way) {
  // However small the cells are drawn, a mark is big enough to see.
  camera = viewing.window.camera()
  pixel = F64(camera.size.x) / viewing.window.width
  (size, radius) = (max(0.85, 5.0 * pixel), max(1.1, 8.0 * pixel))
  (corner, ring) = (camera.top_left, bay.grid.center(way.tightest).to_f64())

  <svg
    class="way-marks"
    viewBox="{corner.x} {corner.y} {camera.size.x} {camera.size.y}"
    aria-hidden="true"
  >
    <circle class="ring-edge" cx={ring.x} cy={ring.y} r={radius}/>
    <circle class="ring" cx={ring.x} cy={ring.y} r={radius}/>
    for mark in way.marks {
      at = bay.grid.center(mark.cell)
      <g transform="translate({at.x} {at.y}) scale({size})">
        <MarkShape is_screened={mark.is_screened}/>
      </g>
    }
  </svg>
}

pub view MarkShape(is_screened: Bool) {
  if is_screened {
    <path class="screened" d="M-.5 -.5H.5V.5H-.5Z L.5 .5 M.5 -.5L-.5 .5"/>
  } else {
    <path class="shallow" d="M-.5 -.5H.5V.5H-.5Z"/>
  }
}
