// The bounce map, with the labels along its axes.
import browser
import shading { Vec2, vec2 }
import ./brush
import ./keys
import ./outline
import ./play
import ./session

// The id of the pointer that's brushing.
var painter: Int? = none

fn point_of(event: PointerEvent) -> Vec2 {
  vec2(F32(event.x / max(event.width, 1)), F32(event.y / max(event.height, 1)))
}

fn press(event: PointerEvent) {
  if event.button != 0 { return }
  @painter = event.id
  session.stop_tour()
  brush.begin(point_of(event))
}

fn press_key(event: KeyEvent) {
  way = keys.arrow(event.key) else return
  event.prevent_default()
  session.stop_tour()
  brush.nudge(way * 0.025, event.shift)
}

pub view BounceMap() {
  <h2>"Every bounce" <small>"where it happens, and at what angle"</small></h2>
  <div class="map">
    <div class="angles" aria-hidden="true">
      for label in ["90°", "45°", "0°", "−45°", "−90°"] { <span>{label}</span> }
    </div>
    <div
      class="plot"
      on.pointerdown={press(event)}
      on.pointermove={if @painter == event.id { brush.extend(point_of(event)) }}
      on.pointerup={@painter = none}
      on.pointercancel={@painter = none}
      on.keydown={press_key(event)}
    >
      <canvas
        id="map"
        tabindex="0"
        role="img"
        aria-label="A map of the bounces, by their place along the cushions and their angle"
        on.mount={play.use_map_canvas(element)}
      ></canvas>
    </div>
    <Rim/>
  </div>
  <div class="note">
    if brush.stroke.is_empty() {
      <p>"Brush the map to light up the balls that bounce there."</p>
    } else {
      <p id="lit">"{play.figures.lit.with_commas()} lit on the table"</p>
      <button class="ghost small" on.click={brush.clear()}>"Clear the brush"</button>
    }
  </div>
}

// Each cushion's letter and each post's number is as wide as its share of the rim.
view Rim() {
  live course = session.setup.course()

  <div class="rim">
    for k in 0..@course.rim_offsets.size - 1 {
      share = (@course.rim_offsets[k + 1] - @course.rim_offsets[k]) / @course.rim_length()
      <span style.width="{share * 100}%">
        if k < @course.cushions.size {
          {outline.letter(k)}
        } else {
          "{k - @course.cushions.size + 1}"
        }
      </span>
    }
  </div>
}
