// The bounce map, with the labels along its axes.
import browser
import ./outline
import ./play
import ./session

pub view BounceMap() {
  <h2>"Every bounce" <small>"where it happens, and at what angle"</small></h2>
  <div class="map">
    <div class="angles" aria-hidden="true">
      for label in ["90°", "45°", "0°", "−45°", "−90°"] { <span>{label}</span> }
    </div>
    <div class="plot">
      <canvas
        id="map"
        role="img"
        aria-label="A map of the bounces, by their place along the cushions and their angle"
        on.mount={play.use_map_canvas(element)}
      ></canvas>
    </div>
    <Rim/>
  </div>
}

// Each cushion's letter and each post's number is as wide as its share of the rim.
view Rim() {
  live course = session.setup.course()

  <div class="rim">
    for k in 0..@course.rim_marks.size - 1 {
      share = (@course.rim_marks[k + 1] - @course.rim_marks[k]) / @course.rim_length()
      <span style.width="{share * 100}%">
        if k < @course.cushions.size {
          {outline.letter(k)}
        } else {
          "{k - @course.cushions.size + 1}"
        }
      </span>
    }
  </div>
}
