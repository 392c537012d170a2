// The timeline under the table, with the controls that go to a moment of the shot.
import ./play
import ./session
import ./timeline { Misread }
import ./timetable { ticks_per_meter }

pub view TimelineBar() {
  var typed = ""
  var refusal: Misread? = none

  fn go() {
    stop = timeline.read_stop(@typed) catch misread {
      @refusal = misread
      return
    }

    session.go_to(stop)
    (@typed, @refusal) = ("", none)
  }

  <div class="timeline">
    <form on.submit={go()}>
      <input
        aria-label="Distance in meters"
        aria-invalid={@refusal is not none}
        placeholder="meters"
        autocomplete="off"
        value={edit @typed}
        on.input={@refusal = none}
      />
      <button class="small">"Go"</button>
    </form>
    <p class="progress" role="status">
      if play.is_on_the_way {
        "Going to {(F64(session.timeline.now) / ticks_per_meter).to_fixed(3)} m…"
      }
    </p>
    if @refusal is some(misread) { <p class="refusal" role="alert">{misread.reason}</p> }
  </div>
}
