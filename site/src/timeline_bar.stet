// The timeline under the table, with the controls that go to a moment of the shot.
import icons { Icon }
import ./commands { Command }
import ./keys
import ./panel
import ./play
import ./session
import ./timeline { Misread, Stop, millimeter }
import ./timetable { Tick, ticks_per_meter }

pub view TimelineBar() {
  <div class="timeline" role="group" aria-label="The shot's timeline">
    <StepButton command={:step_back} with_shift={:nudge_back} icon={icons.step_back}/>
    <Track/>
    <StepButton command={:step_on} with_shift={:nudge_on} icon={icons.step_forward}/>
    <DistanceField/>
    <p class="progress">
      <span role="status">
        if play.is_on_the_way { "Going to {exactly(session.timeline.now)}…" }
      </span>
      if not play.is_on_the_way {
        "{panel.in_meters(play.figures.at)} of {panel.in_meters(play.figures.timeline_length)}"
      }
    </p>
  </div>
}

fn exactly(moment: Tick) -> Text { "{(F64(moment) / ticks_per_meter).to_fixed(3)} m" }

view StepButton(command: Command, with_shift: Command, icon: icons.Drawing) {
  <button
    class="ghost icon"
    aria-label={command.label}
    data-tip="{command.label}, or 1 mm with Shift"
    disabled={not session.timeline.can_step()}
    on.click={commands.run(if event.shift { with_shift } else { command })}
  >
    <Icon name={icon}/>
  </button>
}

view Track() {
  live length = session.timeline.length()
  live now = min(session.timeline.now, @length)

  <div class="track">
    <input
      type="range"
      aria-label="Timeline"
      aria-valuetext={exactly(@now)}
      min={0}
      max={@length / millimeter}
      value={@now / millimeter}
      on.pointerdown={if event.button == 0 { session.hold() }}
      on.input={session.go_to(Stop(value * millimeter))}
      on.keydown={press_key(event)}
    />
    <div class="turns">
      for turn in session.timeline.turns {
        if turn > @length { continue }
        <button
          class="plain"
          aria-label="Turn at {exactly(turn)}"
          data-tip="Turn at {exactly(turn)}"
          style.left="{F64(turn) / F64(@length) * 100}%"
          on.click={session.go_to(Stop(turn))}
        ></button>
      }
    </div>
  </div>
}

// The slider's arrow keys take the same steps as the buttons.
fn press_key(event: KeyEvent) {
  way = keys.arrow(event.key) else return
  event.prevent_default()
  millimeters: i8 = if event.shift { 1 } else { 10 }
  session.step(if way.x > way.y { millimeters } else { -millimeters })
}

view DistanceField() {
  var typed = ""
  var refusal: Misread? = none

  fn go() {
    stop = timeline.read_stop(@typed) catch misread {
      @refusal = misread
      return
    }

    session.go_to(stop)
    (@typed, @refusal) = ("", none)
  }

  <form on.submit={go()} on.focusout={@refusal = none}>
    <input
      aria-label="Distance in meters"
      aria-invalid={@refusal is not none}
      placeholder="meters"
      autocomplete="off"
      value={edit @typed}
      on.input={@refusal = none}
    />
    <button>"Go"</button>
  </form>
  if @refusal is some(misread) { <p class="refusal" role="alert">{misread.reason}</p> }
}
