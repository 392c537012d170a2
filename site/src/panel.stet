// The figures and the sliders beside the table.
import ./path { Path, Verdict }
import ./play { Figures }
import ./repeats
import ./session
import ./tally { shot_size }
import ./timetable { Tick, ticks_per_meter }

pub view Counts() {
  Figures { at, tally, gathered_within, .. } = play.figures

  <dl class="counts">
    <div><dt>"On the table"</dt><dd>{tally.rolling().with_commas()}</dd></div>
    <div><dt>"In pockets"</dt><dd>{tally.pocketed().with_commas()}</dd></div>
    <div><dt>"Rolled"</dt><dd>{in_meters(at)}</dd></div>
    <div>
      <dt>"Gathered within"</dt>
      <dd id="gathered">{gathered_within.map(in_millimeters) else "–"}</dd>
    </div>
  </dl>
  <meter aria-label="Balls on the table" max={shot_size} value={tally.rolling()}></meter>
}

// Millimeters would only be a blur while the shot plays.
pub fn in_meters(moment: Tick) -> Text {
  "{(F64(moment) / ticks_per_meter).to_fixed(if session.is_paused { 3 } else { 1 })} m"
}

fn in_millimeters(meters: F32) -> Text {
  tenths = (meters * 10_000).round().to_int() else panic("a ball has no position")
  "{(tenths / 10).with_commas()}.{tenths % 10} mm"
}

expect in_millimeters(0.01686) == "16.9 mm" and in_millimeters(1.51099) == "1,511.0 mm"

pub view WhiteBall() {
  live verdict = Path.of(session.setup).verdict

  millimeters = (F64(repeats.position_tolerance) / 1000).to_fixed(0)
  degrees = (F64(repeats.direction_tolerance) * 360 / repeats.full_turn).to_fixed(1)

  <h2>"The white ball" <small>"drag its arrow to aim it"</small></h2>
  <div class="note">
    <p id="verdict" role="status" class.repeating={@verdict is :repeating(_)}>
      {describe(@verdict)}
    </p>
    <button class="small" disabled={session.has_search_failed} on.click={session.find_repeat()}>
      if session.has_search_failed {
        "None found"
      } else if @verdict is :repeating(_) {
        "Find another"
      } else {
        "Find a repeat"
      }
    </button>
  </div>
  <p class="fine-print">
    "Repeating means back within {millimeters} mm of its first bounce, and leaving within {degrees}° of the same direction."
  </p>
}

fn describe(verdict: Verdict) -> Text {
  match verdict {
    :repeating(period) => "Repeating after {period.with_noun("bounce", "bounces")}"
    :pocketed(0) => "Straight into a pocket"
    :pocketed(bounces) => "Pocketed after {bounces.with_noun("bounce", "bounces")}"
    :open => "No return in {path.longest_period} bounces"
    :unsure => "Too sensitive to call"
  }
}

pub view Sliders() {
  <div class="sliders">
    <Slider
      label="Fan"
      reading="{session.spreads[session.spread_notch]}°"
      low={0}
      high={session.spreads.size - 1}
      notch={session.spread_notch}
      on.slide={session.set_spread(value)}
    />
    <Slider
      label="Pace"
      reading="{session.pace.to_fixed(1)} m/s"
      low={-4}
      high={8}
      notch={session.pace_notch}
      on.slide={session.set_pace(value)}
    />
    <Slider
      label="Trails"
      reading="{session.trail_length.to_fixed(1)} m"
      low={-6}
      high={11}
      notch={session.trail_notch}
      on.slide={session.set_trail(value)}
    />
  </div>
}

view Slider(label: Str, reading: Str, low: Int, high: Int, notch: Int, on.slide: Int) {
  <label>
    <span>{label}</span>
    <input
      type="range"
      aria-label={label}
      aria-valuetext={reading}
      min={low}
      max={high}
      value={notch}
      on.input={on.slide(value)}
    />
    <span class="reading">{reading}</span>
  </label>
}
