// What a shot has left behind it: its trails on the table, and its bounces on the map.
import browser
import graphics as g
import ./film { Film }
import ./framing { Framing }
import ./palette { Palette }
import ./plot
import ./shot { Shot }
import ./swarm

pub type Traces { pub readonly trails: Film, pub readonly bounces: Film }

pub fn Traces.new() -> Traces { Traces { trails: Film(1, 1), bounces: Film(1, 1) } }

pub fn Traces.duplicate(self) -> Traces {
  Traces { trails: @trails.duplicate(), bounces: @bounces.duplicate() }
}

pub fn Traces.blank_like(self) -> Traces {
  Traces { trails: @trails.blank_like(), bounces: @bounces.blank_like() }
}

pub fn Traces.fit(edit self, table: HTMLCanvasElement, map: HTMLCanvasElement) {
  @trails.fit(g.Extent(table.width), g.Extent(table.height))
  @bounces.fit(g.Extent(map.width), g.Extent(map.height))
}

pub fn Traces.wipe_trails(edit self) { @trails.wipe() }

// Adds the shot's last step. A trail fades to about a third over `trail_length` meters. A jump's
// steps are long enough to show as bands, unless it fades along each of them too.
pub fn Traces.add_trails(
  edit self,
  shot: Shot,
  palette: Palette,
  trail_length: F32,
  in_jump: Bool = false,
) {
  fading = if in_jump { 1 / trail_length } else { 0 }
  view = Framing(F64(@trails.picture.width), F64(@trails.picture.height))
  @trails.expose(shot.fade_over(trail_length), (edit pass) => {
    pass.camera = view.camera
    swarm.draw_trails(edit pass, shot, palette, view, trail_length.pow(-0.8), fading)
  })
}

pub fn Traces.add_bounces(edit self, shot: Shot) {
  pixel_size = 1 / F32(@bounces.picture.height)
  @bounces.expose(shot.fade_over(plot.memory), (edit pass) => {
    pass.camera = plot.camera
    plot.draw_new_bounces(edit pass, shot, pixel_size)
  })
}
