// The page. It moves the world on and draws it at each frame.
import browser
import gpu
import graphics
import ./scenes { Scene }
import ./timetable { to_ticks }
import ./world { World }

var screen: HTMLCanvasElement? = none
var has_gpu: Bool? = none
var scene = Scene.oval

// A browser may take its GPU away, as after a long sleep, and then have none for a while.
task find_gpu {
  loop {
    @has_gpu = await gpu.start()
    if @has_gpu == true {
      await gpu.lost()
      @has_gpu = none
    }

    await sleep(2s)
  }
}

task play {
  run while @has_gpu == true and @screen is some(canvas)
  restart on @scene

  var world = World(@scene.setup())
  var last_frame = await Window.next_frame()
  loop {
    now = await Window.next_frame()

    // A hidden tab gets no frames, so the gap is limited.
    seconds = min(now - last_frame, 250.0) / 1000.0
    last_frame = now
    graphics.resize_to_display(canvas)
    world.advance(to_ticks(F32(seconds)))
    world.draw_table(canvas, 1.2)
  }
}

view Page() {
  <main>
    <canvas id="table" role="img" aria-label="The table" on.mount={@screen = element}></canvas>
    <nav>
      for choice in Scene.all {
        <button on.click={@scene = choice}>{choice.title}</button>
      }
    </nav>
    if @has_gpu == false { <p>"This page needs WebGPU."</p> }
  </main>
}
