// The page: the table with its tools, and a panel beside it.
import browser
import icons { Icon }
import ./panel
import ./play
import ./scenes { Scene }
import ./session

view Page() {
  <main>
    <header>
      <h1>"One Shot, " <em>"Every Direction"</em></h1>
      <Scenes/>
    </header>
    <div class="stage">
      <canvas
        id="table"
        role="img"
        aria-label="The table"
        on.mount={play.use_table_canvas(element)}
      ></canvas>
      if play.has_gpu == false {
        <p class="no-gpu" role="alert">
          "This page needs WebGPU, and this browser doesn't offer it."
        </p>
      }
    </div>
    <footer>
      <p class="caption">{scenes.caption(session.scene)}</p>
      <div class="toolbar"><Transport/></div>
    </footer>
    <aside>
      <section><panel.Counts/></section>
      <section><panel.Sliders/></section>
    </aside>
  </main>
}

view Scenes() {
  <nav aria-label="Tables">
    for choice in Scene.all {
      <button
        class="ghost small"
        aria-pressed={session.scene == choice}
        on.click={session.show(choice)}
      >
        {choice.title}
      </button>
    }
  </nav>
}

view Transport() {
  <div class="row">
    <button class="primary" on.click={session.strike()}><Icon name={icons.sun}/>"Strike"</button>
    <button
      class="ghost icon"
      aria-label={if session.is_paused { "Play" } else { "Pause" }}
      on.click={session.toggle_pause()}
    >
      <Icon name={if session.is_paused { icons.play } else { icons.pause }}/>
    </button>
  </div>
}
