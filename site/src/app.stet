// The page: the table with its tools, and a panel beside it.
import icons { Icon }
import ./bounce_map
import ./panel
import ./scenes { Scene }
import ./session
import ./stage

const own_table = "Drag a letter to bend its cushion, or press on the cloth to strike from there."

view Page() {
  <main>
    <header>
      <h1>"One Shot, " <em>"Every Direction"</em></h1>
      <Scenes/>
    </header>
    <stage.Stage/>
    <footer>
      <p class="caption">{stage.advice else session.scene.map(scenes.caption) else own_table}</p>
      <div class="toolbar"><Transport/><stage.Tools/><History/></div>
    </footer>
    <aside>
      <section><bounce_map.BounceMap/></section>
      <section><panel.Counts/></section>
      <section><panel.WhiteBall/></section>
      <section><panel.Sliders/></section>
    </aside>
  </main>
}

view Scenes() {
  <nav aria-label="Tables">
    for choice in Scene.all {
      <button
        class="ghost small"
        aria-pressed={session.scene == choice}
        on.click={session.show(choice)}
      >
        {choice.title}
      </button>
    }
  </nav>
}

view Transport() {
  <div class="row">
    <button class="primary" on.click={session.strike()}><Icon name={icons.sun}/>"Strike"</button>
    <button
      class="ghost icon"
      aria-label={if session.is_paused { "Play" } else { "Pause" }}
      on.click={session.toggle_pause()}
    >
      <Icon name={if session.is_paused { icons.play } else { icons.pause }}/>
    </button>
    <button class="ghost icon" aria-label="Turn back" on.click={session.turn_back()}>
      <Icon name={icons.rewind}/>
    </button>
  </div>
}

view History() {
  <div class="row">
    <button
      class="ghost icon"
      aria-label="Undo"
      disabled={not session.history.can_undo()}
      on.click={session.go_back()}
    >
      <Icon name={icons.undo_2}/>
    </button>
    <button
      class="ghost icon"
      aria-label="Redo"
      disabled={not session.history.can_redo()}
      on.click={session.go_forward()}
    >
      <Icon name={icons.redo_2}/>
    </button>
  </div>
}
