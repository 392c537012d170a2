// The page: the table with its tools, and a panel beside it.
import icons { Icon }
import widgets/dialog
import widgets/shortcuts
import widgets/tooltips
import ./bounce_map
import ./commands { Command }
import ./inspection { Inspector, Nobody }
import ./panel
import ./scenes { Scene }
import ./session
import ./stage
import ./timeline_bar
import ./tools

with Inspector = Nobody {}

// Everything that's saved goes through the function that only saves a change.
claim never uses Storage.set except [session.finish_change]

view Page() {
  <main on.keydown={commands.press(event)}>
    <header>
      <h1>"One Shot, " <em>"Every Direction"</em></h1>
      <Scenes/>
    </header>
    <stage.Stage/>
    <footer>
      <timeline_bar.TimelineBar/>
      <p class="caption">{session.scene.map(scenes.caption) else "A table of your own."}</p>
      <Toolbar/>
      <p class="advice">{tools.advice}</p>
    </footer>
    <aside>
      <section><bounce_map.BounceMap/></section>
      <section><panel.Counts/></section>
      <section><panel.WhiteBall/></section>
      <section><panel.Sliders/></section>
    </aside>
    if commands.shows_help { <Help/> }
    <tooltips.Tooltips/>
  </main>
}

view Scenes() {
  <nav aria-label="Tables">
    for choice in Scene.all {
      <button
        class="ghost small"
        aria-pressed={session.scene == choice}
        on.click={session.show(choice)}
      >
        {choice.title}
      </button>
    }
    <button
      class="ghost small tour"
      aria-pressed={session.is_touring}
      data-tip="Go from table to table"
      on.click={session.toggle_tour()}
    >
      "Tour"
    </button>
  </nav>
}

view Toolbar() {
  <div class="toolbar">
    <div class="row">
      <button class="primary" on.click={commands.run(:strike)}>
        <Icon name={icons.sun}/>"Strike"
      </button>
      <IconButton
        command={:pause}
        icon={if session.is_paused { icons.play } else { icons.pause }}
        label={if session.is_paused { "Play" } else { "Pause" }}
      />
      <IconButton command={:turn_back} icon={icons.rewind}/>
    </div>
    <tools.Tools/>
    <div class="row">
      <IconButton command={:undo} icon={icons.undo_2} disabled={not session.history.can_undo()}/>
      <IconButton command={:redo} icon={icons.redo_2} disabled={not session.history.can_redo()}/>
      <IconButton command={:help} icon={icons.circle_question_mark}/>
    </div>
  </div>
}

view IconButton(command: Command, icon: icons.Drawing, label: Str? = none, ...button) {
  name = label else command.label
  <button class="ghost icon" aria-label={name} data-tip={name} on.click={commands.run(command)} ...>
    <Icon name={icon}/>
  </button>
}

view Help() {
  <dialog.Dialog aria-label="Help" on.close={commands.run(:help)}>
    <h2 tabindex="-1" autofocus>"A hundred thousand balls, struck from one point"</h2>
    <p>
      "They pass through one another and never slow down. A ball's color says which way it was struck. "
      "A few are drawn larger, so that you can follow them."
    </p>
    <p>
      "Across the map is where a bounce happened, by the cushion's letter or the post's number. "
      "Up it is the angle, where 0° is straight back out. "
      "An orderly table draws curves there, and a chaotic one fills it with dust."
    </p>
    <p>"Rounding builds up as the balls roll. It spoils the oval's meetings after about 15 m."</p>
    <p>
      "Try turning the balls back. From a hundred meters, they come home to within a millimeter or two in the triangle. "
      "How nearly they do in the circle depends on where they're struck from: it may be a few millimeters, or several centimeters from near the rim. "
      "On a chaotic table, errors of a thousandth of a millimeter grow at every bounce, and soon they can't."
    </p>
    <p>
      "The timeline goes to any moment of the shot, up to 1,000 m. Drag along it, type a distance, or step. "
      "Each turning back leaves a mark there, and turning back on a mark removes it."
    </p>
    <p>
      "Change the table while the shot is paused, and it stays at that moment with its marks, so you can see what the change does there. "
      "That goes for the striking point, the aim, the fan, Undo and Redo too. A change while it's playing, or past 1,000 m, strikes a new shot."
    </p>
    <p>
      "The arrow keys move a handle or the brush. With Shift, a handle takes smaller steps and the brush draws a stroke. "
      "Delete removes a post or a pocket."
    </p>
    <shortcuts.Sheet commands={commands.all}/>
    <footer><button on.click={commands.run(:help)}>"Close"</button></footer>
  </dialog.Dialog>
}
