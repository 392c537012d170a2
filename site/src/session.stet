// What the person has chosen. The play loop reads it at each frame.
import math { tau }
import storage
import extra/undo { History }
import ./brush
import ./edition { Edition }
import ./scenes { Scene }
import ./search
import ./setup { Playable, Setup }
import ./timeline { Stop, Timeline, longest }

// These are checked as the page is built.
const scene_tables: List<Playable> = Scene.all.map(scene => {
  start = scene.setup()
  if start.is_playable() { Playable(start) } else { panic("a scene isn't playable") }
})

// The widths of fan that the slider offers, in degrees.
pub const spreads: List<F32> = [0.01, 0.1, 1, 2, 5, 10, 20, 45, 90, 180, 360]

// The last table of the person's own that was in play. The page opens on it.
live saved = storage.slot("table", Scene.oval.setup())

pub var in_play = first_edition(Playable.from_saved(@saved.value) else table_of(:oval))
pub live setup = @in_play.table.setup

// An arrow key that's held down takes some thirty steps a second, so this is about an hour of that.
pub var history = History<Edition>.new(max_steps: 100_000)

// It's none once the person has made a table of their own.
pub live scene = scene_of(@in_play.table)

// While something is being dragged, the shot waits, and this has the setup from before.
var before_drag: Edition? = none
pub live is_dragging = @before_drag is not none
pub live shot_setup = (@before_drag else @in_play).table.setup

var searched_in_vain: Setup? = none
pub live has_search_failed = @searched_in_vain == @setup

// The play loop strikes a new shot whenever this changes.
pub var strikes = 0

// And whenever this does, it works out the same moment again on the changed table.
pub var changes = 0
pub var is_paused = false
pub var timeline = Timeline()

// Whether the shot is paused at a moment that a jump can go to.
pub live is_held = @is_paused and @timeline.now <= longest

// The page goes from table to table by itself, until the person takes a hand.
pub var is_touring = @scene is not none

// These two are the positions of sliders, and each doubles its quantity in two notches.
pub var pace_notch = 0
pub var trail_notch = 1

// The meters that every ball rolls in a second.
pub live pace = (F32(@pace_notch) / 2).exp2()

// The meters in which a trail fades to about a third.
pub live trail_length = (F32(@trail_notch) / 2).exp2()

pub live spread_notch =
  spreads.partition_point(degrees => degrees < @setup.spread.to_degrees() * 0.99)

fn table_of(choice: Scene) -> Playable { scene_tables[Int(choice)] }

fn scene_of(table: Playable) -> Scene? {
  Scene.all.first_where(choice => table_of(choice) == table)
}

fn first_edition(table: Playable) -> Edition { Edition(table, scene_of(table)) }

task tour {
  run while @is_touring and not @is_paused and @scene is some(current)
  restart on @strikes

  await sleep(current.stay)
  @in_play = first_edition(table_of(current.next()))
  prepare_for(current.next())
  strike()
}

pub fn toggle_tour() {
  if @is_touring { return stop_tour() }
  show(@scene else :oval)
  @is_touring = true
}

pub fn stop_tour() { @is_touring = false }

pub fn strike() {
  @strikes += 1
  @is_paused = false
  start_over()
}

pub fn start_over() { @timeline = Timeline() }

pub fn play_on(ticks: u32) { @timeline.play(ticks) }

pub fn note_arrival() { @timeline.note_arrival() }

pub fn go_to(stop: Stop) {
  stop_tour()
  @is_paused = true
  @timeline.go_to(stop)
}

pub fn step(millimeters: i8) {
  if @timeline.stepped(millimeters) is some(stop) { go_to(stop) }
}

// Pauses where the shot is, on a whole millimeter. Past 1,000 m it does nothing.
pub fn hold() { step(0) }

pub fn turn_back() {
  stop_tour()
  @is_paused = false
  @timeline.turn_back()
}

// This strikes even if that table is in play already.
pub fn show(choice: Scene) {
  prepare_for(choice)
  put_in_play(first_edition(table_of(choice)))
  strike()
  drop()
}

fn prepare_for(choice: Scene) {
  (@pace_notch, @trail_notch) = (choice.pace_notch, choice.trail_notch)
  brush.clear()
}

// Goes to a setup in one step, and ends any drag. If the table is then as it was, the shot is left
// alone. Otherwise one that's held keeps its moment, and any other is struck anew.
pub fn change(take changed: Setup) {
  proved require changed.is_playable()
  claim never uses strike except [keep_moment_or_strike]

  drag(changed)
  drop()
}

// Shows a setup without striking. However many calls there are before `drop`, they're one step.
pub fn drag(take changed: Setup) {
  proved require changed.is_playable()
  claim @is_paused == old @is_paused and @timeline == old @timeline

  put_in_play(@in_play.changed_to(Playable(changed)))
}

// The shot waits from now until `drop`, even if nothing is moved.
pub fn begin_drag() { drag(@setup) }

// Shows the table from before the drag again, and doesn't end the drag.
pub fn put_back() { drag(@shot_setup) }

fn put_in_play(take changed: Edition) {
  stop_tour()
  if @before_drag is none { @before_drag = @in_play }
  @in_play = changed
}

pub fn drop() {
  claim never uses strike except [keep_moment_or_strike]
  claim if old @before_drag is not some(start) or start.table == old @in_play.table {
    Storage.set never called
  }

  before = @before_drag.take() else return
  if before.table != @in_play.table { @history.record(before) }
  finish_change(before.table)
}

// Whatever may have changed the table ends with this.
fn finish_change(before: Playable) {
  // Only a change replaces the saved table, which may be another tab's.
  claim if before == old @in_play.table { Storage.set never called }

  // What isn't a change leaves the shot alone too.
  claim if before == old @in_play.table {
    @strikes == old @strikes and @is_paused == old @is_paused and @timeline == old @timeline
  }

  if before == @in_play.table { return }
  if @scene is none { @saved.set(@setup) }
  keep_moment_or_strike()
}

fn keep_moment_or_strike() {
  // Up to 1,000 m, a change while paused moves neither the moment nor a mark, and doesn't play.
  spec is_kept = old @is_paused and old @timeline.now <= 1_000_000_000
  claim @is_paused == is_kept and @timeline == if is_kept { old @timeline } else { Timeline() }

  // The play loop is told of each change, in one way or the other.
  claim @strikes == old @strikes + if is_kept { 0 } else { 1 }
  claim @changes == old @changes + if is_kept { 1 } else { 0 }

  if @is_held { @changes += 1 } else { strike() }
}

pub fn undo() {
  claim never uses strike except [keep_moment_or_strike]

  take_from_history((edit history, edit edition) => history.undo(edit edition))
}

pub fn redo() {
  claim never uses strike except [keep_moment_or_strike]

  take_from_history((edit history, edit edition) => history.redo(edit edition))
}

fn take_from_history(bring_back: fn(edit History<Edition>, edit Edition) -> Bool) {
  stop_tour()
  before = copy @in_play.table
  if not @is_dragging and bring_back(edit @history, edit @in_play) { finish_change(before) }
}

pub fn find_repeat() {
  match search.next_repeat(@setup) {
    some(found) => change(found)
    none => @searched_in_vain = @setup
  }
}

pub fn toggle_pause() {
  @is_paused = not @is_paused
  @timeline.settle()
}

pub fn set_spread(notch: Int) {
  if spreads.get(notch) is some(degrees) {
    change(Setup { ..@setup, spread: degrees * (tau / 360) })
  }
}

pub fn set_pace(notch: Int) {
  stop_tour()
  @pace_notch = notch
}

pub fn set_trail(notch: Int) {
  stop_tour()
  @trail_notch = notch
}
