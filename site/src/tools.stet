// The tool that's chosen, and what a press on the table does with it.
import shading { Vec2 }
import ./editing { Handle }
import ./session

table Tool | title: Str   | advice: Str {
  move     | "Move"       | "Drag a letter to bend its cushion, or press on the cloth to strike from there."
  post     | "Add post"   | "Press on the cloth to stand a post there, or type O. The dot on its edge sets its size."
  pocket   | "Cut pocket" | "Press on the cloth or a cushion to cut a pocket there, or type K."
  erase    | "Erase"      | "Press on a post or a pocket to take it away."
}

var tool = Tool.move

pub live advice = @tool.advice
pub live is_erasing = @tool == :erase

// Returns what the pointer now holds.
pub fn use_at(point: Vec2) -> Handle? {
  var setup = session.setup
  handle = match @tool {
    :move => editing.place_striker(edit setup, point)
    :post => editing.add(edit setup, :post, point)
    :pocket => editing.add(edit setup, :pocket, point)
    :erase => {
      editing.erase(edit setup, point)
      if setup != session.setup { session.change(setup) }
      return none
    }
  }

  if handle is not none { session.drag(setup) }
  handle
}

pub view Tools() {
  <div class="segmented" role="group" aria-label="Tool">
    for choice in Tool.all {
      <button aria-pressed={@tool == choice} on.click={@tool = choice}>{choice.title}</button>
    }
  </div>
}
