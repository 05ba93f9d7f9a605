// The tool rack, and the tray below it that has whatever the chosen tool needs.
import icons { Icon }
import /site/src/drawing/screen { return_to_grid }
import /site/src/drawing/symbols { kind_icon }
import /site/src/rules/grid { cell_name }
import /site/src/rules/puzzle { boxes }
import ./choices { Choices }
import ./hand { Tool }
import ./walkthrough { Walkthrough }
import ./work

pub view Tools() {
  <div class="rack" role="group" aria-label="Tools">
    for tool in Tool.all {
      <button class="plain" aria-pressed={hand.tool == tool} on.click={hand.pick_up(tool)}>
        <Icon name={icon_for(tool)}/>
        {tool.label}
      </button>
    }
  </div>
}

fn icon_for(tool: Tool) -> icons.Drawing {
  if tool.draws is some(kind) { return kind_icon(kind) }
  if tool is :erase { icons.eraser } else { icons.footprints }
}

pub view Tray() {
  <section class="panel tray" aria-label="{hand.tool.label} tool">
    if hand.tool is :explain { <Walkthrough/> }
    <p class.muted={hand.tool is :explain}>{prompt()}</p>
    if not hand.choices.is_empty() { <Choices/> }
    if not hand.sketch.cells.is_empty() {
      <button
        class="link"
        on.click={
          hand.put_down()
          return_to_grid(event)
        }
      >
        "Cancel"
      </button>
    } else if hand.tool is :region and not boxes.all(box => work.clues.has(box)) {
      <button on.click={hand.add_boxes()}>"Use the six sudoku boxes"</button>
    }
  </section>
}

fn prompt() -> Text {
  size = hand.sketch.cells.size
  match hand.tool {
    :digit if size == 0 => "Click a cell to give its digit."
    :digit => "Which digit goes in {cell_name(hand.sketch.cells[0])}?"
    :erase => "Click a clue to remove it. Digits go first, then chains, cages and regions."
    :explain => "Click a cell to see the step that decides it."
    _ if size == 1 => "Now add a cell next to it."
    :region if size == 0 => "Drag across two to six cells. No digit repeats in a region."
    :cage if size == 0 => "Drag across two to six cells. Their digits differ, and make a total."
    :chain if size == 0 => "Drag through two to six cells. Digits rise from the round end."
    :cage => "What do these {size} cells add up to?"
    :region | :chain if size == grid.side => "Six cells is the most that it can have."
    :region | :chain => "That's {size} cells. Click more, or add it as it is."
  }
}
