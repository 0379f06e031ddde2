// The drawing tools, and a line on how to use the one in hand.
import icons { Icon }
import ./game
import ./mapping
import ./rules/tools { Tool }

table instructions(tool: Tool) -> Str {
  :passage => "Drag downhill from a sinkhole, by way of any dots, to a spring. Water takes an hour for each square across, and each square down."
  :move    => "Drag a chamber, or the middle of a passage, and watch your pulses slide along the charts."
  :pool    => "Press a chamber or a passage to flood it. Press a pool to drain it."
  :erase   => "Press a passage to rub it out, or a chamber to rub out all of its passages."
}

pub view MapControls() {
  live complaint = mapping.objection else mapping.refusal

  <p class="coach" class.complaint={@complaint is not none} role="status">
    if @complaint is some(why) {
      {why.reason}
    } else if mapping.anchor is not none {
      "Now choose where it goes. To stop, press Escape, or the same spot again."
    } else {
      {instructions(mapping.tool)}
    }
  </p>
  <div class="controls">
    <div class="segmented" role="group" aria-label="Tool">
      for tool in Tool.all {
        <button aria-pressed={mapping.tool == tool} on.click={mapping.choose(tool)}>
          <ToolIcon tool={tool}/>
          {tool.label}
        </button>
      }
    </div>
    <div class="history">
      <button
        class="ghost icon"
        aria-label="Undo"
        data-tip="Undo"
        disabled={not mapping.can_undo}
        on.click={mapping.undo_edit()}
      >
        <Icon name={icons.undo_2}/>
      </button>
      <button
        class="ghost icon"
        aria-label="Redo"
        data-tip="Redo"
        disabled={not mapping.can_redo}
        on.click={mapping.redo_edit()}
      >
        <Icon name={icons.redo_2}/>
      </button>
      <button
        class="ghost icon"
        aria-label="Clear the map"
        data-tip="Clear the map"
        disabled={game.map.passages.is_empty()}
        on.click={mapping.clear()}
      >
        <Icon name={icons.trash_2}/>
      </button>
    </div>
  </div>
}

view ToolIcon(tool: Tool) {
  match tool {
    :passage => <Icon name={icons.spline}/>
    :move => <Icon name={icons.move}/>
    :pool => <Icon name={icons.droplet}/>
    :erase => <Icon name={icons.eraser}/>
  }
}
