// The Map step's controls: the drawing tools, Undo, hints and the test.
import icons { Icon }
import widgets/dialog
import ./coach { Coach }
import ./game
import ./mapping
import ./navigation
import ./rules/tools { Tool }

live is_blank = game.map.passages.is_empty()

pub view MapControls() {
  <Coach/>
  <div class="controls">
    <div class="segmented" role="group" aria-label="Tool">
      for tool in Tool.all {
        <button aria-pressed={mapping.tool == tool} on.click={mapping.choose(tool)}>
          <ToolIcon tool={tool}/>
          {tool.label}
        </button>
      }
    </div>
    <div class="history">
      <IconButton label="Undo" disabled={not mapping.can_undo} on.click={mapping.undo_edit()}>
        <Icon name={icons.undo_2}/>
      </IconButton>
      <IconButton label="Redo" disabled={not mapping.can_redo} on.click={mapping.redo_edit()}>
        <Icon name={icons.redo_2}/>
      </IconButton>
      <IconButton label="Clear the map" disabled={@is_blank} on.click={mapping.clear()}>
        <Icon name={icons.trash_2}/>
      </IconButton>
    </div>
    <button class="ghost end" disabled={not game.has_hints_left} on.click={ask_for_hint()}>
      <Icon name={icons.lightbulb}/>
      "Hint"
    </button>
    <button
      class="primary"
      disabled={@is_blank}
      on.click={if mapping.submit() { navigation.celebrate() }}
    >
      "Test my map"
    </button>
  </div>
}

// Only the first hint costs anything, so only that one is asked about.
action ask_for_hint() {
  skip if running

  mapping.cancel()
  if game.survey.hints == 0 and not game.survey.stars.has(:unaided) {
    detail = "Each hint pencils in one real chamber, from the top down. You'll give up one star."
    if not await dialog.confirm("Take a hint?", detail: detail, accept: "Take a hint") { return }
  }

  game.take_hint()
}

view IconButton(label: Str, children: view(), ...button) {
  <button class="ghost icon" aria-label={label} data-tip={label} ...>children()</button>
}

view ToolIcon(tool: Tool) {
  match tool {
    :passage => <Icon name={icons.spline}/>
    :move => <Icon name={icons.move}/>
    :pool => <Icon name={icons.droplet}/>
    :erase => <Icon name={icons.eraser}/>
  }
}
