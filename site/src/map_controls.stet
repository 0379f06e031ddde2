// The drawing tools, and a line on how to use the one in hand.
import icons { Icon }
import widgets/dialog
import ./following
import ./game
import ./mapping
import ./navigation
import ./notebook/words
import ./rules/tools { Tool }
import ./tracing

table instructions(tool: Tool) -> Str {
  :passage => "Drag downhill from a sinkhole, by way of any dots, to a spring. Water takes an hour for each square across, and each square down."
  :move    => "Drag a chamber, or the middle of a passage, and watch your pulses slide along the charts. Drop one chamber on another to merge them."
  :pool    => "Press a chamber or a passage to flood it. Press a pool to drain it."
  :erase   => "Press a passage to rub it out, or a chamber to rub out all of its passages."
}

live is_blank = game.map.passages.is_empty()

pub view MapControls() {
  <p
    class="coach"
    class.complaint={complaint() is not none}
    class.merging={mapping.will_merge}
    role="status"
  >
    {complaint() else advice()}
  </p>
  <div class="controls">
    <div class="segmented" role="group" aria-label="Tool">
      for tool in Tool.all {
        <button aria-pressed={mapping.tool == tool} on.click={mapping.choose(tool)}>
          <ToolIcon tool={tool}/>
          {tool.label}
        </button>
      }
    </div>
    <div class="history">
      <IconButton label="Undo" disabled={not mapping.can_undo} on.click={mapping.undo_edit()}>
        <Icon name={icons.undo_2}/>
      </IconButton>
      <IconButton label="Redo" disabled={not mapping.can_redo} on.click={mapping.redo_edit()}>
        <Icon name={icons.redo_2}/>
      </IconButton>
      <IconButton label="Clear the map" disabled={@is_blank} on.click={mapping.clear()}>
        <Icon name={icons.trash_2}/>
      </IconButton>
    </div>
    <button class="ghost end" disabled={not game.has_hints_left} on.click={ask_for_hint()}>
      <Icon name={icons.lightbulb}/>
      "Hint"
    </button>
    <button
      class="primary"
      disabled={@is_blank}
      on.click={if mapping.submit() { navigation.celebrate() }}
    >
      "Test my map"
    </button>
  </div>
}

// Only the first hint costs anything, so only that one is asked about.
action ask_for_hint() {
  skip if running

  mapping.cancel()
  if game.survey.hints == 0 and not game.survey.stars.has(:unaided) {
    detail = "Each hint pencils in one real chamber, from the top down. You'll give up one star."
    if not await dialog.confirm("Take a hint?", detail: detail, accept: "Take a hint") { return }
  }

  game.take_hint()
}

fn complaint() -> Text? {
  if mapping.objection is some(why) { return why.reason }

  // One that has been seen waits while a chamber is read.
  if mapping.has_pointed_since and reading() is not none { return none }
  if mapping.refusal is some(why) { return why.reason }
  if not mapping.was_rejected { return none }
  for sheet in tracing.sheets {
    if not sheet.is_mapped {
      return "Not yet. Your map has no passage from {sheet.sinkhole.name}."
    }

    entry = sheet.entries.first_where(it => it.verdict == :differs) else continue
    return "Not yet. From {sheet.sinkhole.name} to {entry.spring.name}, your map's pulses differ from the notebook's."
  }

  "Not yet. Your map fits your notebook, but it's wrong about something that you haven't traced. Run another trial."
}

// What the followed dye does at the chamber that's pointed at.
fn reading() -> Text? {
  spread = try following.spread
  stop = spread.at((try mapping.aim).spot)
  if not words.is_read(spread.dosing, stop) { return none }
  "{words.title(spread.dosing, stop.spot)} {words.reading(spread.dosing, stop)}"
}

fn advice() -> Text {
  if mapping.will_merge {
    warning = "These two chambers will merge. To stop, press Escape, or move on."
    return if reading() is some(said) { "{warning} {said}" } else { warning }
  }

  if mapping.anchor is not none {
    next = "Now choose where it goes. To stop, press Escape, or the same spot again."
    return if reading() is some(said) { "{said} {next}" } else { next }
  }

  if reading() is some(said) { return said }
  if tracing.sheets.all(it => it.fits()) { return "Every pulse fits. Test your map!" }

  has_dead_end = game.map.chambers().any(it => game.map.ways_out(it).is_empty())
  if has_dead_end and mapping.tool == :passage {
    return "A dashed chamber is a dead end, which traps dye. Draw on from it to a spring."
  }

  instructions(mapping.tool)
}

view IconButton(label: Str, children: view(), ...button) {
  <button class="ghost icon" aria-label={label} data-tip={label} ...>children()</button>
}

view ToolIcon(tool: Tool) {
  match tool {
    :passage => <Icon name={icons.spline}/>
    :move => <Icon name={icons.move}/>
    :pool => <Icon name={icons.droplet}/>
    :erase => <Icon name={icons.eraser}/>
  }
}
