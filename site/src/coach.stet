// The line under the hill in the Map step: what it says, and when that changes.
import ./following
import ./game
import ./mapping
import ./notebook/words
import ./rules/network { Refusal }
import ./rules/tools { Tool }
import ./tracing

// Something that the player did and that went wrong: a stroke, or a test of the map.
pub type Complaint = refused(Refusal) | wrong_map

// A complaint is fresh until the player points somewhere else. After that it gives way while a
// chamber is read, and comes back.
type Standing = nothing | fresh(Complaint) | seen(Complaint)
var standing = Standing.nothing

pub fn complain(complaint: Complaint) { @standing = :fresh(complaint) }

// The player has begun something else: a press, another tool or step, Undo and the like.
pub fn drop_complaint() { @standing = :nothing }

// A hand that shakes where a stroke was refused hasn't pointed anywhere else.
pub fn notice_pointing(is_same_spot: Bool = false) {
  :fresh(complaint) = @standing else return
  if not (is_same_spot and complaint is :refused(_)) { @standing = :seen(complaint) }
}

pub view Coach() {
  live said = message()

  <p
    class="coach"
    class.complaint={@said.tone == :complaint}
    class.merging={@said.tone == :merging}
    role="status"
  >
    {@said.text}
  </p>
}

type Tone = plain | complaint | merging
data Message { text: Text, tone: Tone = :plain }

const merge_warning = "These two chambers will merge. To stop, press Escape, or move on."
const next_end = "Now choose where it goes. To stop, press Escape, or the same spot again."

// The first of these that applies is what the line says.
fn message() -> Message {
  if mapping.will_refuse is some(why) { return complaining(:refused(why)) }

  read = reading()
  if mapping.will_merge {
    return Message { text: sentences([merge_warning, read]), tone: :merging }
  }

  if mapping.anchor is not none { return Message { text: sentences([read, next_end]) } }
  if @standing is :fresh(complaint) { return complaining(complaint) }
  if read is some(text) { return Message { text } }
  if @standing is :seen(complaint) { return complaining(complaint) }
  Message { text: advice() }
}

fn sentences(parts: [Text?]) -> Text { parts.filter_map(it => it).join(" ") }

fn complaining(complaint: Complaint) -> Message {
  text: Text = match complaint {
    :refused(why) => why.reason
    :wrong_map => "Not yet. {first_fault()}"
  }

  Message { text, tone: :complaint }
}

// What the notebook can tell of why a map is wrong.
fn first_fault() -> Text {
  for sheet in tracing.sheets {
    if not sheet.is_mapped { return "Your map has no passage from {sheet.sinkhole.name}." }
    entry = sheet.entries.first_where(it => it.verdict == :differs) else continue
    return "From {sheet.sinkhole.name} to {entry.spring.name}, your map's pulses differ from the notebook's."
  }

  "Your map fits your notebook, but it's wrong about something that you haven't traced. Run another trial."
}

// What the followed dye does at the chamber that's pointed at.
fn reading() -> Text? {
  spread = try following.spread
  stop = spread.at((try mapping.aim).spot)
  if not words.is_read(spread.dosing, stop) { return none }
  "{words.title(spread.dosing, stop.spot)} {words.reading(spread.dosing, stop)}"
}

fn advice() -> Str {
  if tracing.sheets.all(it => it.fits()) { return "Every pulse fits. Test your map!" }

  has_dead_end = game.map.chambers().any(it => game.map.ways_out(it).is_empty())
  if has_dead_end and mapping.tool == :passage {
    return "A dashed chamber is a dead end, which traps dye. Draw on from it to a spring."
  }

  instructions(mapping.tool)
}

table instructions(tool: Tool) -> Str {
  :passage => "Drag downhill from a sinkhole, by way of any dots, to a spring. Water takes an hour for each square across, and each square down."
  :move    => "Drag a chamber, or the middle of a passage, and watch your pulses slide along the charts. Drop one chamber on another to merge them."
  :pool    => "Press a chamber or a passage to flood it. Press a pool to drain it."
  :erase   => "Press a passage to rub it out, or a chamber to rub out all of its passages."
}
