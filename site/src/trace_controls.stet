// The controls for setting up a trial and pouring it.
import ./game
import ./navigation
import ./picture/equipment { Bottle }
import ./rules/cave { logger_count, trial_hours }
import ./rules/flow { dose }
import ./rules/trial { Dye }
import ./tracing

live is_traced = tracing.sheets.all(it => it.is_complete())

pub view TraceControls() {
  <p class="coach" role="status">{advice()}</p>
  <div class="controls">
    if tracing.whole_hour is some(hour) {
      <span class="clock">"Hour {hour}"</span>
      <progress aria-label="The trial" max={trial_hours} value={hour}></progress>
      <button on.click={tracing.finish()}>"Skip to the end"</button>
    } else {
      <div class="segmented" role="group" aria-label="Dye">
        for dye in Dye.all { <DyeButton dye={dye}/> }
      </div>
      <span class="muted loggers">
        "{(logger_count - tracing.plan.watched.size).with_noun("logger", "loggers")} free"
      </span>
      if @is_traced and not tracing.plan.is_ready() {
        <button class="primary end" on.click={navigation.show(:map)}>"Draw your map"</button>
      } else {
        <button
          class="primary end"
          disabled={not tracing.plan.is_ready()}
          on.click={tracing.pour()}
        >
          "Pour the dye"
        </button>
      }
    }
  </div>
}

view DyeButton(dye: Dye) {
  <button
    class="dye-{dye.name}"
    aria-pressed={tracing.dye_in_hand == dye}
    on.click={tracing.pick_up(dye)}
  >
    <svg class="bottle-icon" viewBox="-13 -41 26 43" aria-hidden="true">
      <Bottle is_full={tracing.plan.sinkhole_of(dye) is none}/>
    </svg>
    {dye.label}
  </button>
}

fn advice() -> Text {
  plan = tracing.plan
  if tracing.is_running {
    return "The dye is underground. Watch the springs, and your notebook."
  }

  if @is_traced and not plan.is_ready() {
    return "Every unit of dye is accounted for. What kind of cave would give those pulses?"
  }

  if plan.pours.is_empty() {
    return "Press a sinkhole to stand a bottle beside it. Each holds {dose.with_commas()} units of dye."
  }

  if plan.watched.is_empty() {
    return "Press the springs that you want to watch. You have {logger_count} loggers."
  }

  if plan.pours.size < min(game.hill.sinkholes.size, Dye.all.size) {
    return "Another sinkhole could take another color, in the same trial."
  }

  if plan.watched.size < logger_count { "You can watch one more spring." } else { "Ready to pour." }
}
