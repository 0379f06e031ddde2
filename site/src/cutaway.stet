// The cutaway's moving layer, and its controls.
import icons { Icon }
import ./game
import ./picture/equipment { Plume, Pouring }
import ./picture/green_water { GreenWater }
import ./picture/layout { height, width }
import ./playback

pub view RunningWater() {
  live outflows = game.hill.springs.map(it => (it.spot, playback.film.pulses(it.spot)))

  <svg class="layer" viewBox="0 0 {width} {height}" aria-hidden="true">
    <GreenWater hollows={playback.hollows} film={playback.film} hour={playback.hour}/>
    for sinkhole in playback.sinkholes key sinkhole {
      <Pouring sinkhole={sinkhole} dye={:green} hour={playback.hour}/>
    }
    for (spring, pulses) in @outflows key spring {
      <Plume spring={spring} dye={:green} pulses={pulses} hour={playback.hour}/>
    }
  </svg>
}

pub view CutawayControls() {
  <div class="caption">
    if playback.network.passages.is_empty() {
      <p class="coach">"So far your map is solid rock. Draw some passages, and water will run."</p>
    } else {
      <Ledger/>
    }
    if game.survey.is_solved {
      <div class="segmented" role="group" aria-label="Network">
        <button
          aria-pressed={not playback.shows_real_cave}
          on.click={playback.show_real_cave(false)}
        >
          "Your map"
        </button>
        <button aria-pressed={playback.shows_real_cave} on.click={playback.show_real_cave(true)}>
          "The real cave"
        </button>
      </div>
    }
  </div>
  <div class="controls">
    <button
      class="icon"
      aria-label={if playback.is_playing { "Pause" } else { "Play" }}
      on.click={playback.toggle()}
    >
      <Icon name={if playback.is_playing { icons.pause } else { icons.play }}/>
    </button>
    <span class="clock">"Hour {playback.whole_hour}"</span>
    <input
      type="range"
      aria-label="Hour"
      min="0"
      max={playback.end_hour}
      value={Int(playback.whole_hour)}
      on.input={playback.seek(value)}
    />
    if game.hill.sinkholes.size > 1 {
      <select aria-label="Pour into" value={playback.source} on.change={playback.pour_into(value)}>
        <option value="">"Every sinkhole"</option>
        for sinkhole in game.hill.sinkholes {
          <option value={sinkhole.name}>{sinkhole.name}</option>
        }
      </select>
    }
  </div>
}

view Ledger() {
  live count = playback.film.ledger(playback.whole_hour)

  <p class="coach ledger">
    <span><b>{@count.poured.with_commas()}</b> " poured"</span>
    " = "
    <span class="below"><b>{@count.underground.with_commas()}</b> " underground"</span>
    " + "
    <span>
      <b>{@count.surfaced.with_commas()}</b> " out" <span class="wide-only">" at the springs"</span>
    </span>
  </p>
}
