// The picture of the hill, with the names of its openings laid over it.
import ./cutaway { RunningWater }
import ./drawing_board { DrawingBoard }
import ./game
import ./navigation
import ./picture/caverns { Bedrock, Caverns }
import ./picture/equipment { Logger, Plume, Pouring }
import ./picture/layout { height, point_of, width }
import ./picture/openings { Beck, Sinkhole, Spring }
import ./picture/scenery { Backdrop, Hillside, River }
import ./picture/survey_drawing { SquaredPaper }
import ./playback
import ./rules/hill { Opening }
import ./tracing

const skies: List<Literal> = ["dusk", "dawn", "noon"]

pub view Stage() {
  live hill = game.hill
  live is_flowing = tracing.is_running or (navigation.mode == :cutaway and playback.is_playing)

  <div
    class="stage {skies[game.number % skies.size]}"
    class.night={navigation.mode == :cutaway}
    class.flowing={@is_flowing}
  >
    <svg viewBox="0 0 {width} {height}" role="img" aria-label="The hill">
      <Backdrop/>
      for sinkhole in @hill.sinkholes { <Beck sinkhole={sinkhole.spot}/> }
      if navigation.mode == :map { <SquaredPaper/> }
      if navigation.mode == :cutaway {
        <Bedrock/>
        <Caverns hollows={playback.hollows}/>
      }
      <Hillside is_cut_away={navigation.mode != :trace}/>
      <River/>
      for sinkhole in @hill.sinkholes { <Sinkhole place={sinkhole.spot}/> }
      for spring in @hill.springs { <Spring place={spring.spot}/> }
    </svg>
    match navigation.mode {
      :trace => <TrialOnHill/>
      :map => <DrawingBoard/>
      :cutaway => <RunningWater/>
    }
    for sheet in tracing.sheets key sheet.sinkhole.name {
      <SinkholeSign sinkhole={sheet.sinkhole} fits={sheet.fits()}/>
    }
    for spring in @hill.springs { <SpringSign spring={spring}/> }
  </div>
}

view TrialOnHill() {
  <svg class="layer" viewBox="0 0 {width} {height}" aria-hidden="true">
    for pour in tracing.plan.pours key pour.dye {
      <Pouring sinkhole={pour.sinkhole} dye={pour.dye} hour={tracing.clock}/>
    }
    for spring in tracing.plan.watched key spring { <Logger spring={spring}/> }
    if tracing.clock is some(hour) {
      for sheet in tracing.sheets key sheet.sinkhole.name {
        for entry in sheet.entries key entry.spring.name {
          :logging(dye) = entry.reading else continue
          <Plume spring={entry.spring.spot} dye={dye} pulses={entry.measured} hour={hour}/>
        }
      }
    }
  </svg>
}

// The tick saves scrolling through the notebook to see which sinkholes are done.
view SinkholeSign(sinkhole: Opening, fits: Bool) {
  <Signpost opening={sinkhole} side="above" is_ticked={fits and navigation.mode == :map}>
    <button
      class="plain"
      class.beckoning={tracing.plan.pours.is_empty()}
      aria-label="Pour at {sinkhole.name}"
      aria-pressed={tracing.plan.dye_in(sinkhole.spot) is not none}
      disabled={tracing.is_running}
      on.click={tracing.press_sinkhole(sinkhole.spot)}
    ></button>
  </Signpost>
}

view SpringSign(spring: Opening) {
  <Signpost opening={spring} side="below">
    <button
      class="plain"
      class.beckoning={not tracing.plan.pours.is_empty() and tracing.plan.watched.is_empty()}
      aria-label="Watch {spring.name}"
      aria-pressed={tracing.plan.watched.has(spring.spot)}
      disabled={tracing.is_running}
      on.click={tracing.press_spring(spring.spot)}
    ></button>
  </Signpost>
}

// Names are HTML, so that they stay readable however small the picture is drawn.
view Signpost(opening: Opening, side: Literal, children: view(), is_ticked: Bool = false) {
  live at = point_of(opening.spot)

  <label
    class="signpost {side}"
    style.left="{100.0 * @at.x / width}%"
    style.top="{100.0 * @at.y / height}%"
  >
    if navigation.mode == :trace { children() }
    <span class="name" class.ticked={is_ticked}>
      if is_ticked { "✓ " } {opening.name}
    </span>
  </label>
}
