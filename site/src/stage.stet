// The picture of the hill, with the names of its openings laid over it.
import ./game
import ./picture/layout { height, point_of, width }
import ./picture/openings { Beck, Sinkhole, Spring }
import ./picture/scenery { Backdrop, Hillside, River }
import ./rules/hill { Opening }

const skies: List<Literal> = ["dusk", "dawn", "noon"]

pub view Stage() {
  live hill = game.cave.hill

  <div class="stage {skies[game.number % skies.size]}">
    <svg viewBox="0 0 {width} {height}" role="img" aria-label="The hill">
      <Backdrop/>
      for sinkhole in @hill.sinkholes { <Beck sinkhole={sinkhole.spot}/> }
      <Hillside/>
      <River/>
      for sinkhole in @hill.sinkholes { <Sinkhole place={sinkhole.spot}/> }
      for spring in @hill.springs { <Spring place={spring.spot}/> }
    </svg>
    for sinkhole in @hill.sinkholes { <Signpost opening={sinkhole} side="above"/> }
    for spring in @hill.springs { <Signpost opening={spring} side="below"/> }
  </div>
}

// Names are HTML, so that they stay readable however small the picture is drawn.
view Signpost(opening: Opening, side: Literal) {
  live at = point_of(opening.spot)

  <div
    class="signpost {side}"
    style.left="{100.0 * @at.x / width}%"
    style.top="{100.0 * @at.y / height}%"
  >
    <span class="name">{opening.name}</span>
  </div>
}
