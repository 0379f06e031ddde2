// The sinkhole whose dye is being followed through the player's map, and the route that's chosen.
// None of this is saved.
import ./game
import ./mapping
import ./navigation
import ./rules/grid { Passage, Spot }
import ./rules/spread { Spread }
import ./rules/water { Dosing }
import ./tracing

var kept: Spot? = none

// Following waits while another step is showing.
pub live sinkhole: Spot? = if navigation.mode == :map { @kept } else { none }

pub live sheet = tracing.sheets.first_where(it => @sinkhole == it.sinkhole.spot)

// Besides that sheet of the notebook, this is all that following knows.
live dosing =
  @sinkhole.map(it => Dosing { hill: game.hill, network: mapping.shown_map, sinkhole: it })

pub live spread = @dosing.map(it => Spread(it))

// The passages of the chosen route on the saved map. There are none if no route is chosen.
pub var chosen = List<Passage>()

// The same route on the map as it's shown, which may be in the middle of a stroke.
pub live route = if @sinkhole is none { List<Passage>() } else { mapping.shown_route }

pub fn first_hour_at(spring: Spot) -> Int? {
  if @route.last()?.to == spring { @route.sum(it => it.hours()) } else { none }
}

pub fn start(from: Spot) {
  @kept = from
  @chosen = []
}

pub fn stop() {
  @kept = none
  @chosen = []
}

// A route that only an unfinished stroke has made goes with that stroke.
pub fn toggle(take passages: List<Passage>) {
  is_chosen = passages == @route
  mapping.cancel()
  choose(if is_chosen { [] } else { passages })
}

pub fn choose(take passages: List<Passage>) {
  @chosen = passages
  drop_choice_if_broken()
}

// The choice doesn't come back with the passage.
pub fn drop_choice_if_broken() {
  if not game.map.has_all(@chosen) { @chosen = [] }
}
