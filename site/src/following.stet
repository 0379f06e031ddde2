// The sinkhole whose dye is being followed through the player's map. None of this is saved.
import ./game
import ./mapping
import ./navigation
import ./rules/grid { Spot }
import ./rules/spread { Spread }
import ./rules/water { Dosing }
import ./tracing

var kept: Spot? = none

// Following waits while another step is showing.
pub live sinkhole: Spot? = if navigation.mode == :map { @kept } else { none }

pub live sheet = tracing.sheets.first_where(it => @sinkhole == it.sinkhole.spot)

// Besides that sheet of the notebook, this is all that following knows.
live dosing =
  @sinkhole.map(it => Dosing { hill: game.hill, network: mapping.shown_map, sinkhole: it })

pub live spread = @dosing.map(it => Spread(it))

pub fn start(from: Spot) { @kept = from }

pub fn stop() { @kept = none }
