// The cutaway's film: what it shows, and how far it has played.
import ./game
import ./navigation
import ./picture/hollows { Hollows }
import ./rules/film { Film }

const hours_per_second = 3.0

// The film runs on for this long after the dye has stopped, while the river clears.
const closing_hours = 7

// The one sinkhole that's poured into, by name. An empty name means all of them.
pub var source = ""
pub var hour = 0.0
pub var is_playing = false

// The real cave can be seen only once a map of it has been accepted.
var wants_real_cave = false
pub live shows_real_cave = @wants_real_cave and game.revealed is not none

pub live network = if @wants_real_cave and game.revealed is some(real) {
  real.network
} else {
  game.map
}

pub live hollows = Hollows(@network)

pub live sinkholes =
  game.hill.sinkholes.filter(it => @source.is_empty() or it.name == @source).map(it => it.spot)

pub live film = Film(game.hill, @network, @sinkholes)
pub live end_hour = @film.last_hour() + closing_hours
pub live whole_hour = Size(@hour.to_int_clamped(0, @end_hour))

pub fn begin() {
  @source = ""
  show_real_cave(false)
}

pub fn show_real_cave(is_wanted: Bool) {
  @wants_real_cave = is_wanted
  restart()
}

pub fn pour_into(name: Str) {
  @source = name
  restart()
}

fn restart() {
  @hour = 0.0
  @is_playing = true
}

pub fn toggle() { @is_playing = not @is_playing }

pub fn seek(to: Int) {
  @hour = F64(to)
  @is_playing = false
}

task play {
  run while @is_playing and navigation.mode == :cutaway

  var last_frame = await Window.next_frame()
  loop {
    now = await Window.next_frame()
    next = @hour + min(now - last_frame, 250.0) / 1000.0 * hours_per_second
    @hour = if next < F64(@end_hour) { next } else { 0.0 }
    last_frame = now
  }
}
