// Moving between the parts of the game, which ends whatever was under way in the last.
import ./mapping
import ./tracing

pub table Mode | label: Str {
  trace        | "Trace"
  map          | "Map"
}

pub var mode = Mode.trace

pub fn show(next: Mode) {
  tracing.finish()
  mapping.cancel()
  mapping.point(none)
  @mode = next
}
