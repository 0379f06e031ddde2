// Which cave is open.
import ./rules/named_caves { named_caves }

pub var number = 1
pub live cave = named_caves[@number - 1]
