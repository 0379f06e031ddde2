// Which cave is open, and the player's survey of it.
import ./rules/flow { trace }
import ./rules/named_caves { named_caves }
import ./rules/network { Network }
import ./rules/trial { Trial }

pub var number = 1
pub var trials = List<Trial>()
pub var map = Network {}
pub live cave = named_caves[@number - 1]

// A dose from each sinkhole in turn, in the real cave.
pub live real_flows = @cave.hill.sinkholes.map(it => trace(@cave.hill, @cave.network, it.spot))

pub fn record(trial: Trial) { @trials.push(trial) }
pub fn set_map(edited: Network) { @map = edited }
