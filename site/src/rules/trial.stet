// One trial: which dyes go down which sinkholes, and which springs are watched.
import json { Json }
import ./cave { logger_count }
import ./grid { Spot }

pub table Dye | label: Str {
  green       | "Green"
  red         | "Red"
  blue        | "Blue"
}

pub Dye is Json

pub data Pour { dye: Dye, sinkhole: Spot }
pub Pour is Json

pub type Trial { pub readonly pours: List<Pour> = [], pub readonly watched: List<Spot> = [] }
  // A color at a spring always tells which sinkhole the dye came from.
  // allow(slow-guard): a trial has one pour for each of three dyes.
  claim every a in @pours {
    every b in @pours { (a.dye == b.dye) == (a.sinkhole == b.sinkhole) }
  }
  claim @watched.size <= logger_count

pub Trial is Json

pub fn Trial.new() -> Trial { Trial {} }

pub fn Trial.is_ready(self) -> Bool { not @pours.is_empty() and not @watched.is_empty() }

pub fn Trial.dye_in(self, sinkhole: Spot) -> Dye? {
  @pours.first_where(it => it.sinkhole == sinkhole)?.dye
}

pub fn Trial.sinkhole_of(self, dye: Dye) -> Spot? {
  @pours.first_where(it => it.dye == dye)?.sinkhole
}

// A bottle that's free, or else the one that was placed longest ago.
pub fn Trial.next_dye(self) -> Dye {
  Dye.all.first_where(dye => @sinkhole_of(dye) is none) else @pours[0].dye
}

// The bottle leaves wherever it stood, and replaces any other at this sinkhole.
pub fn Trial.place_bottle(edit self, dye: Dye, sinkhole: Spot) {
  claim @pours.has(Pour { dye, sinkhole })

  @pours.retain(it => it.dye != dye and it.sinkhole != sinkhole)
  @pours.push(Pour { dye, sinkhole })
}

pub fn Trial.remove_bottle(edit self, sinkhole: Spot) {
  @pours.retain(it => it.sinkhole != sinkhole)
}

// If no logger is free, the one that was placed longest ago moves here.
pub fn Trial.toggle_logger(edit self, spring: Spot) {
  claim @watched.has(spring) != old @watched.has(spring)

  if @watched.has(spring) { return @watched.retain(it => it != spring) }
  if @watched.size == logger_count { _ = @watched.remove(0) }
  @watched.push(spring)
}
