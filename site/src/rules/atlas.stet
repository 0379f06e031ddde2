// Every cave, by its number: first the named ones, and then the wild ones.
import ./cave { Cave }
import ./named_caves { named_caves }
import ./wild_caves { wild_cave }

// There's a last cave so that a test can grow every one, and show that each search ends.
pub const last_cave = 200

pub type CaveNumber = Int where 1 <= it <= last_cave

pub fn cave_numbered(number: CaveNumber) -> Cave {
  named_caves.get(number - 1) else wild_cave(number)
}
