// Every cave, by its number: first the named ones, and then the wild ones.
import ./cave { Cave }
import ./hill { Hill }
import ./named_caves { named_caves }
import ./wild_caves { wild_cave }

// There's a last cave so that a test can grow every one, and show that each search ends.
pub const last_cave = 200
pub const last_named_cave = named_caves.size

pub type CaveNumber = Int where 1 <= it <= last_cave

pub fn cave_numbered(number: CaveNumber) -> Cave {
  named_caves.get(number - 1) else wild_cave(number)
}

// What anyone can know of a cave without pouring dye.
pub data Outside { name: Text, rumor: Text, hill: Hill }

pub fn outside_of(cave: Cave) -> Outside {
  Outside { name: cave.name, rumor: cave.rumor, hill: cave.hill }
}
