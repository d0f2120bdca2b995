import ../rules/game { Bite }
import ../rules/grid { Direction }
import ../rules/level { Level }
import ../rules/maps { read_map }

// Makes a level from a map and a route such as "west FERN, north OAK". The levels are constants, so
// this runs at build time, and a route that doesn't get home stops the build.
pub fn written_level(name: Str, tip: Str, map: Str, route: Str) -> Level {
  start = read_map(map) else panic("a level's map can't be read")
  bites = route.split(',').list().map(read_bite)
  Level.checked(name, tip, start, bites) else panic("a level's route doesn't get home")
}

fn read_bite(text: Str) -> Bite {
  [direction, word] = text.words().list() else panic("a bite needs a direction and a word")
  Bite { facing: Direction.from_name(direction) else panic("there's no such direction"), word }
}
