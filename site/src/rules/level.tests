import ./maps { read_map }

fn level_with(route: [Str]) -> Level? {
  start = try read_map("T A C @ O N * . ^")
  Level.checked("Test", "", start, route.map(word => Bite { facing: :west, word }))
}

expect level_with(["CAT", "ON"])?.par() == 2

test "a route that stops short, breaks a rule or runs past the nest makes no level" {
  expect level_with([]) is none
  expect level_with(["CAT"]) is none
  expect level_with(["CTA", "ON"]) is none
  expect level_with(["CAT", "ON", "ON"]) is none
}
