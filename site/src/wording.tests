import ./rules/game { Bite }
import ./rules/maps { read_map }

test "an ant that reaches the nest too soon is told why it isn't home" {
  var early = read_map("T A C @ . * ^") else panic("the map can't be read")
  early.bite(Bite { facing: :west, word: "CAT" })
  expect describe_aim(Aim { facing: :west }, early)
    == "This is the nest, but you can't go in without every seed."
}

test "each hazard is named" {
  (behind, place) = each(
    (".", "outside the clearing"),
    (". _", "in a hole"),
    (". ~", "in a puddle"),
    (". . #", "in a spider's web"),
    (". . . &", "within a toad's reach"),
  )
  risky = read_map("T A @ {behind}") else panic("the map can't be read")
  expect describe_aim(Aim { facing: :west, picks: [1, 2] }, risky)
    == "A bite of 2 would land you {place}."
}
