import ./playing { earned }
import ./skeleton

const bones = skeleton.load()

test "a count earns nothing" {
  expect earned(bones, each("12 ribs", "seven cervical vertebrae", "3 cuneiforms")) == []
}
