import ./playing { earned, list_of }
import ./skeleton

const bones = skeleton.load()

test "a formula's digits have to be in their places" {
  gases = list_of("NO2\nCO2\nH2O")
  expect earned(gases, each("N2O", "C2O", "HO2")) == []
  expect earned(gases, "no2;co 2;h2o") == ["NO2", "CO2", "H2O"]
  expect earned(bones, "t 1;3 rib") == ["T1", "Rib 3"]
}
