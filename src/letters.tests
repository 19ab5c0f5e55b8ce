import ./playing { earned, list_of }

const mixed = list_of("X-ray\nFactor X\nChromosome \{1-22}\nX chromosome")

test "an X that starts a name is a letter, and elsewhere it's a numeral" {
  expect earned(mixed, "10 ray") == [] and earned(mixed, "xray") == ["X-ray"]
  expect earned(mixed, "factor 10") == ["Factor X"]
  expect earned(mixed, "chromosome x") == ["X chromosome"]

  numbered = List.filled_by(22, at => "Chromosome {at + 1}")
  expect earned(mixed, "chromosomes 1-22") == numbered
  expect earned(mixed, "chromosomes 1-22;x chromosome") == numbered + ["X chromosome"]
}
