import ./judge

const midline = [
  "Frontal", "Occipital", "Sphenoid", "Ethmoid", "Vomer", "Mandible", "Hyoid", "Sternum",
]

test "with both sides counted, the regions have the textbook's 206 bones" {
  list = load()
  bones = list.parts(chart.root).map(region => list.entries(region).sum(entry => {
    if list.title(region) == "Spine" or midline.has(list.title(entry)) { 1 } else { 2 }
  }))

  expect bones == [29, 26, 25, 64, 62] and bones.sum() == 206
  expect list.entries(chart.root).size == 120
}

test "a paired bone's name counts in the plural too" {
  list = load()
  for entry in list.entries(chart.root) {
    is_paired = not midline.has(list.title(entry)) and list.title(entry) != "Coccyx"
    for name in list.nodes[entry].names {
      // The ankle bones are all of the tarsals.
      if not is_paired or not name.written.ends_with("bone") or name.written == "ankle bone" {
        continue
      }

      expect judge.verdict(list, "{name.written}s").earned() == [entry]
    }
  }
}
