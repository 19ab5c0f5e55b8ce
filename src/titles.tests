import ./playing { after, earned, last_reply, list_of, places }
import ./outline
import ./skeleton

const bones = skeleton.load()
const forearm = "Radius\n  Head\n  Styloid process\nUlna\n  Head\n  Olecranon"

fn under(title: Str, text: Str) -> Text { title + "\n  " + text.replace("\n", "\n  ") }

test "a group's name means that group, though a title, a file or a region has the word too" {
  list = each(
    list_of(under("Forearm", forearm)),
    list_of(under("Radius and ulna", forearm)),
    outline.parse(forearm, "radius-and-ulna"),
    list_of(under("Upper limb", under("Radius and ulna", forearm) + "\nShoulder\n  Scapula")),
  )

  expect last_reply(list, "olecranon radius") == "“olecranon radius” isn't on the list."
  expect last_reply(list, "head") == "“head” in which group? 2 still to name."
  expect places(list, "head;radius;ulna head;olecranon ulna")
    == ["Radius: Head", "Ulna: Head", "Ulna: Olecranon"]
}

test "a region's own name, or a word of it that's another region's group, still means the region" {
  expect earned(bones, "rib cage sternum") == ["Sternum"]
  expect earned(bones, "ribs;thoracic;1-12") == List.filled_by(12, at => "Rib {at + 1}")
}
