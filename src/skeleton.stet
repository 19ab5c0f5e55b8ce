// The list that the program comes with.
import ./chart { Chart }
import ./outline

const source: Str = embed "../lists/skeleton.txt"

pub fn load() -> Chart {
  outline.parse(source, "Skeleton") catch e { panic("the built-in list is invalid: {e}") }
}
