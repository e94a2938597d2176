// Puts places in a form that's short enough to write out in a test.
import layup { Assembly }

pub fn place(assembly: Assembly, wire: Str) -> List<Text> {
  assembly.place(wire).map(place => "{place.branch}: {place.on_left else "none"}")
}
