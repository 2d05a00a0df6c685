import shading { vec2 }
import ./visiting { Visit }

// The heading, and the advice under it.
fn reading(visit: Visit) -> (Text, Text) { (visit.heading(), advice(Report(visit.dairy.pot))) }

const partly_cut: (Text, Text) = (
  "Set, and partly cut",
  "It's weeping already, and won't grow much firmer. Draw the knife right through.",
)

test "a nicked pot is partly cut, however long it's left, until it's cut right through" {
  set_time_limit(5m)
  var visit = Visit(1)
  visit.stir(6)
  visit.wait_for("Set, but soft")
  visit.cut(vec2(5, -6), vec2(60, -5))
  expect visit.heading() == "Set, but soft"

  visit.cut(vec2(33, -5), vec2(33, 3))
  expect reading(visit) == partly_cut

  visit.rest(120)
  expect reading(visit) == partly_cut

  visit.cut(vec2(33, -5), vec2(33, 35))
  expect visit.heading() == "Cut and weeping"
}
