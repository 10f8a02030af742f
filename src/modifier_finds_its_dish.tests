// Compares which dish gets a modifier with a plain model's answer. The model knows the sample menu
// by heart, and calls none of the program's code.
import ./interpret
import ./order_line { OrderLine }
import ./samples

// `pointless` is what the dish allows, but has already.
table Course | written: Str | takes: Str       | pointless: Str {
  burger     | "bgr mr"     | "-tom +bac +avo" | "-bac +tom"
  club       | "club"       | "-tom -bac +avo" | "+bac +tom"
  caesar     | "cae"        | "+avo"           | ""
  cola       | "cola"       | "+lem"           | ""
}

// The position of the dish that gets the modifier, or none if the server has to be asked.
fn expected_owner(courses: [Course], has_comma: Bool, after: Int, modifier: Str) -> Int? {
  if courses[after].takes.contains(modifier) { return after }
  if courses[after].pointless.contains(modifier) { return none }
  takers = [0, 1, 2].filter(at => {
    courses[at].takes.contains(modifier) and (not has_comma or (at == 0) == (after == 0))
  })

  if takers.size == 1 { takers[0] } else { none }
}

test "a modifier after any of three dishes goes to the one that can take it, or is asked about" {
  diner = samples.diner()
  courses = [each(Course.all), each(Course.all), each(Course.all)]
  for modifier in ["-tom", "+tom", "-bac", "+bac", "+avo", "+lem"] {
    for has_comma in [false, true] {
      for after in 0..3 {
        var parts = courses.map(course => copy course.written)
        parts[after].add(" {modifier}")
        line = "{parts[0]}{if has_comma { "," } else { "" }} {parts[1]} {parts[2]}"
        owner = expected_owner(courses, has_comma, after, modifier) else {
          expect interpret.interpret(diner, OrderLine(line)) fails interpret.Unclear { .. }
          continue
        }

        var clear = courses.map(course => copy course.written)
        clear[owner].add(" {modifier}")
        expect interpret.interpret(diner, OrderLine(line)).order
          == interpret.interpret(diner, OrderLine(clear.join(", "))).order
      }
    }
  }
}
