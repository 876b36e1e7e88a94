import ./levels { levels }
import ./route { random_route, route_on }

test "a journey on any desk comes back, open or closed" (seed: u32) {
  route = random_route(levels[Int(seed % 12)].desk(), seed, steps: Int(seed % 11))
  expect resumed(route.start, written(route)) == route
}

const cross = `{"unfold":{"net":"cross","offsets":[{"x":-1,"y":0},{"x":0,"y":-1},{"x":0,"y":0},`
  + `{"x":0,"y":1},{"x":1,"y":0},{"x":2,"y":0}]}}`

const keep_d5 = `{"close":{"x":3,"y":4}}`

fn diary_of(steps: [Str]) -> Text { "\{\"steps\":[{steps.join(",")}]}" }

test "a journey is written as its steps" {
  route = route_on(10, ["A5 B4 B6 C5 D5", "D5"]) else panic("it's allowed")
  expect written(route) == diary_of([cross, keep_d5])
}

test "anything else starts afresh, even if it begins well" {
  start = Journey(levels[9].desk())
  text: Text = each(
    "",
    "nonsense",
    diary_of([cross, keep_d5]).first_bytes(150),
    diary_of([cross, cross]),
    diary_of([cross, keep_d5, keep_d5]),
    diary_of([cross, keep_d5, cross]),  // This would cover two pins.
    diary_of([cross, keep_d5.replace("3", "9223372036854775807")]),
    diary_of([cross.replace("cross", "key")]),
    diary_of([cross.replace(`"x":2,"y":0`, `"x":1,"y":1`)]),  // This doesn't fold into a cube.
  )
  expect resumed(start, text) == Route(start)
}

test "a delivered journey starts afresh" {
  route = route_on(2, ["C3 C4 C5 D4 E4", "E4"]) else panic("it's allowed")
  expect resumed(route.start, written(route)) == Route(route.start)
}
