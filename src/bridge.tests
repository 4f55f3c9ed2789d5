// These tests use the real library, except where `answer_next` stands in for one call.
import grants
import sim
import ./background { Background, Model, WrongSize }

const empty_aisle = "4x3 1000 1000 1000 1000 3000 3000 3000 3000 3000 3000 3000 2400\n"
const person_in_aisle = "4x3 1000 1000 1000 1000 3000 3000 1250 3000 3000 3000 3000 2400\n"

with Health = health.History()

fn aisle_bridge() -> Bridge {
  learned = Background.learn(grants.readable("testdata/aisle.txt"), 50)
  Bridge(Library { model: Model.load(learned), file: "aisle.txt" }, 1m, 0)
}

fn Bridge.line_for(self, frame: Str) -> Text {
  @assess(frame, () => { _ = tasks.sleep(forever) }).line(1)
}

test "each frame gets its own answer" {
  bridge = aisle_bridge()
  expect bridge.line_for(empty_aisle) == "1 ok 4x3 0000\n"
  expect bridge.line_for(person_in_aisle) == "1 ok 4x3 0200\n"
  expect bridge.line_for(empty_aisle) == "1 ok 4x3 0000\n"
}

test "a rejected frame never reaches the library, and every cell is occupied" {
  bridge = aisle_bridge()
  expect bridge.line_for(empty_aisle.replace("4x3", "3x4")) == "1 wrong-size 4x3 fff0\n"
  expect bridge.line_for("4x3 1000 1000\n") == "1 wrong-size 4x3 fff0\n"
  expect bridge.line_for("static\n") == "1 unreadable 4x3 fff0\n"
  expect Background.compare never called
}

test "without a good answer, every cell is occupied, until the library is ready" {
  (answer, status): (Background.compare, Str) = each(
    (:timed_out, "late"),
    (:canceled, "late"),
    (:malformed, "bad-answer"),
    (:ok([0, 1]), "bad-answer"),
    (:failed(WrongSize {}), "wrong-size"),
  )

  bridge = aisle_bridge()
  expect bridge.line_for(empty_aisle) == "1 ok 4x3 0000\n"
  Background.compare.answer_next(answer)
  expect bridge.line_for(empty_aisle) == "1 {status} 4x3 fff0\n"
  if status == "late" {
    expect bridge.line_for(person_in_aisle) == "1 late 4x3 fff0\n"
    expect tasks.cancel_when(() => health.wait_for_watch_to_end(), () => bridge.library.watch())
  }

  expect bridge.line_for(person_in_aisle) == "1 ok 4x3 0200\n"
}

test "a mask of the wrong size isn't published, and the bridge carries on" {
  sim.allow_panics(1)
  bridge = aisle_bridge()
  Background.compare.answer_next(:ok(List.filled(each(0, 1, 3), u8(0))))
  expect bridge.line_for(empty_aisle) == "1 down 4x3 fff0\n"
  expect bridge.line_for(person_in_aisle) == "1 ok 4x3 0200\n"
}

test "comparisons that keep failing put the library out, though it's ready before each" {
  sim.allow_panics(2)
  bridge = aisle_bridge()
  for _ in 0..2 {
    expect Health.fault() is none
    Background.compare.answer_next(:ok([]))
    expect bridge.line_for(empty_aisle) == "1 down 4x3 fff0\n"
  }

  expect Health.fault() == :down
}

test "calls that overlap each get their own frame's answer" {
  bridge = aisle_bridge()
  frames = List.filled_by(20, index => if index % 2 == 0 { empty_aisle } else { person_in_aisle })
  for index, line in tasks.map(frames, frame => bridge.line_for(frame)) {
    expect line == if index % 2 == 0 { "1 ok 4x3 0000\n" } else { "1 ok 4x3 0200\n" }
  }
}
