// These tests run the real main on a simulated machine, with the real library.
import sim
import server/scenarios { CommandResult, becomes_true, run_command, start_command }
import ./background { Background, Model, Rebuild }
import ./frame { Frame }

const empty_aisle = "4x3 1000 1000 1000 1000 3000 3000 3000 3000 3000 3000 3000 2400\n"
const person_in_aisle = "4x3 1000 1000 1000 1000 3000 3000 1250 3000 3000 3000 3000 2400\n"

// The library's time is real even here, so a busy machine needs a long deadline.
const aisle = "testdata/aisle.txt --deadline 1m"

fn with_tool(scene: fn()) { scenarios.run(main, autostart: false, scene) }

table Input | line: Str         | published: Str {
  empty     | empty_aisle       | "ok 4x3 0000"
  person    | person_in_aisle   | "ok 4x3 0200"
  small     | "2x1 3000 3000\n" | "wrong-size 4x3 fff0"
  blank     | "\n"              | "unreadable 4x3 fff0"
}

test "every line gets its own mask, in order" (inputs: List<Input>) with scenarios {
  var input = "", expected = ""
  for index, sent in inputs {
    input.add(sent.line)
    expected.add("{index + 1} {sent.published}\n")
  }

  with_tool(() => {
    expect run_command(aisle, input: input) == CommandResult { stdout: expected }
    expect run_command("{aisle} --window 4x3+0+0", input: input)
      == CommandResult { stdout: expected }
  })
}

test "a mask is published before the next frame arrives" with scenarios {
  with_tool(() => {
    process = start_command(aisle)
    process.type_text(person_in_aisle)
    expect becomes_true(1m, () => process.stdout() == "1 ok 4x3 0200\n")
    process.close_input()
    expect process.wait_for_exit(1m) == 0
  })
}

type PieceSize = Int where 1 <= it <= 100

test "a line may arrive in pieces, and gets its mask as soon as it ends" (
  inputs: [Input; 4],
  piece_size: PieceSize,
) with scenarios {
  input = inputs.map(sent => "{sent.line}").join("")
  with_tool(() => {
    process = start_command(aisle)
    var expected = "", ended = 0
    for piece in input.bytes.chunks(piece_size) {
      process.type_bytes(piece)
      for _ in 0..piece.count(byte => byte == '\n') {
        expected.add("{ended + 1} {inputs[ended].published}\n")
        ended += 1
      }

      scenarios.wait(10ms)  // This lets the bridge read the piece by itself.
      expect becomes_true(1m, () => process.stdout() == expected)
    }

    process.close_input()
    expect process.wait_for_exit(1m) == 0 and process.stdout() == expected
  })
}

test "a last frame that was cut off frees no cell" with scenarios {
  with_tool(() => {
    expect run_command(aisle, input: empty_aisle + empty_aisle.trim())
      == CommandResult { stdout: "1 ok 4x3 0000\n2 unreadable 4x3 fff0\n" }
  })
}

test "the tolerance can be set" with scenarios {
  with_tool(() => {
    input = empty_aisle.replace("2400", "2300")
    expect run_command(aisle, input: input).stdout == "1 ok 4x3 0010\n"
    expect run_command("{aisle} --tolerance 100", input: input).stdout == "1 ok 4x3 0000\n"
    expect run_command("{aisle} --tolerance 65536").exit_code == 2
  })
}

test "a count is a whole number from 0 to 65535" with scenarios {
  option = each("--tolerance", "--dropout", "--hold", "--margin")
  with_tool(() => {
    for good in ["0", "65535"] { expect run_command("{aisle} {option} {good}").exit_code == 0 }
    for wrong in ["65536", "-1", "1.5", "1e3", "0x10", "1_0", "many", ""] {
      run = run_command("{aisle} {option} {wrong}", input: empty_aisle)
      expect run.exit_code == 2 and run.stdout == ""
    }
  })
}

test "every line has the window's size, and frames keep the camera's" with scenarios {
  with_tool(() => {
    input = person_in_aisle + "3x2 1000 1000 1000 3000 3000 3000\n" + "static\n" + empty_aisle
    stdout = "1 ok 3x2 08\n2 wrong-size 3x2 fc\n3 unreadable 3x2 fc\n4 ok 3x2 00\n"
    expect run_command("{aisle} --window 3x2+1+0", input: input) == CommandResult { stdout }
  })
}

test "a malformed window is a wrong option" with scenarios {
  with_tool(() => {
    for wrong in ["3x2+1", "0x2+1+0", "+3x2+1+0", "-3x2+1+0", "3x2+65536+0", ""] {
      run = run_command("{aisle} --window {wrong}", input: empty_aisle)
      expect run.exit_code == 2 and run.stdout == "" and run.stderr.contains("--window")
    }
  })
}

test "a window that isn't inside the grid is refused, even with no input" with scenarios {
  window = each("3x2+2+0", "3x2+0+2", "3x4+0+0", "65535x65535+65535+65535")
  with_tool(() => {
    stderr = "floorbridge: --window {window} isn't inside the 4x3 grid\n"
    for input in [empty_aisle, ""] {
      expect run_command("{aisle} --window {window}", input: input)
        == CommandResult { exit_code: 2, stderr }
    }
  })
}

test "a deadline that nothing could meet is refused" with scenarios {
  with_tool(() => {
    expect run_command("testdata/aisle.txt --deadline 0s").exit_code == 2
  })
}

test "without a background, nothing is published" with scenarios {
  with_tool(() => {
    stderr = "floorbridge: testdata/empty.txt: the file has no scans\n"
    expect run_command("testdata/empty.txt", input: empty_aisle)
      == CommandResult { exit_code: 2, stderr }
  })
}

test "a planner that goes away ends the bridge with 3" with scenarios {
  with_tool(() => {
    process = start_command(aisle)
    process.close_output()
    process.type_text(empty_aisle)
    expect process.wait_for_exit(1m) == 3
  })
}

// A library that finds every cell of the aisle free. It takes as many milliseconds of simulated
// time as the frame's first depth.
shared type SlowLibrary { busy_until: MonotonicTime? = none }

SlowLibrary is Background {
  forward learn, end_process, load, grid

  fn refused_rebuild(self) -> Background.refused_rebuild { :ok(none) }

  fn compare(edit self, _model: Model, frame: Frame, _dropout: u16) -> Background.compare {
    @busy_until = Clock.monotonic() + Duration.from_ms(frame.depths[0])
    Sim.delay(Int(frame.depths[0]))
    :ok([0, 0])
  }

  fn wait_until_idle(self, _model: Model) -> Background.wait_until_idle {
    if @busy_until is some(end) { Sim.delay(max((end - Clock.monotonic()).ms(), 0)) }
    :ok(none)
  }
}

fn frame_taking(time: Duration) -> Text { "4x3 {time.ms()} 1 1 1 1 1 1 1 1 1 1 1\n" }

test "a late mask is published at the deadline, which is 100ms by default" with scenarios {
  (option, deadline): (Str, Duration) =
    each(("", 100ms), ("--deadline 20ms", 20ms), ("--deadline 3s", 3s))
  with Background = SlowLibrary {} {
    with_tool(() => {
      sim.set_max_delay(0s)  // Otherwise the simulator resumes each task a little late.
      process = start_command("testdata/aisle.txt {option}")
      process.type_text(frame_taking(deadline - 1ms))
      var expected = "1 ok 4x3 0000\n"
      expect becomes_true(1m, () => process.stdout() == expected)

      // Whenever the library is ready, a frame has the whole deadline to itself, and no more.
      for first in [2, 7, 12] {
        process.type_text(frame_taking(deadline * 3) + frame_taking(1ms))
        scenarios.wait(deadline - 1ms)
        expect process.stdout() == expected
        scenarios.wait(2ms)
        expected.add("{first} late 4x3 fff0\n{first + 1} late 4x3 fff0\n")
        expect process.stdout() == expected

        // No frame waits for as long as that answer is unfinished.
        scenarios.wait(deadline * 2 - 4ms)
        process.type_text("static\n" + frame_taking(1ms))
        scenarios.wait(1ms)
        expected.add("{first + 2} unreadable 4x3 fff0\n{first + 3} late 4x3 fff0\n")
        expect process.stdout() == expected

        scenarios.wait(4ms)
        process.type_text(frame_taking(deadline - 1ms))
        scenarios.wait(deadline)
        expected.add("{first + 4} ok 4x3 0000\n")
        expect process.stdout() == expected
      }
    })
  }
}

test "a replay is answered in full, however far behind a slow library falls" with scenarios {
  with Background = SlowLibrary {} {
    with_tool(() => {
      sim.set_max_delay(0s)
      expected = List.filled_by(50, index => "{index + 1} ok 4x3 0000\n").join("")
      expect run_command("testdata/aisle.txt", input: frame_taking(99ms).repeat(50))
        == CommandResult { stdout: expected }
    })
  }
}

// While it's out, a library either hangs, or takes some milliseconds to fail or crash at each
// rebuild.
type Trouble = hangs | fails_after(FailureMs) | crashes_after(FailureMs)
type FailureMs = Int where 0 <= it <= 400
type IntervalMs = Int where 10 <= it <= 60
type OutageMs = Int where 0 <= it <= 3000

// Otherwise it answers in 2ms that every cell of the aisle is free.
shared type TroubledLibrary { trouble: Trouble, outage: Duration, back_at: MonotonicTime }

TroubledLibrary is Background {
  forward learn, end_process, load, grid

  fn compare(self, _model: Model, _frame: Frame, _dropout: u16) -> Background.compare {
    @suffer()
    Sim.delay(2)
    :ok([0, 0])
  }

  fn wait_until_idle(self, _model: Model) -> Background.wait_until_idle {
    @suffer()
    :ok(none)
  }

  // A panic can't be delayed, so this call, which follows each one, takes the failure's time.
  fn refused_rebuild(self) -> Background.refused_rebuild {
    if @trouble is :fails_after(ms) | :crashes_after(ms) { Sim.delay(ms) }
    refused = Rebuild { refusal: :changed, name_leads_elsewhere: false }
    :ok(if @trouble is :fails_after(_) { refused } else { none })
  }
}

fn TroubledLibrary.suffer(self) {
  time_left = @back_at - Clock.monotonic()
  if time_left <= 0s or time_left > @outage { return }
  match @trouble {
    :hangs => Sim.delay(time_left.ms())
    :fails_after(_) | :crashes_after(_) => panic("the rebuild failed")
  }
}

test "frames don't pile up behind a library that's out" (
  trouble: Trouble,
  outage_ms: OutageMs,
  interval_ms: IntervalMs,
) with scenarios {
  deadline = each(100ms, 1s)
  outage = Duration.from_ms(outage_ms)
  starts_at = Clock.monotonic() + 200ms
  back_at = starts_at + outage

  // It takes two failures to know that rebuilds keep failing, and a frame may wait for each.
  (oldest, ready_at) = match trouble {
    :hangs => (deadline + 10ms, back_at + 10ms)
    :fails_after(ms) =>
      (min(Duration.from_ms(ms), deadline) * 2 + 10ms, back_at + Duration.from_ms(ms) + 10ms)
    // After two crashes, a frame goes on trying until the next one comes.
    :crashes_after(ms) => (
      min(Duration.from_ms(max(2 * ms, interval_ms)), deadline) + 10ms,
      back_at + Duration.from_ms(ms) + 10ms,
    )
  }

  with Background = TroubledLibrary { trouble, outage, back_at } {
    with_tool(() => {
      sim.allow_panics(1000)
      sim.set_max_delay(0s)
      process = start_command("testdata/aisle.txt --deadline {deadline}")
      var sent_at = List<MonotonicTime>()
      while Clock.monotonic() < ready_at + 200ms {
        process.type_text(empty_aisle)
        sent_at.push(Clock.monotonic())
        scenarios.wait(Duration.from_ms(interval_ms))
        if sent_at.get(process.stdout().count("\n")) is some(waiting_since) {
          expect Clock.monotonic() - waiting_since <= oldest
        }
      }

      process.close_input()
      expect process.wait_for_exit(1m) == 0
      output = process.stdout()
      expect output.lines().size == sent_at.size
      for index, line in output.lines() {
        is_during_outage = starts_at - 10ms <= sent_at[index] <= ready_at
        expect line == "{index + 1} ok 4x3 0000"
          or is_during_outage and line == "{index + 1} late 4x3 fff0"
          or is_during_outage and trouble is not :hangs and line == "{index + 1} down 4x3 fff0"
      }

      // However long the outage is, nothing is said twice.
      log = process.stderr()
      expect log.lines().all(line => log.lines().count(other => other == line) == 1)
    })
  }
}

test "a frame waits through any number of crashes in a rebuild, if there's time" (
  crash_ms: IntervalMs,
  outage_ms: OutageMs,
) with scenarios {
  outage = Duration.from_ms(outage_ms)
  back_at = Clock.monotonic() + outage
  with Background = TroubledLibrary { trouble: :crashes_after(crash_ms), outage, back_at } {
    with_tool(() => {
      sim.allow_panics(1000)
      expect run_command(aisle, input: empty_aisle).stdout == "1 ok 4x3 0000\n"
    })
  }
}

test "one crash in a rebuild costs no frame, even with the next one waiting" with scenarios {
  back_at = Clock.monotonic() + 1s
  with Background = TroubledLibrary { trouble: :crashes_after(400), outage: 300ms, back_at } {
    with_tool(() => {
      sim.allow_panics(1)
      sim.set_max_delay(0s)
      process = start_command(aisle)
      scenarios.wait(800ms)
      process.type_text(empty_aisle.repeat(2))
      process.close_input()
      expect process.wait_for_exit(1m) == 0
      expect process.stdout() == "1 ok 4x3 0000\n2 ok 4x3 0000\n"
      expect Background.refused_rebuild.calls.size == 1
    })
  }
}

// A library that finds every cell free, but crashes if the frame's first depth is 0. Each try at a
// rebuild takes `rebuild_ms`, and is refused if it begins before `file_back_at`.
shared type FragileLibrary { rebuild_ms: FailureMs, file_back_at: MonotonicTime }

// This is kept apart, since a method that edits can't panic. The first `crashes_left` tries crash.
shared port Fate = Luck { set_model, has_model, will_crash, take_crash }
type Luck { is_built: Bool, crashes_left: Int }

fn Luck.set_model(edit self, is_built: Bool) { @is_built = is_built }
fn Luck.has_model(self) -> Bool { @is_built }
fn Luck.will_crash(self) -> Bool { @crashes_left > 0 }
fn Luck.take_crash(edit self) { @crashes_left -= 1 }

FragileLibrary is Background {
  forward learn, end_process, load, grid

  fn compare(self, _model: Model, frame: Frame, _dropout: u16) -> Background.compare {
    Fate.set_model(frame.depths[0] != 0)
    if Fate.has_model() { :ok([0, 0]) } else { panic("the library crashed") }
  }

  fn wait_until_idle(self, _model: Model) -> Background.wait_until_idle {
    if Fate.has_model() { return :ok(none) }
    if Fate.will_crash() or Clock.monotonic() < @file_back_at { panic("the rebuild failed") }
    Sim.delay(@rebuild_ms)
    :ok(Rebuild { refusal: none, name_leads_elsewhere: false })
  }

  fn refused_rebuild(self) -> Background.refused_rebuild {
    Sim.delay(@rebuild_ms)
    if not Fate.will_crash() {
      return :ok(Rebuild { refusal: :changed, name_leads_elsewhere: false })
    }

    Fate.take_crash()
    :ok(none)
  }
}

const fatal_frame = "4x3 0 1 1 1 1 1 1 1 1 1 1 1\n"

test "the last of five frames waits for a rebuild after two crashes in comparisons" with scenarios {
  with Fate = Luck { is_built: true, crashes_left: 0 } {
    with Background = FragileLibrary { rebuild_ms: 150, file_back_at: Clock.monotonic() } {
      with_tool(() => {
        sim.allow_panics(2)
        run = run_command(aisle, input: fatal_frame.repeat(2) + empty_aisle.repeat(5))
        expected = List.filled_by(6, index => "{index + 1} down 4x3 fff0\n").join("")
        expect run.stdout == expected + "7 ok 4x3 0000\n"
      })
    }
  }
}

type Shot { is_fatal: Bool, pause_ms: FailureMs }
type CrashCount = Int where 0 <= it <= 6
type Percent = Int where 0 <= it <= 100

test "a frame with none behind it is ok if the file is right, whatever came before" (
  is_built: Bool,
  crashes_left: CrashCount,
  rebuild_ms: FailureMs,
  shots: [Shot?; 6],
  file_back_percent: Percent,
) with scenarios {
  earlier = shots.filter_map(shot => shot)
  pauses = Duration.from_ms(earlier.sum(shot => shot.pause_ms))
  file_back_at = Clock.monotonic() + pauses * file_back_percent / 100
  with Fate = Luck { is_built, crashes_left } {
    with Background = FragileLibrary { rebuild_ms, file_back_at } {
      with_tool(() => {
        sim.allow_panics(1000)
        process = start_command(aisle)
        for shot in earlier {
          process.type_text(if shot.is_fatal { fatal_frame } else { empty_aisle })
          scenarios.wait(Duration.from_ms(shot.pause_ms))
        }

        process.type_text(empty_aisle)
        expect becomes_true(1m, () => process.stdout().count("\n") == earlier.size + 1)
        expect process.stdout().ends_with("{earlier.size + 1} ok 4x3 0000\n")
      })
    }
  }
}

// It takes as many milliseconds as the frame's first depth, and the last depth picks its answer.
shared type ScriptedLibrary {}

ScriptedLibrary is Background {
  forward learn, end_process, load, grid

  fn refused_rebuild(self) -> Background.refused_rebuild { :ok(none) }

  fn wait_until_idle(self, _model: Model) -> Background.wait_until_idle { :ok(none) }

  fn compare(self, _model: Model, frame: Frame, _dropout: u16) -> Background.compare {
    Sim.delay(Int(frame.depths[0]))
    match frame.depths[11] {
      1 => :ok([0, 0])
      2 => :ok([0x80, 0])
      3 => :ok([0x80, 1])
      5 => :ok([0x80])
      else => panic("the library crashed")
    }
  }
}

table Step     | ms: Int | script: Int | status: Str {
  nobody       | 1       | 1           | "ok"
  someone      | 1       | 2           | "ok"
  overdue      | 500     | 2           | "late"
  overdue_free | 500     | 1           | "late"
  malformed    | 1       | 3           | "bad-answer"
  crash        | 1       | 4           | "down"
}

test "an answer that's overdue, malformed or lost counts for nothing" (steps: [Step; 12])
    with scenarios {
  with Background = ScriptedLibrary {} {
    with_tool(() => {
      sim.allow_panics(12)
      sim.set_max_delay(0s)
      process = start_command("testdata/aisle.txt --hold 2 --margin 1")
      var expected = "", ok_steps = List<Step>()
      for index, step in steps {
        if step.status == "ok" { ok_steps.push(step) }
        is_held = ok_steps.last_items(3).has(:someone)
        mask = if step.status != "ok" { "fff0" } else if is_held { "cc00" } else { "0000" }
        expected.add("{index + 1} {step.status} 4x3 {mask}\n")

        process.type_text("4x3 {step.ms} 1 1 1 1 1 1 1 1 1 1 {step.script}\n")
        scenarios.wait(1s)
        expect process.stdout() == expected
      }
    })
  }
}

test "standard error says why a comparison was lost" with scenarios {
  (script, message): (Int, Str) = each(
    (4, "the library crashed or ran out of memory while it compared a frame"),
    (5, "the library gave a mask of the wrong size"),
  )

  with Background = ScriptedLibrary {} {
    with_tool(() => {
      sim.allow_panics(1)
      expect run_command(aisle, input: "4x3 1 1 1 1 1 1 1 1 1 1 1 {script}\n")
        == CommandResult { stdout: "1 down 4x3 fff0\n", stderr: "floorbridge: {message}\n" }
    })
  }
}
