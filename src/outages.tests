// These tests run the real main on a simulated machine, with a library that's slow or out.
import sim
import server/scenarios { CommandResult, becomes_true, run_command, start_command }
import ./background { Background }
import ./fake_library { Events, FakeLibrary, Outage, Past, Reply, Symptom, frame_for }
import ./main { aisle, with_tool }

with Past = Events {}

type RebuildMs = Int where 0 <= it <= 400  // how long a rebuild takes to succeed or to fail
type OutageMs = Int where 0 <= it <= 3000

fn frame_taking(time: Duration) -> Text { frame_for(:nobody, time) }

test "a late mask is published at the deadline, which is 100ms by default" with scenarios {
  (option, deadline): (Str, Duration) =
    each(("", 100ms), ("--deadline 20ms", 20ms), ("--deadline 3s", 3s))
  with Background = FakeLibrary {} {
    with_tool(() => {
      sim.set_max_delay(0s)  // Otherwise the simulator resumes each task a little late.
      process = start_command("testdata/aisle.txt {option}")
      process.type_text(frame_taking(deadline - 1ms))
      var expected = "1 ok 4x3 0000\n"
      expect becomes_true(1m, () => process.stdout() == expected)

      // Whenever the library is ready, a frame has the whole deadline to itself, and no more.
      for first in [2, 7, 12] {
        process.type_text(frame_taking(deadline * 3) + frame_taking(1ms))
        scenarios.wait(deadline - 1ms)
        expect process.stdout() == expected
        scenarios.wait(2ms)
        expected.add("{first} late 4x3 fff0\n{first + 1} late 4x3 fff0\n")
        expect process.stdout() == expected

        // No frame waits for as long as that answer is unfinished.
        scenarios.wait(deadline * 2 - 4ms)
        process.type_text("static\n" + frame_taking(1ms))
        scenarios.wait(1ms)
        expected.add("{first + 2} unreadable 4x3 fff0\n{first + 3} late 4x3 fff0\n")
        expect process.stdout() == expected

        scenarios.wait(4ms)
        process.type_text(frame_taking(deadline - 1ms))
        scenarios.wait(deadline)
        expected.add("{first + 4} ok 4x3 0000\n")
        expect process.stdout() == expected
      }
    })
  }
}

test "a replay is answered in full, however far behind a slow library falls" with scenarios {
  with Background = FakeLibrary {} {
    with_tool(() => {
      sim.set_max_delay(0s)
      expected = List.filled_by(50, index => "{index + 1} ok 4x3 0000\n").join("")
      expect run_command("testdata/aisle.txt", input: frame_taking(99ms).repeat(50))
        == CommandResult { stdout: expected }
    })
  }
}

type FrameIntervalMs = Int where 10 <= it <= 60

test "frames don't pile up behind a library that's out" (
  symptom: Symptom,
  failure_ms: RebuildMs,
  outage_ms: OutageMs,
  interval_ms: FrameIntervalMs,
) with scenarios {
  deadline = each(100ms, 1s)
  failure_time = Duration.from_ms(failure_ms)
  interval = Duration.from_ms(interval_ms)
  starts_at = Clock.monotonic() + 200ms
  ends_at = starts_at + Duration.from_ms(outage_ms)
  ready_at = ends_at + 10ms + if symptom is :hangs { 0s } else { failure_time }

  oldest = 10ms + match symptom {
    :hangs => deadline
    // It takes two failures to know that rebuilds keep failing, and a frame may wait for each.
    :refuses_rebuilds => min(failure_time, deadline) * 2
    // After two crashes, a frame goes on trying until the next one comes.
    :loses_rebuilds => min(max(failure_time * 2, interval), deadline)
  }

  with Background = FakeLibrary { outage: Outage { symptom, starts_at, ends_at }, failure_time } {
    with_tool(() => {
      sim.allow_panics(1000)
      sim.set_max_delay(0s)
      process = start_command("testdata/aisle.txt --deadline {deadline}")
      var sent_at = List<MonotonicTime>()
      while Clock.monotonic() < ready_at + 200ms {
        process.type_text(frame_taking(2ms))
        sent_at.push(Clock.monotonic())
        scenarios.wait(interval)
        if sent_at.get(process.stdout().count("\n")) is some(waiting_since) {
          expect Clock.monotonic() - waiting_since <= oldest
        }
      }

      process.close_input()
      expect process.wait_for_exit(1m) == 0
      output = process.stdout()
      expect output.lines().size == sent_at.size
      for index, line in output.lines() {
        is_during_outage = starts_at - 10ms <= sent_at[index] <= ready_at
        expect line == "{index + 1} ok 4x3 0000"
          or is_during_outage and line == "{index + 1} late 4x3 fff0"
          or is_during_outage and symptom is not :hangs and line == "{index + 1} down 4x3 fff0"
      }

      // However long the outage is, nothing is said twice.
      log = process.stderr()
      expect log.lines().all(line => log.lines().count(other => other == line) == 1)
    })
  }
}

type QuickCrashMs = Int where 10 <= it <= 60

test "a frame waits through any number of crashes in a rebuild, if there's time" (
  crash_ms: QuickCrashMs,
  outage_ms: OutageMs,
) with scenarios {
  now = Clock.monotonic()
  outage = Outage {
    symptom: :loses_rebuilds,
    starts_at: now,
    ends_at: now + Duration.from_ms(outage_ms),
  }

  with Background = FakeLibrary { outage, failure_time: Duration.from_ms(crash_ms) } {
    with_tool(() => {
      sim.allow_panics(1000)
      expect run_command(aisle, input: frame_taking(2ms)).stdout == "1 ok 4x3 0000\n"
    })
  }
}

test "one crash in a rebuild costs no frame, even with the next one waiting" with scenarios {
  now = Clock.monotonic()
  outage = Outage { symptom: :loses_rebuilds, starts_at: now + 700ms, ends_at: now + 1s }
  with Background = FakeLibrary { outage, failure_time: 400ms } {
    with_tool(() => {
      sim.allow_panics(1)
      sim.set_max_delay(0s)
      process = start_command(aisle)
      scenarios.wait(800ms)
      process.type_text(frame_taking(2ms).repeat(2))
      process.close_input()
      expect process.wait_for_exit(1m) == 0
      expect process.stdout() == "1 ok 4x3 0000\n2 ok 4x3 0000\n"
      expect Background.refused_rebuild.calls.size == 1
    })
  }
}

test "the last of five frames waits for a rebuild after two crashes in comparisons" with scenarios {
  with Background = FakeLibrary { rebuild_time: 150ms } {
    with_tool(() => {
      sim.allow_panics(2)
      run = run_command(aisle, input: frame_for(:crash).repeat(2) + frame_for(:nobody).repeat(5))
      expected = List.filled_by(6, index => "{index + 1} down 4x3 fff0\n").join("")
      expect run.stdout == expected + "7 ok 4x3 0000\n"
    })
  }
}

type Shot { is_fatal: Bool, pause_ms: PauseMs }
type PauseMs = Int where 0 <= it <= 400
type CrashCount = Int where 0 <= it <= 6
type Percent = Int where 0 <= it <= 100

test "a frame with none behind it is ok if the file is right, whatever came before" (
  starts_crashed: Bool,
  rebuilds_to_lose: CrashCount,
  rebuild_ms: RebuildMs,
  shots: [Shot?; 6],
  file_back_percent: Percent,
) with scenarios {
  earlier = shots.filter_map(shot => shot)
  pauses = Duration.from_ms(earlier.sum(shot => shot.pause_ms))
  with Background = FakeLibrary {
    starts_crashed,
    rebuilds_to_lose,
    file_back_at: Clock.monotonic() + pauses * file_back_percent / 100,
    rebuild_time: Duration.from_ms(rebuild_ms),
    failure_time: Duration.from_ms(rebuild_ms),
  } {
    with_tool(() => {
      sim.allow_panics(1000)
      process = start_command(aisle)
      for shot in earlier {
        process.type_text(frame_for(if shot.is_fatal { :crash } else { :nobody }))
        scenarios.wait(Duration.from_ms(shot.pause_ms))
      }

      process.type_text(frame_for(:nobody))
      expect becomes_true(1m, () => process.stdout().count("\n") == earlier.size + 1)
      expect process.stdout().ends_with("{earlier.size + 1} ok 4x3 0000\n")
    })
  }
}

table Step     | time: Duration | reply: Reply    | status: Str {
  nobody       | 1ms            | :nobody         | "ok"
  someone      | 1ms            | :someone        | "ok"
  overdue      | 500ms          | :someone        | "late"
  overdue_free | 500ms          | :nobody         | "late"
  malformed    | 1ms            | :unused_bit_set | "bad-answer"
  crash        | 1ms            | :crash          | "down"
}

test "an answer that's overdue, malformed or lost counts for nothing" (steps: [Step; 12])
    with scenarios {
  with Background = FakeLibrary {} {
    with_tool(() => {
      sim.allow_panics(12)
      sim.set_max_delay(0s)
      process = start_command("testdata/aisle.txt --hold 2 --margin 1")
      var expected = "", ok_steps = List<Step>()
      for index, step in steps {
        if step.status == "ok" { ok_steps.push(step) }
        is_held = ok_steps.last_items(3).has(:someone)
        mask = if step.status != "ok" { "fff0" } else if is_held { "cc00" } else { "0000" }
        expected.add("{index + 1} {step.status} 4x3 {mask}\n")

        process.type_text(frame_for(step.reply, step.time))
        scenarios.wait(1s)
        expect process.stdout() == expected
      }
    })
  }
}

test "standard error says why a comparison was lost" with scenarios {
  (reply, message): (Reply, Str) = each(
    (:crash, "the library crashed or ran out of memory while it compared a frame"),
    (:short_mask, "the library gave a mask of the wrong size"),
  )

  with Background = FakeLibrary {} {
    with_tool(() => {
      sim.allow_panics(1)
      expect run_command(aisle, input: frame_for(reply, 1ms))
        == CommandResult { stdout: "1 down 4x3 fff0\n", stderr: "floorbridge: {message}\n" }
    })
  }
}
