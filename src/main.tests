// These tests run the real main on a simulated machine, with the real library. Those that take it
// out are in outages.tests.
import server/scenarios { CommandResult, becomes_true, run_command, start_command }

const empty_aisle = "4x3 1000 1000 1000 1000 3000 3000 3000 3000 3000 3000 3000 2400\n"
const person_in_aisle = "4x3 1000 1000 1000 1000 3000 3000 1250 3000 3000 3000 3000 2400\n"

// The library's time is real even here, so a busy machine needs a long deadline.
pub const aisle = "testdata/aisle.txt --deadline 1m"

pub fn with_tool(scene: fn()) { scenarios.run(main, autostart: false, scene) }

table Input | line: Str         | published: Str {
  empty     | empty_aisle       | "ok 4x3 0000"
  person    | person_in_aisle   | "ok 4x3 0200"
  small     | "2x1 3000 3000\n" | "wrong-size 4x3 fff0"
  blank     | "\n"              | "unreadable 4x3 fff0"
}

test "every line gets its own mask, in order" (inputs: List<Input>) with scenarios {
  var input = "", expected = ""
  for index, sent in inputs {
    input.add(sent.line)
    expected.add("{index + 1} {sent.published}\n")
  }

  with_tool(() => {
    expect run_command(aisle, input: input) == CommandResult { stdout: expected }
    expect run_command("{aisle} --window 4x3+0+0", input: input)
      == CommandResult { stdout: expected }
  })
}

test "a mask is published before the next frame arrives" with scenarios {
  with_tool(() => {
    process = start_command(aisle)
    process.type_text(person_in_aisle)
    expect becomes_true(1m, () => process.stdout() == "1 ok 4x3 0200\n")
    process.close_input()
    expect process.wait_for_exit(1m) == 0
  })
}

type PieceSize = Int where 1 <= it <= 100

test "a line may arrive in pieces, and gets its mask as soon as it ends" (
  inputs: [Input; 4],
  piece_size: PieceSize,
) with scenarios {
  input = inputs.map(sent => "{sent.line}").join("")
  with_tool(() => {
    process = start_command(aisle)
    var expected = "", ended = 0
    for piece in input.bytes.chunks(piece_size) {
      process.type_bytes(piece)
      for _ in 0..piece.count(byte => byte == '\n') {
        expected.add("{ended + 1} {inputs[ended].published}\n")
        ended += 1
      }

      scenarios.wait(10ms)  // This lets the bridge read the piece by itself.
      expect becomes_true(1m, () => process.stdout() == expected)
    }

    process.close_input()
    expect process.wait_for_exit(1m) == 0 and process.stdout() == expected
  })
}

test "a last frame that was cut off frees no cell" with scenarios {
  with_tool(() => {
    expect run_command(aisle, input: empty_aisle + empty_aisle.trim())
      == CommandResult { stdout: "1 ok 4x3 0000\n2 unreadable 4x3 fff0\n" }
  })
}

test "the tolerance can be set" with scenarios {
  with_tool(() => {
    input = empty_aisle.replace("2400", "2300")
    expect run_command(aisle, input: input).stdout == "1 ok 4x3 0010\n"
    expect run_command("{aisle} --tolerance 100", input: input).stdout == "1 ok 4x3 0000\n"
    expect run_command("{aisle} --tolerance 65536").exit_code == 2
  })
}

test "a count is a whole number from 0 to 65535" with scenarios {
  option = each("--tolerance", "--dropout", "--hold", "--margin")
  with_tool(() => {
    for good in ["0", "65535"] { expect run_command("{aisle} {option} {good}").exit_code == 0 }
    for wrong in ["65536", "-1", "1.5", "1e3", "0x10", "1_0", "many", ""] {
      run = run_command("{aisle} {option} {wrong}", input: empty_aisle)
      expect run.exit_code == 2 and run.stdout == ""
    }
  })
}

test "every line has the window's size, and frames keep the camera's" with scenarios {
  with_tool(() => {
    input = person_in_aisle + "3x2 1000 1000 1000 3000 3000 3000\n" + "static\n" + empty_aisle
    stdout = "1 ok 3x2 08\n2 wrong-size 3x2 fc\n3 unreadable 3x2 fc\n4 ok 3x2 00\n"
    expect run_command("{aisle} --window 3x2+1+0", input: input) == CommandResult { stdout }
  })
}

test "a malformed window is a wrong option" with scenarios {
  with_tool(() => {
    for wrong in ["3x2+1", "0x2+1+0", "+3x2+1+0", "-3x2+1+0", "3x2+65536+0", ""] {
      run = run_command("{aisle} --window {wrong}", input: empty_aisle)
      expect run.exit_code == 2 and run.stdout == "" and run.stderr.contains("--window")
    }
  })
}

test "a window that isn't inside the grid is refused, even with no input" with scenarios {
  window = each("3x2+2+0", "3x2+0+2", "3x4+0+0", "65535x65535+65535+65535")
  with_tool(() => {
    stderr = "floorbridge: --window {window} isn't inside the 4x3 grid\n"
    for input in [empty_aisle, ""] {
      expect run_command("{aisle} --window {window}", input: input)
        == CommandResult { exit_code: 2, stderr }
    }
  })
}

test "a deadline that nothing could meet is refused" with scenarios {
  with_tool(() => {
    expect run_command("testdata/aisle.txt --deadline 0s").exit_code == 2
  })
}

test "without a background, nothing is published" with scenarios {
  with_tool(() => {
    stderr = "floorbridge: testdata/empty.txt: the file has no scans\n"
    expect run_command("testdata/empty.txt", input: empty_aisle)
      == CommandResult { exit_code: 2, stderr }
  })
}

test "a planner that goes away ends the bridge with 3" with scenarios {
  with_tool(() => {
    process = start_command(aisle)
    process.close_output()
    process.type_text(empty_aisle)
    expect process.wait_for_exit(1m) == 3
  })
}
