// Decides what to publish for each frame. Only an answer from the library can free a cell.
import tasks
import ./background { Model }
import ./frame { Frame }
import ./grid { Grid }
import ./mask { Mask }
import ./report { Fault, Report }

// The library has until `deadline` to answer for a frame, which includes any time that it spends
// being rebuilt. The rebuild carries on after that, and a late answer is dropped.
pub type Bridge { model: Model, pub readonly grid: Grid, deadline: Duration }

pub fn Bridge.new(take model: Model, deadline: Duration) -> Bridge {
  grid = model.grid()
  Bridge { model, grid, deadline }
}

fn Bridge.ask_library(self, frame: Frame) -> Mask {
  // A crash, a failed rebuild and a mask of the wrong size are all panics, which end only this
  // task.
  answer = tasks.isolated(
    () => tasks.limit_waits(@deadline, () => @model.compare(frame))
  ) catch tasks.StopReport(_) {
    fail Fault.down
  }

  match answer {
    :ok(bytes) => Mask.of(@grid, bytes) else fail Fault.bad_answer
    :failed(_) => fail Fault.wrong_size
    :malformed => fail Fault.bad_answer
    :timed_out | :canceled => fail Fault.late
  }
}

// Takes one line of input, with its line end.
pub fn Bridge.assess(self, line: [u8]) -> Report {
  frame = Frame.parse(line, @grid) catch rejection {
    return match rejection {
      :unreadable => Report.failed(:unreadable, @grid)
      :wrong_size => Report.failed(:wrong_size, @grid)
    }
  }

  mask = @ask_library(frame) catch fault { return Report.failed(fault, @grid) }
  Report.answered(mask)
}
