// Decides what to publish for each frame. Only an answer from the library can free a cell.
must only panic explicitly

import tasks
import ./background { Background, Model }
import ./frame { Frame }
import ./grid { Grid }
import ./mask { Mask, is_mask_for, is_set }
import ./report { Fault, Report }

// The library has until `deadline` to answer for a frame, which includes any time that it spends
// being rebuilt. The rebuild carries on after that, and a late answer is dropped.
pub type Bridge { model: Model, pub readonly grid: Grid, deadline: Duration }

pub fn Bridge.new(take model: Model, deadline: Duration) -> Bridge {
  grid = model.grid()
  Bridge { model, grid, deadline }
}

// A crash, a failed rebuild and a mask of the wrong size are all panics, which end only this task.
fn Bridge.compare_isolated(self, frame: Frame) -> Background.compare fails tasks.StopReport {
  claim if succeeds { Background.compare(_, frame) returned result }

  tasks.isolated(() => tasks.limit_waits(@deadline, () => @model.compare(frame)))
}

fn Bridge.ask_library(self, frame: Frame) -> Mask {
  answer = @compare_isolated(frame) catch tasks.StopReport(_) { fail Fault.down }
  match answer {
    :ok(bytes) => Mask.of(@grid, bytes) else fail Fault.bad_answer
    :failed(_) => fail Fault.wrong_size
    :malformed => fail Fault.bad_answer
    :timed_out | :canceled => fail Fault.late
  }
}

// Takes one line of input, with its line end.
pub fn Bridge.assess(self, line: [u8]) -> Report {
  claim result.mask.grid == @grid

  // A cell is free only if the library said so during this call, about this line's frame.
  claim every cell in 0..@grid.cell_count() {
    is_set(result.mask.bytes, cell)
      or any Background.compare(_, asked) returned :ok(bytes) {
        Frame.parse(line, @grid) returned asked and not is_set(bytes, cell)
      }
  }

  // A mask that's marked ok is exactly the library's answer.
  claim if result.fault is none { Background.compare returned :ok(result.mask.bytes) }

  // The library is asked once at most, so a frame can't wait for several deadlines.
  claim Background.compare.calls.size <= 1

  // A good frame is always offered to the library, and a good answer that's in time is always used.
  claim if Frame.parse(line, @grid) returns _ { Bridge.compare_isolated called }
  claim every Bridge.compare_isolated(_, _) returned answer {
    if answer is :ok(bytes) and is_mask_for(@grid, bytes) { result.fault is none }
  }

  claim if Frame.parse failed _ {
    result.mask.is_all_occupied() and Background.compare never called
  }

  frame = Frame.parse(line, @grid) catch rejection {
    return match rejection {
      :unreadable => Report.failed(:unreadable, @grid)
      :wrong_size => Report.failed(:wrong_size, @grid)
    }
  }

  mask = @ask_library(frame) catch fault { return Report.failed(fault, @grid) }
  Report.answered(mask)
}
