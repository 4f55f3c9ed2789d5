// Decides what to publish for each frame. Only an answer from the library can free a cell.
must only panic explicitly

import runtime
import tasks
import ./background { Background }
import ./frame { Frame }
import ./grid { Grid }
import ./health { Health }
import ./library { Library }
import ./mask { Mask, is_mask_for, is_set }
import ./report { Fault, Report }

// The library has until `deadline` to answer for a frame, which includes any time that it spends
// being rebuilt. The rebuild carries on after that, and a late answer is dropped. Later frames
// don't wait for either.
pub type Bridge {
  pub readonly library: Library,
  pub readonly grid: Grid,
  deadline: Duration,
  dropout: u16,
}

pub fn Bridge.new(take library: Library, deadline: Duration, dropout: u16) -> Bridge {
  grid = library.model.grid()
  Bridge { library, grid, deadline, dropout }
}

// Takes one line of input, with its line end. `Library.watch` has to be running meanwhile.
pub fn Bridge.assess(self, line: [u8], wait_for_next_frame: fn()) -> Report {
  claim result.mask.grid == @grid

  // A cell is free only if the library said so during this call, about this line's frame.
  claim every cell in 0..@grid.cell_count() {
    is_set(result.mask.bytes, cell)
      or any Background.compare(_, asked, _) returned :ok(bytes) {
        Frame.parse(line, @grid) returned asked and not is_set(bytes, cell)
      }
  }

  // A mask that's marked ok is exactly the library's answer.
  claim if result.fault is none { Background.compare returned :ok(result.mask.bytes) }

  // The library is asked once at most, so a frame can't wait for several deadlines.
  claim Background.compare.calls.size <= 1

  // A good frame is offered unless the library is out, or its rebuild for this frame has failed.
  // A good answer that's in time is used.
  claim if Frame.parse(line, @grid) returns _ {
    Bridge.compare_isolated called
      or Health.fault returned some(_)
      or Library.try_to_get_ready returned :refused(_) | :malformed
  }

  claim every Bridge.compare_isolated(_, _, _) returned answer {
    if answer is :ok(bytes) and is_mask_for(@grid, bytes) { result.fault is none }
  }

  claim if Frame.parse failed _ {
    result.mask.is_all_occupied() and Background.compare never called
  }

  frame = Frame.parse(line, @grid) catch rejection {
    return match rejection {
      :unreadable => Report.failed(:unreadable, @grid)
      :wrong_size => Report.failed(:wrong_size, @grid)
    }
  }

  mask = @ask_library(frame, wait_for_next_frame) catch fault { return Report.failed(fault, @grid) }
  Report.answered(mask)
}

fn Bridge.ask_library(self, frame: Frame, wait_for_next_frame: fn()) -> Mask {
  time_left = tasks.limit_waits(@deadline, () => {
    @library.wait_until_ready(wait_for_next_frame)
    tasks.deadline_left()
  })

  answer = @compare_isolated(frame, time_left) catch tasks.StopReport(_) {
    // A mask's size is checked by a guard, which is another kind of stop.
    is_lost = runtime.last_stop()?.kind == "Panic"
    @library.note(if is_lost { :lost_comparison } else { :wrong_mask_size })
    fail Fault.down
  }

  @library.note(if answer is :timed_out | :canceled { :late } else { :answered })
  match answer {
    :ok(bytes) => Mask.of(@grid, bytes) else fail Fault.bad_answer
    :failed(_) => fail Fault.wrong_size
    :malformed => fail Fault.bad_answer
    :timed_out | :canceled => fail Fault.late
  }
}

// A crash, a failed rebuild and a mask of the wrong size are all panics, which end only this task.
fn Bridge.compare_isolated(self, frame: Frame, time_left: Duration) -> Background.compare
    fails tasks.StopReport {
  claim if succeeds { Background.compare(_, frame, @dropout) returned result }

  tasks.isolated(() => tasks.limit_waits(time_left, () => @library.model.compare(frame, @dropout)))
}
