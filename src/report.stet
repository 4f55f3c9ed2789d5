// What the planner is told about one frame.
import codec
import ./grid { Grid }
import ./mask { Mask }

// The reasons for having no answer about a frame.
pub table Fault | word: Str {
  unreadable    | "unreadable"
  wrong_size    | "wrong-size"
  late          | "late"
  down          | "down"
  bad_answer    | "bad-answer"
}

pub type Report { pub readonly fault: Fault?, pub readonly mask: Mask }
  // Whatever went wrong, no cell is free.
  claim @fault is none or @mask.is_all_occupied()

pub fn Report.answered(take mask: Mask) -> Report { Report { fault: none, mask } }

pub fn Report.failed(fault: Fault, grid: Grid) -> Report {
  Report { fault, mask: Mask.all_occupied(grid) }
}

// Returns a line such as "7 ok 4x3 0200\n".
pub fn Report.line(self, frame_number: Int) -> Text {
  status = @fault?.word else "ok"
  "{frame_number} {status} {@mask.grid} {codec.hex(@mask.bytes)}\n"
}
