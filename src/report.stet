// What the planner is told about one frame.
must only panic explicitly

import codec
import ./grid { Grid }
import ./mask { Mask }

// The reasons for having no answer about a frame.
pub table Fault | word: Str {
  unreadable    | "unreadable"
  wrong_size    | "wrong-size"
  late          | "late"
  down          | "down"
  bad_answer    | "bad-answer"
}

pub type Report { pub readonly fault: Fault?, pub readonly mask: Mask }
  // Whatever went wrong, no cell is free.
  claim @fault is none or @mask.is_all_occupied()

pub fn Report.answered(take mask: Mask) -> Report { Report { fault: none, mask } }

pub fn Report.failed(fault: Fault, grid: Grid) -> Report {
  Report { fault, mask: Mask.all_occupied(grid) }
}

// What the planner reads from some text, if that's exactly one line of four fields.
pub spec data Published { number: List<u8>, status: List<u8>, size: List<u8>, mask: List<u8> }

pub spec fn read_published(text: [u8]) -> Published? {
  [line, []] = text.parts('\n') else return none
  [number, status, size, hex] = line.parts(' ') else return none
  Published { number, status, size, mask: try codec.hex_decoded(hex) }
}

// Returns a line such as "7 ok 4x3 0200\n".
pub fn Report.line(self, frame_number: Int) -> Text {
  claim read_published(result) is some(published)
    and published.number == signed_decimal(frame_number)
    and (published.status == "ok".bytes) == (@fault is none)
    and published.size
      == signed_decimal(@mask.grid.width) + ['x'] + signed_decimal(@mask.grid.height)
    and published.mask == @mask.bytes

  status = @fault?.word else "ok"
  proof codec.hex_digits_match_bytes(@mask.bytes)
  proof fields_read_back(
    signed_decimal(frame_number),
    status,
    @mask.grid.text(),
    codec.hex_of(@mask.bytes),
  )
  "{frame_number} {status} {@mask.grid} {codec.hex(@mask.bytes)}\n"
}

spec fn is_field(text: [u8]) -> Bool { not text.has(' ') and not text.has('\n') }

proof fn fields_read_back(a: [u8], b: [u8], c: [u8], d: [u8]) {
  require is_field(a), is_field(b), is_field(c), is_field(d)

  spec line = a + [' '] + b + [' '] + c + [' '] + d
  claim (line + ['\n']).parts('\n') == [line, []] and line.parts(' ') == [a, b, c, d]
}
