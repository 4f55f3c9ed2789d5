// Splits the input into lines. Each keeps its line end, since a frame without one was cut off.
must only panic explicitly

import io
import system
import tasks

// The size of a text's first line.
pub spec fn line_size(text: [u8]) -> Int { min(text.find_or_end('\n') + 1, text.size) }

pub spec fn lines_of(text: [u8]) -> [[u8]] {
  decreases text.size

  // No byte is lost or repeated, and lines are neither merged nor split.
  claim result.flat_map(line => line) == text
  claim every line in result { line.size > 0 and not line[..line.size - 1].has('\n') }
  claim every index in 0..result.size - 1 { result[index].last() == '\n' }

  if text.is_empty() { return [] }
  [text[..line_size(text)]] + lines_of(text[line_size(text)..])
}

// Returns none at the end of the input. It doesn't wait for anything after the line's end. Reader's
// own `read_until` would do, but a proof can't tell what that reads.
pub fn read_line(edit input: io.Reader) -> List<u8>? fails io.Error {
  proved require input.end == system.no_limit
  claim input.name == old input.name and input.end == old input.end
  claim every contents: List<u8> {
    start = (old input).position()
    if succeeds and io.holds(input.name, contents) and start <= contents.size {
      input.position() == start + line_size(contents[start..])
        and (result is none) == (start == contents.size)
        and (result else []) == contents[start..input.position()]
    }
  }

  spec start = input.position()
  var line = List<u8>()
  while input.fill(1) > 0 {
    invariant input.name == old input.name and input.end == old input.end
    invariant input.position() == start + line.size and not line.has('\n')
    invariant every contents: List<u8> {
      if io.holds(input.name, contents) and start <= contents.size {
        input.position() <= contents.size and line == contents[start..input.position()]
      }
    }

    line_end = input.buffered().find('\n')
    size = if line_end is some(at) { at + 1 } else { input.buffered().size }
    line.extend(input.buffered()[..size])
    input.skip(size)
    if line_end is not none { return line }
  }

  if line.is_empty() { none } else { line }
}

// Returns once another line has begun to arrive, or when it's canceled. It takes nothing from the
// input, and leaves any failure for the next read to report.
pub fn wait_for_line(edit input: io.Reader) {
  claim input.position() == (old input).position()
  claim input.name == old input.name and input.end == old input.end

  size = input.fill(1) catch _ { return }
  if size == 0 { _ = tasks.sleep(forever) }
}
