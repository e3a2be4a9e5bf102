// Reads a scan from a file or a stream, and passes it to the parser in whole lines.
import io
import system
import ./floor { Floor }
import ./saved_text { is_same_floor, text_of }
import ./scan_file

// The scan's text is never held whole. It's read about this many bytes at a time.
const piece_bytes = 1 << 20

// The reader is at the start of a file that has this floor's saved text, and doesn't change.
spec fn is_saved_in(input: io.Reader, floor: Floor) -> Bool {
  input.position() == 0
    and input.end == system.no_limit
    and floor.rows > 0
    and text_of(floor).size <= 1 << 48
    and io.holds(input.name, text_of(floor))
}

fn read_scan(take input: io.Reader, size: Size) -> Floor {
  // A file that `--repaired` saved is read back as that floor, however it's cut into pieces.
  claim every floor: Floor {
    if is_saved_in(input, floor) {
      fails io.Error or (succeeds and is_same_floor(result, floor))
    }
  }

  claim never uses files except [files.read]

  var parser = scan_file.Parser(input.size() else 0), wanted = size
  while input.fill(wanted) >= wanted {
    invariant input.name == (old input).name and input.end == (old input).end
    invariant every floor: Floor {
      if is_saved_in(old input, floor) {
        input.position() <= text_of(floor).size
          and parser.awaits(text_of(floor)[input.position()..], floor)
      }
    }

    if input.buffered().find_last('\n') is some(end) {
      prove every floor: Floor {
        if is_saved_in(old input, floor) {
          text_of(floor)[input.position()..]
            == input.buffered()[..end] + ['\n'] + text_of(floor)[input.position() + end + 1..]
        }
      }

      parser.add_lines(input.buffered()[..end])
      input.skip(end + 1)
      wanted = size
    } else {
      wanted = 2 * input.buffered().size
    }
  }

  prove every floor: Floor {
    if is_saved_in(old input, floor) { input.buffered() == text_of(floor)[input.position()..] }
  }

  parser.add_lines(input.buffered())
  parser.finish()
}

// With no path, it reads standard input.
pub fn read(path: Path?) -> Floor { read_scan(io.reader_or_stdin(path), piece_bytes) }
