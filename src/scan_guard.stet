// Rule 12. The scan is the only record of the floor as it is, so `--repaired` never replaces it.
import file_details
import io
import unix { Metadata }
import ./floor { Floor }
import ./scan_reader

// Why saving to the output could lose the scan.
pub table Clash | message: Str {
  same_file     | "--repaired names the scan itself"
  piped_scan    | "--repaired won't replace a file when the scan is piped in"
}

// It's none for a terminal, a pipe or anything else that holds nothing to lose.
fn regular_file(path: Path) -> Metadata? {
  found = try file_details.metadata(path, follow: true)
  if found.kind is :file { found } else { none }
}

// Standard input may be a file too, as after `< scan`.
fn source_of(scan: Path?) -> Path { scan else "/dev/stdin" }

// Reads the scan, from standard input if it has no path, unless saving to `output` could replace
// it.
pub fn read_floor(scan: Path?, output: Path?) -> Floor {
  claim if succeeds {
    any scan_reader.read(path) returned scanned { path == scan and result == scanned }
  }

  // Before the scan is read, the system has said that the output is another file, or a stream.
  claim before scan_reader.read(_) {
    output is none or (last io.is_same_file returned false) or (last regular_file returned none)
  }

  // After that, it has said that the scan is a file with a name, or that the output holds nothing.
  claim after scan_reader.read returned _ {
    fails
      or output is none
      or (any regular_file(path) returned some(file) { path == source_of(scan) and file.links > 0 })
      or (any regular_file(path) returned found { path == output and (found?.size else 0) <= 0 })
  }

  source = source_of(scan)
  if output is some(path) and io.is_same_file(source, path) and regular_file(source) is not none {
    fail Clash.same_file
  }

  floor = scan_reader.read(scan)

  // Nothing says where a pipe's text came from, so any file with something in it may be the scan.
  // This waits until the scan is read, since `tee` may be filling that file. A shell may pass a
  // long here-string in a regular file with no name, so that counts as a pipe.
  if output is some(path) {
    is_piped = (regular_file(source)?.links else 0) <= 0
    if is_piped and (regular_file(path)?.size else 0) > 0 { fail Clash.piped_scan }
  }

  floor
}
