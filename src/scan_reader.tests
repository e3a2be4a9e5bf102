import system { FakeDisk }

test "a scan is read in pieces of any size, even ones shorter than a line" (size: u16)
    with Fs, Disk, FileInfo, FileControl = FakeDisk.new() {
  // The reader starts by taking 4 KB, so these lines are longer than that.
  text = "{"1 -20 x ".repeat(600)}\n# a comment\n".repeat(5) + "7 ".repeat(1800)
  Fs.files["scan"] = copy text.bytes
  expect read_scan(io.reader("scan"), 1 + Int(size) % 9000) == scan_file.parse(text)
}
