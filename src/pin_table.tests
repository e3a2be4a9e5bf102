// Reads the tables back from the printed report, as a crew would.
import random
import ./depths { Depths }
import ./pin_model
import ./plain_patches
import ./report
import ./samples { repair_of }

const spacing = 250

// What a table says of one pin, by its row and column among the pins.
data Entry { row: Int, column: Int, word: Text }

fn entries_of(lines: [Str], rows: [Int], columns: [Int]) -> List<Entry> {
  expect lines.all(line => line.size == lines[0].size)
  var entries = List<Entry>()
  for line in lines[1..] {
    words = line.words().list()
    for at, across in lines[0].words().list() {
      row = rows.find_where(point => "{point * spacing}" == words[0]) else panic("no such row")
      column =
        columns.find_where(point => "{point * spacing}" == across) else panic("no such column")
      entries.push(Entry { row, column, word: words[at + 1] })
    }
  }

  entries
}

fn ends_of(numbers: [Int]) -> (Int, Int) { (numbers.min() else 0, numbers.max() else 0) }

// One more on each side, where there is one.
fn widened(ends: (Int, Int), count: Int) -> (Int, Int) {
  (max(ends.0 - 1, 0), min(ends.1 + 1, count - 1))
}

test "the printed pins give the repaired floor, each in the patch that it stands in" (seed: u32) {
  set_time_limit(120s)
  var rng = random.new(seed)
  (floor, _) = samples.random_rooms(seed, (_, _, _) => {
    if rng.below(50) == 0 { rng.below(101) - 50 } else { 0 }
  })

  (standard, depths) = (samples.standard(3, 2, 30), Depths { grind: 30, fill: 150 })
  step = 1 + rng.below(3)
  proposal = repair_of(floor, standard, depths, step)
  request = report.Request { spacing, bar: 750, standard, depths, cell_size: 1 }
  text = report.full(floor, proposal, request)

  (rows, columns) = (pin_model.lines(floor.rows, step), pin_model.lines(floor.columns, step))
  owners = plain_patches.owners(floor, proposal.check.failures(floor), standard.reach)
  grouped = plain_patches.group(floor, proposal, standard.reach)
  var told = List.filled(rows.size * columns.size, 0), shown = List<Entry>()
  for at, part in text.split_text("\n\n").filter(part => part.starts_with("Patch ")) {
    lines = part.lines()
    if lines.size == 5 { continue }
    entries = entries_of(lines[6..], rows, columns)
    own = entries.filter(entry => entry.word.to_int() is not none)
    expect lines[4] == "  Remaining none" and own.size > 0
    expect lines[5] == "  Pins      {own.size} to set, at mm down and across"
    expect ends_of(entries.map(entry => entry.row))
      == widened(ends_of(own.map(entry => entry.row)), rows.size)
    expect ends_of(entries.map(entry => entry.column))
      == widened(ends_of(own.map(entry => entry.column)), columns.size)

    worst = grouped[at].before.worst else panic("a failure starts each patch")
    for Entry { row, column, word } in own {
      told[row * columns.size + column] += (word.to_int() else 0)
      expect owners[rows[row] * floor.columns + columns[column]]
        == owners[worst.middle(floor, standard.reach)]
    }

    shown.extend(entries)
  }

  expect proposal.floor.value == pin_model.feathered(floor, pin_model.weights(floor, step), told)
  expect text.contains("\nPins      {told.count(depth => depth != 0)} to set, {step * spacing} mm")
    == (proposal.verdict() != :passes)
  for Entry { row, column, word } in shown {
    depth = told[row * columns.size + column]
    if depth == 0 {
      expect word == if floor.has_floor_at(rows[row], columns[column]) { "." } else { "##" }
    } else {
      expect word.trim_prefix("(").trim_suffix(")")
        == if depth > 0 { "+{depth}" } else { "{depth}" }
    }
  }
}
