# Notes

## Open questions about the spec
- **How does the bar lie?** SPEC.md only says that it's laid on the slab. Here it rests under its
  own weight, and the gap is measured along its whole length, overhanging ends included. A flooring
  standard that measures only between the supports, or on shims, is kinder to humps.
- **What if the bar balances on its middle point?** It can tip either way, and the wider gap counts.
- **What are the allowed gap and depths?** SPEC.md gives none, so they're options. The defaults are
  3 mm under a 2 m bar, 5 mm of grinding and 15 mm of filler.
- **Should a repair that fails be shown?** It is now, and it can be worse than doing nothing. One
  false reading of 900 mm turns 140 failures into 7,740, and asks for 412 L. The search could leave
  alone what it can't mend. For now, mark drains and false readings with `x`.
- **Should a scan have to show that it's whole?** One that's cut short after a row, or inside its
  last number, is checked as it stands. Asking for a last line ending would catch the second, but
  would refuse many files that were typed by hand.

## Rules that must always hold
1. A perfectly flat floor passes, even when it slopes.
2. Every failure names a bar position and a whole-number gap that a plain check reproduces.
3. No failing position is missed, along rows, columns or either diagonal.
4. I'm never told to grind or fill deeper than I allowed.
5. A repair is called sufficient only after the repaired floor passes every placement.
6. No bar is laid through a wall, even one that slants and is one point thick.
7. The filler that I'm told to buy is enough, whether I fill to the exact heights or to the plan's
   marks.

## Other rules
- `x` always means no floor. A bar with a blocked step isn't counted, reaches nothing, and is refused
  by `--at`. A patch doesn't spread by a blocked step either.
- A floor on which the bar fits nowhere is refused, and not passed.
- The `Unchecked` line comes before the `One way` line, which is just above the verdict.
- A square shows ` ?` only where it would show ` .`. The key explains it only if the plan has it, in
  its last line, above any caution.
- A slope that the scan had to round can show a gap of up to 0.2 mm, so a finer tolerance may fail it.
- A height with decimals or a comma in it, or a row of another length, is refused. But if commas
  also separate the points, or there's only one column, `18,5` can't be told from two points.
- A tab before a row's first point, or two between points with no comma, is an empty cell and is
  refused. Blank lines, and tabs at the end of a row, are skipped.
- The search gives up after 100 rounds in which the failures don't fall by a twentieth. Its last
  attempt is still shown and saved, and may use much filler around a spot that it couldn't mend.
- A repair never takes a point more than 10 m from zero, so that it can be read as a scan.
- `--repaired` saves a passing floor unchanged. It refuses the scan's own file by any name, even if
  that's given as `- < scan`. It can't tell where a pipe's text came from, as in `cat scan |`.
- Patches are listed worst first. Each starts at the middle of a failing bar, and takes in the
  failures within about one and a half bars of it. Their bounds can overlap, but their work doesn't.
- Each point stands for a square that's one spacing wide. Each patch's filler is rounded up by
  itself, so the patches can add up to slightly more than the total.
- A mark on the plan shows only the deepest work in its square, and filling if there's a tie.
- A mark is rounded up to a whole millimeter, so it can pass a limit such as `--grind 6.6`. A line
  under the plan then gives the depth that's allowed.
