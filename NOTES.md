# Notes

## Open questions about the spec
None.

## Rules that must always hold
1. A perfectly flat floor passes, even when it slopes.
2. Every failure names a bar position and a whole-number gap that a plain check reproduces.
3. No failing position is missed, along rows, columns or either diagonal.
4. I'm never told to grind or fill deeper than I allowed.
5. A repair is called sufficient only after the repaired floor passes every placement.
6. The filler that I'm told to buy is enough, whether I fill to the exact heights or to the plan's
   marks. That goes for the bags too.
7. No bar is laid through a wall, even one that slants and is one point thick.
8. A repair never makes a passing placement fail, and I'm given no work in a patch that still fails.
9. With pins, the floor that's rechecked and saved is exactly the one that the printed pins give.
10. No pin moves floor through a wall.
11. No pin has needless depth: a millimeter nearer to zero, it would make a passing placement fail.
12. Asking for bags never changes the repair, the verdict, the exit code or the saved scan.
13. No row of readings is dropped unless it's marked as a comment.
14. `--repaired` never replaces my scan, however it's read.
15. A floor that the default depths mend is still mended when I allow more.

Rules 1 to 8, and 15, hold with or without `--pins`.

## Other rules
- The bar rests under its own weight. Its overhanging ends count, and a balanced bar counts its wider
  gap.
- The defaults are 3 mm under a 2 m bar, 5 mm of grinding and 15 mm of filler.
- `x` always means no floor. A scan is checked as it stands, even if it was cut short.
- A bar with a blocked step isn't counted, reaches nothing, and is refused by `--at`. A patch doesn't
  spread by a blocked step either.
- A floor on which the bar fits nowhere is refused, and not passed.
- The `Short bar`, `Unchecked` and `One way` lines come in that order, just above the verdict.
- `Short bar` is printed whatever the floor's shape, even if no bar fits in the direction that's short.
  Its numbers have no commas. `--at` doesn't print it.
- A square shows ` ?` only where it would show ` .`. The key explains it only if the plan has it, in
  its last line, above any caution.
- A slope that the scan had to round can show a gap of up to 0.2 mm, so a finer tolerance may fail it.
- A height with decimals or a comma in it, or a row of another length, is refused. But if commas
  also separate the points, or there's only one column, `18,5` can't be told from two points.
- A tab before a row's first point, or two between points with no comma, is an empty cell and is
  refused. Blank lines, and tabs at the end of a row, are skipped.
- A header row of column numbers is read as floor.
- A `#` that's followed by a tab isn't a comment, even if nothing else is on its line.
- A search ends after 100 rounds in which the failures don't fall by a twentieth. If some remain, the
  patches that are furthest from passing are left alone, and it starts again from the scan without
  their failures or their points. A patch that's left alone isn't tried again.
- The second try, with the depths cut to their defaults, starts afresh on the whole floor. It's used only
  if it's sufficient, and not if it just mends more patches. A sufficient first try gets no second.
- A search for pins starts from that search's repair. It ends after 1,000 such rounds, or as few as 30
  if they're costly. For the first eight searches that fail, only the patches that are over half as far
  from passing as the worst are left alone.
- A patch doesn't borrow floor from one that's left alone: work belongs to the patch that it lies in.
- A patch that's left alone can still lose some or all of its failures to a neighbor's work. That work
  may also widen a gap that already fails, and the report doesn't point that out.
- A repair never takes a point more than 10 m from zero, so that it can be read as a scan.
- `--repaired` saves a passing floor unchanged. It refuses the scan's own file by any name, even if
  that's given as `- < scan`.
- A scan counts as piped in unless it comes from a regular file that has a name. So one from a terminal
  does, and so does a here-string of any length. `--repaired /dev/stdout` is then refused if that's a
  file with something in it, as after `>> log`.
- Patches are listed worst first. Each starts at the middle of a failing bar, and takes in the
  failures within about one and a half bars of it. Their bounds can overlap, but their work doesn't.
- Each point stands for a square that's one spacing wide. Each patch's filler is rounded up by
  itself, so the patches can add up to slightly more than the total.
- A mark on the plan shows only the deepest work in its square, and filling if there's a tie.
- The caution against working whole squares comes before any other, with pins too. Work that an `XX`
  hides counts for it.
- A mark is rounded up to a whole millimeter, so it can pass a limit such as `--grind 6.6`. A line
  under the plan then gives the depth that's allowed.
- `--pins 0` is refused like any other that isn't a multiple. Pins may be further apart than the floor
  is long, and then stand at its ends.
- The report doesn't say when only the pins' spacing prevents a repair.
- A pin that reaches any point of a patch that's left alone stays at zero, even if that point's move
  would round to nothing.
- A pin belongs to the patch that it stands in. Its table covers the smallest rectangle that holds its
  pins, and one more pin on each side where there is one.
- A count of pins has commas, like the report's other counts. A distance has none.
- `--bag` is read by its value, as the depths are, so `12.50` is 12.5 and `12.55` is refused.
