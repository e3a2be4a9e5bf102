# Notes

## Open questions about the spec
None.

## Rules that must always hold
Comments in the code cite these by number.

1. A perfectly flat floor passes, even when it slopes.
2. Every failure names a bar position and a whole-number gap that a plain check reproduces.
3. No failing position is missed, along rows, columns or either diagonal.
4. I'm never told to grind or fill deeper than I allowed.
5. A repair is called sufficient only after the repaired floor passes every placement.
6. The filler that I'm told to buy is enough, whether I fill to the exact heights or to the plan's
   marks. That goes for the bags too, and asking for them never changes the repair, the verdict, the
   exit code or the saved scan.
7. No bar is laid through a wall, and no pin moves floor through one, even if it slants and is one
   point thick.
8. A repair never makes a passing placement fail, and I'm given no work in a patch that still fails.
9. With pins, the floor that's rechecked and saved is exactly the one that the printed pins give.
10. No pin has needless depth: a millimeter nearer to zero, it would make a passing placement fail.
11. No row of readings is dropped unless it's marked as a comment.
12. `--repaired` never replaces my scan, however it's read.
13. A floor that the default depths mend is still mended when I allow more.

## Other rules
These are the ones that neither SPEC.md nor README.md gives.

### Scans and options
- A tab before a row's first point, or two between points with no comma, is an empty cell and is
  refused. Tabs at the end of a row are skipped.
- `--pins 0` is refused like any other that isn't a multiple. Pins may be further apart than the floor
  is long, and then stand at its ends.
- `--bag` is read by its value, as the depths are, so `12.50` is 12.5 and `12.55` is refused.

### Saving
- `--repaired` saves a passing floor unchanged. A repair never takes a point more than 10 m from zero,
  so that it can be read as a scan.
- The scan's own file is refused by any name, even if it's given as `- < scan`. A scan counts as piped
  in unless it comes from a regular file that has a name. So one from a terminal does, and so does a
  here-string of any length. `--repaired /dev/stdout` is then refused if that's a file with something in
  it, as after `>> log`.

### The search
- A search ends after 100 rounds in which the failures don't fall by a twentieth. A search for pins
  starts from that one's repair, and ends after 1,000 such rounds, or as few as 30 if they're costly.
- If failures remain, the patches that are furthest from passing are left alone for good, and the search
  starts again from the scan without their failures or their points. With pins, the first eight times
  leave alone only the patches that are over half as far from passing as the worst.
- The second try, at the default depths, starts afresh on the whole floor. It isn't used if it just mends
  more patches.

### Patches and pins
- Patches are listed worst first. Each starts at the middle of a failing bar, and takes in the failures
  within about one and a half bars of it, by no blocked step. Their bounds can overlap, but work
  belongs to the patch that it lies in, and a pin to the one that it stands in.
- No patch borrows floor from one that's left alone. A pin that reaches any point of that one stays at
  zero, even if the point's move would round to nothing.
- A patch that's left alone can still lose some or all of its failures to a neighbor's work. That work
  may also widen a gap that already fails, and the report doesn't point that out.
- A patch's table covers the smallest rectangle that holds its pins, and one more pin on each side where
  there is one. The report doesn't say when only the pins' spacing prevents a repair.

### The report
- A mark shows filling if its square's deepest grinding and filling tie. It's rounded up to a whole
  millimeter, so it can pass a limit such as `--grind 6.6`. A caution then gives the depth that's allowed.
- A square shows ` ?` only where it would show ` .`, and the key's last line explains that mark only if
  the plan has it.
- The cautions follow the key. The one against working whole squares comes first, with pins too, and
  work that an `XX` hides counts for it.
- For the liters, each point stands for a square that's one spacing wide. Each patch's filler is rounded
  up by itself, so the patches can add up to slightly more than the total.
- The `Short bar`, `Unchecked` and `One way` lines come in that order, just above the verdict. `Short bar`
  is printed even if no bar fits in the direction that's short, but never by `--at`.
- Counts have commas. Distances, such as the pins' and the short bar's, have none.
