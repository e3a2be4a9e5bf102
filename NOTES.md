# Notes

## Open questions about the spec
- **How does the bar lie?** SPEC.md only says that it's laid on the slab. Here it rests under its
  own weight, and the gap is measured along its whole length, overhanging ends included. A flooring
  standard that measures only between the supports, or on shims, is kinder to humps.
- **What if the bar balances on its middle point?** It can tip either way, and the wider gap counts.
- **What are the allowed gap and depths?** SPEC.md gives none, so they're options. The defaults are
  3 mm under a 2 m bar, 5 mm of grinding and 15 mm of filler.

## Rules that must always hold
1. A perfectly flat floor passes, even when it slopes.
2. Every failure names a bar position and a whole-number gap that a plain check reproduces.
3. No failing position is missed, along rows, columns or either diagonal.
4. I'm never told to grind or fill deeper than I allowed.
5. A repair is called sufficient only after the repaired floor passes every placement.
6. The filler that I'm told to buy is enough for the plan.
