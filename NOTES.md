# Notes

## Open questions about the spec
- **How much of a long slit has to be closed?** We count all of it, since it's sewn or interlocked
  from end to end. Counting only the part above the limit could change the recommendation.
- **Is a slit of exactly the limit too long?** We say no: the limit is "the longest slit they'll
  leave open".

## Rules that must always hold
1. Every slit that's longer than my limit is listed, once, so no long opening surprises me.
2. Whatever is listed is a real slit that's longer than my limit. It runs for as long as the cells
   on its two sides differ, whatever their colors, and it's never on an outer edge.
3. Upright slits are measured by the cell's height, and sideways slits by its width, with no
   rounding.
4. I'm told to weave in the direction with less slit length to close, and that it's a tie only when
   the totals are equal.
5. A design or a measurement that makes no sense is refused, and I get no report from it.
