# Notes

## Open questions
- **What is a "passing grade" if it's within its limits but short of its order?** Taken the safer
  way: it's protected too. A suggestion keeps it within its limits, and never makes it shorter.
- **What does flour outside its grade's limits earn?** The price of feed, and none of it counts
  toward the order. So a suggestion may take flour from a grade that's already outside its limits.
- **What does flour beyond the order earn?** The grade's full price. An order is a floor, not a cap.
- **Can every spout reach feed?** Only if its reach says so, as for any other lane.

## Rules that must always hold
1. Every kilogram goes to exactly one product or to animal feed.
2. No stream is ever sent where its spout can't reach.
3. A blend is weighted by flow, and is judged exactly, before any rounding for display.
4. A suggestion never puts a passing grade outside its limits or below its ordered quantity.
5. A suggestion raises the day's value by just what it says, and no safe move or swap that pays is missed.
6. The printed settings are the arrangement that I accepted, with each spout on them once.
7. Saving never damages my figures, or overwrites ones that changed while I was working.
