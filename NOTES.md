# Notes

## Open questions about the spec
- **How does fit set the ceiling?** Here the fit is a number of points on the same scale as the
  score, and is itself the ceiling. Fit adds nothing to the score, so a perfect company that has
  shown no interest is cold.
- **Can an action take points away, as an unsubscribe might?** Not here. A penalty that faded would
  make a silent company rise, and the spec speaks only of dropping.
- **Is a repeat capped for each contact or for each company?** For each company, so that fifty
  colleagues who open one newsletter don't outrank a request for a demo.
- **Is "the day it will drop" the same as "the day it will go cold"?** Both are given: the first day
  in any lower band, and the first day in the lowest.

## Rules that must always hold
1. No amount of activity lifts a company past the ceiling set by its fit.
2. The contributions that I'm shown add up exactly to the whole-number score.
3. With no new activity, a company changes band on the predicted day and no sooner, and the same
   goes for the day that it goes cold.
4. A company that does nothing never gains, and one that does more never loses.
5. Repeating an action earns no more than its cap allows.
6. Colleagues' activity counts toward their own company and no other, and none of it is left out
   without my being told.
