# Notes

## Open questions
- **Do regions nest?** SPEC.md gives a lot a region and a jurisdiction a threshold for it. So each lot has one region, and wine listed as Oakville doesn't count toward Napa Valley. Where real law gives a state and a smaller area different thresholds, list them as two jurisdictions.
- **Can a lot be a blend itself?** A lot is taken to be wholly of its varietal, vintage and region. Where that isn't so, leave the cell blank, and the lot supports no claim of that kind.
- **What if the named lot has no room for the remainder?** The blend is refused. Moving the remainder to another lot would change the recipe without the winemaker's say.

## Rules that must always hold
1. The draws add up to exactly the volume that I asked for.
2. I'm never told to draw more than a tank holds.
3. Each lot gives its trial percentage, rounded down to whole liters, and the lot that I named also gives the liters that this leaves over.
4. A label claim passes when the matching liters that are really drawn meet the threshold, and never when they fall short by however little.
5. A claim's margin is the liters that it has to spare, or that it lacks.
6. The same trial at the same volume always gives the same draws.
