# Notes

## Open questions
- **Should a threshold of 1% or less be refused?** It isn't. A sheet that gives 75% as 0.75 is read as 0.75%, so nearly every claim passes, and only the Minimum column shows it.
- **Should N/A, ? or - mean unknown?** They don't. Only a blank cell does, so a blend of N/A passes "varietal N/A". Likewise a caller of the library has to pass `none`, since `Name("")` is judged like any other name.
- **Should punctuation count in a name?** It does. Nero d'Avola isn't Nero d’Avola, and Côte-Rôtie isn't Côte Rôtie, so a sheet that has both can fail a claim that the wine meets.
- **Should a vintage need four digits?** Any whole number from 1 up is taken, so 24 is a different vintage from 2024.
- **Should a CSV take 87,5 or 75%?** Both are refused, even between semicolons. Write 87.5 and 75.
- **Do regions nest?** SPEC.md gives a lot a region and a jurisdiction a threshold for it. So each lot has one region, and wine listed as Oakville doesn't count toward Napa Valley. Where real law gives a state and a smaller area different thresholds, list them as two jurisdictions.
- **Can a lot be a blend itself?** A lot is taken to be wholly of its varietal, vintage and region. Where that isn't so, leave the cell blank, and the lot supports no claim of that kind.
- **What if the named lot has no room for the remainder?** The blend is refused. Moving the remainder to another lot would change the recipe without the winemaker's say.
- **Should a trial with a mistake in it also be told which tanks are short?** It isn't. A refusal gives the first of these reasons that applies: the percentages don't make 100, the remainder lot isn't in the trial, a lot is unknown, tanks are short. So short tanks are only named once the other three are mended.
- **Will a trial ever have thousands of different wines?** The time to list claims grows with the trial's lots times its different varietals, vintages and regions. For each jurisdiction, 1,000 lots that all differ take about 0.01 s, 10,000 take 1 s, and 20,000 take 7 s.

## Rules that must always hold
1. The draws add up to exactly the volume that I asked for.
2. I'm never told to draw more than a tank holds.
3. Each lot gives its trial percentage, rounded down to whole liters, and the lot that I named also gives the liters that this leaves over.
4. A label claim passes when the matching liters that are really drawn meet the threshold, and never when they fall short by however little.
5. A claim's margin is the liters that it has to spare, or that it lacks.
6. The same trial at the same volume always gives the same draws.

## Other rules
- The remainder lot has to be in the trial, so that a typo can't add a foreign wine. It may be there at 0%.
- A refused blend prints no draws. If it's refused for lack of wine, it names every tank that's short, in the trial's order, with the liters that the tank holds and the liters needed from it.
- Varietals and regions match whatever their case, however their words are spaced, and whatever invisible characters they hold. But accents, punctuation and synonyms count: Shiraz isn't Syrah. Names of lots and jurisdictions are exact.
- A lot or a jurisdiction that's listed twice is refused, and so is a file with no jurisdiction.
- A threshold is above 0% and at most 100%, with at most two decimal places. Numbers that are too fine are refused, and never rounded.
- Wine whose varietal, vintage or region is blank still counts toward the blend's volume.
- Every varietal, vintage and region of the trial's lots is judged by itself, in every jurisdiction of the file. Claims that pass come first.
- The share that's printed beside a claim is rounded down, so a claim that fails never seems to reach its minimum.
- A CSV may be separated by commas, semicolons, tabs or bars. Its columns may be in any order or case, and other columns, empty rows and spaces of any kind around a cell are ignored. A column that's needed has to be in the header just once, even if there are no rows, and a row that isn't empty has a cell for every column.
