# Wine Blend Trial Calculator

Scales a bench trial to a production blend in whole liters, says how much to draw from each tank, and checks which varietals, vintages and regions the label may claim. It's a Stet library with a small command.

## The command

    stet build src/blend/main.stet -o tmp/blend
    tmp/blend --lots example/lots.csv --jurisdictions example/jurisdictions.csv \
      --liters 5001 --remainder T1 T1=68.5 T2=10 T3=16.25 T4=5.25

That prints this, and then a table for the other jurisdiction:

```
Lot     Trial     Draw  Left in tank
T1      68.5%  3,427 L       2,573 L  includes the rounding remainder of 2 L
T2        10%    500 L       2,000 L
T3     16.25%    812 L         988 L
T4      5.25%    262 L         138 L
Total    100%  5,001 L

Label claims in Home
Result  Claim                         Share  Minimum  Matching   Needed    Margin
pass    varietal Cabernet Sauvignon  78.52%      75%   3,927 L  3,751 L    +176 L
pass    region Napa Valley              90%      85%   4,501 L  4,251 L    +250 L
FAIL    varietal Merlot              16.23%      75%     812 L  3,751 L  -2,939 L
FAIL    varietal Petit Verdot         5.23%      75%     262 L  3,751 L  -3,489 L
FAIL    vintage 2024                    90%      95%   4,501 L  4,751 L    -250 L
FAIL    vintage 2023                  9.99%      95%     500 L  4,751 L  -4,251 L
FAIL    region Sonoma Valley          9.99%      85%     500 L  4,251 L  -3,751 L
```

- **Lots** are a CSV with the columns lot, liters (whole), varietal, vintage and region. Leave a cell blank if it's mixed or unknown, or write NV for the vintage.
- **Jurisdictions** are a CSV with the columns jurisdiction, varietal, vintage and region, which give the minimum percentage for each kind of claim. Write 75 for 75%, and not 0.75. No law is built in, and the example's numbers are only an illustration.
- **The trial** is each `LOT=PERCENT`. Percentages have at most two decimal places, and add up to 100. Each draw is rounded down, and the `--remainder` lot also gives the liters that this leaves over.
- **Claims** are judged on the liters drawn, so rounding can fail a trial that sits exactly on a threshold. The margin is the matching liters minus those needed.

It exits with 0 if the blend can be made, even if some claims fail, with 1 if it can't be, with 2 for a bad argument or file, and with 3 if output was lost.

## The library

In your own project, run `stet add DIR winery/blend`, where DIR is this folder. Then import `winery/blend`, `winery/blend/cellar`, `winery/blend/label` or `winery/blend/sheets`.

`blend.scale` makes a `Blend` or fails with a `Refusal`. `label.judge` checks one claim, and `label.judge_all` checks all that the blend's lots suggest. `sheets.read_cellar` and `sheets.read_jurisdictions` read the two kinds of CSV. None of them does any input or output. [example/demo.stet](example/demo.stet) is a short program to start from.

## What's proved

For every input to `scale`, `judge` and `judge_all`:

- The draws add up to exactly the volume asked for, and none is more than its tank holds.
- Each lot of the trial gives its percentage rounded down, the named lot also gives the remainder, and no other lot is drawn from. The draws are in the trial's order, and the remainder is fewer liters than the trial has lots.
- A blend is refused exactly when the percentages don't make 100, the remainder lot isn't in the trial, a lot is unknown or a tank is short. The refusal gives the first of those reasons that applies, with the real total or the name of a lot at fault.
- A refusal for lack of wine lists every tank that's short and no other, once each and in the trial's order, with the liters that it holds and the liters needed from it.
- The same trial at the same volume gives the same draws, in whatever order it lists its lots.
- A claim passes exactly when its matching liters meet the threshold for its kind. The margin is measured from the fewest whole liters that would pass, so it's negative exactly when the claim fails.
- A claim's share is rounded down to two places, and reaches the minimum exactly when the claim passes.
- `judge_all` lists each varietal, vintage and region of the trial's lots once, and nothing else. Each of its verdicts is the one that `judge` gives.
- None of the three can overflow or panic, as long as memory lasts.

The proofs start from lots, a trial and thresholds that have already been read, and end at the values that those functions return. They take two names to be the same if they have the same `Name.key`.

Only tested:

- **Reading** the files and arguments, and which spellings get the same key. The tests vary a file's layout, damage it, and try every Unicode character in a name.
- **Printing,** which includes the liters left in each tank, the order of the claims, which spelling is shown, and that each jurisdiction gets its own thresholds. Every cell that the command prints is compared with a slow model, on generated trials of up to five lots and three jurisdictions, at any volume, with blank cells and several spellings. So are its messages about short tanks.
- **Size.** A script runs a trial of 10,000 lots at the largest volume, from tanks that are full and from tanks that are short.
