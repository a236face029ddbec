# Notes

## Open questions about the spec
None.

## Rules that must always hold
1. No passenger pays more than before. So a ride that the table calls `free` is free in every plan, even
   from a stop to itself.
2. Every price is a whole number of yen and a multiple of the step, which is ¥1 without `--step`. No price
   is a whole step or more below the lowest old fare between its zones.
3. A paid ride is never made free by rounding, or just because its way back holds a 0. A step above the
   lowest fare over ¥0 is a mistake, with exit code 2.
4. Each stop is in exactly one zone, and there are no more zones than the app allows.
5. In every plan written, each hamlet is whole, and each stop given a named zone is in that zone. Different
   names are different zones. A dash or a ditto mark in `--placed` never puts two stops in one zone.
6. A protected journey keeps its exact fare, or the command refuses with exit code 1. It never gives way to
   the placed stops, nor they to it. A protected fare that isn't a multiple of the step is neither rounded
   nor kept as an odd price.
7. A refusal writes nothing, so a plan that breaks a promise can't be loaded into the app. It names at least
   one journey. Each is protected and would be cut, for the reason given.
8. Every journey whose price changes is listed once, with what that costs the village in a year. Those
   costs add up to the summary's, which is the old income less the new.
9. The zones, prices and changes in a folder are from one run, and no file of the village's is overwritten.
10. A half table is always refused if its corner cell is left out, unless it has a free ride, `free` or a
    fare above 0 from a stop to itself, or a way back filled in. Such a table can be the same file as one
    with a label, and is then read that way. `A,B,C / B,200,300 / C,300,400` is one, and
    `A,B,C,D / B,200,,450 / C,300,400 / D,500,600,700` is another, where a `/` stands for a new line.
11. Any plan's own zones.csv, given back unedited as `--placed` with the same other inputs, gives the same
    three files.

## Other rules that a user would notice
### Choosing the zones
- One plan is better than another if it keeps a protected fare, loses less income, or loses the same and
  cuts fewer yen from all fares. So a journey with no riders isn't made cheaper for nothing.
- Stops with matching fares are parted only if that beats the best plan found with every group whole.
  Where the placed stops rule out some plans, matching stops are parted only if the file needs it, or if
  no plan as good was found that joins them and parts no others.
- If the groups of matching stops already fit in the app, the spare zones aren't used. That goes for
  hamlets and named zones too, which match if sharing a zone would cut no further fare, once rounded.
- Protecting a journey also keeps the way back's fare, if the two were equal.
- With `--placed`, a plan is certain if the file and `--zones` leave only one choice, however large the
  village is. Without it, a very large village may be told that another choice might lose less, even with
  `--zones 1`.

### What's written
- The yearly cost assumes that a lower fare brings no extra riders.
- The summary counts groups by fares alone, and as placed only the stops whose own row has a zone or a
  hamlet. It shows `--step 1`, though that changes no price.
- A refusal blames a cheaper way back first, then the price step, then the placed stops, and only then
  the number of zones. The first goes by the fares as typed, and shows the way back's own fare. The others
  show the rounded prices.
- A named zone is called by its name, as first spelled in `--placed`. The others are numbered from 1, in
  the order of their first stops in the fare table, skipping any number that matches a name, as １ does.
- `--out` is refused if it's `.` or a link, or if the folder above it doesn't exist. An empty folder is
  replaced by a new one of the same name.

### Names
- Names match whatever their case, the spaces around them or the width of their characters. They're
  written as the top of the fare table spells them, with a ' to guard one that a spreadsheet would run
  as a formula.
- Only `--placed` takes that guard off again, so there `'=A` and `=A` are one zone, hamlet or stop. If a
  village has both as stops, the one called `'=A` has to be written `''=A`, as zones.csv has it. A zone
  that's typed as `'01`, in the way of spreadsheets, is called `01`. One that would then begin with a comma
  keeps a `'`, as `',1` does, or zones.csv would be refused for a lone quote.
- Spaces, control characters and whatever Unicode calls default-ignorable are invisible in a zone or
  hamlet. A dash with only those around it is still blank, and so is a `'` by itself. A ditto
  mark is still one with those around it, or after a leading `'`.
- In `--placed`, a row with no stop is refused if it has a zone or a hamlet, and is otherwise ignored.

### Numbers
- `free` may be in capitals or in full-width letters, but takes no ¥ or 円.
- A number with a footnote's mark, such as 300① or 300², is refused.
- A row with more cells than the first is refused, even if the extra ones are blank. So is a fare of ¥1 to
  ¥9 that could be the start of the next cell's, as in 1,200, unless it's written as 1円.
- A fare may be at most ¥1,000,000,000, and a year's trips may add up to at most 1,000,000,000, so that
  every total is exact.
- The step is typed in plain digits, as `--zones` is.

### Which mistake is reported
- A mistake in a row, such as an unknown stop or a fare that can't be read, is reported before a lone quote
  in a later row. Both come before a missing corner or a refused 0. Of several such zeros, the first in the
  file is reported.
- For a lone quote, a tab or a full-width space is a space, and the end of the file ends a line.
- A step that's too large is reported after any mistake in the files, and before any refusal. Every
  journey counts, even one with no riders or a free way back, and the message names the first of the
  cheapest, in the order of the stops along the top. If every ride is free, any step will do.
