# Reviews

## 2027-01-07, at a1f1c56
**No bug found.** Some slips in the input give a wrong plan with no warning. They're listed for the owner.

### What was tried
All of it ran through the built program.
- About 4,000 random villages of 2 to 9 stops, against a separate model that tries every choice of zones.
  They mixed steps, placed stops, protected journeys, free and uneven fares, fares from a stop to itself
  and fares of ¥1,000,000,000. The exit codes, least losses, prices, changes and counts of groups agreed.
- Giving zones.csv back as `--placed`, for each of those plans and for about 10,000 with awkward names
  (quotes, formula signs, line breaks, full-width and invisible characters). The files were the same.
- 40 villages of 12 to 19 stops, each in three orders of stops, which cost the same. In villages of 30 to
  300 stops, the search matched each planted plan, lost less with each extra zone, and fitted up to 40
  protected journeys that were known to fit. Placing stops as a plan already had them cost nothing extra.
- 1,000 stops with 1 to 1,000 zones, which took 1 to 52 seconds.
- Odd values of `--step`, odd line endings, an unclosed quote, input through a link or a pipe, the output
  as input, `--out` as a link, a file or a full folder, four runs into one folder, and a full disk for
  the summary.

### For the owner to decide
Each of these exits with 0 and gives no warning. A `/` stands for a new line, and "the example" is
example/fares.csv and example/ridership.csv with `--zones 5`.

Not mentioned in README.md or NOTES.md:
1. **Should a dash in `--placed` be a blank?** It is in the fare table, but here it's a name. With the
   example and `stop,zone,hamlet / 役場,,- / 駅,,- / 温泉,,山 / 奥山,,山 / 上野,,-`, the three stops with a
   dash become one hamlet. The plan costs ¥633,900 a year, and ¥8,700 without those rows.
2. **Should a ditto mark be refused?** With the example and the protected list
   `from,to,reason / 奥山,診療所," / 上野,駅,"`, the two marks quote the second row, as CSV says they do. That
   journey isn't protected, and the only sign is "1 kept".
3. **Should a table with no final line break get a note?** With its last two bytes cut off,
   example/fares.csv ends in 100 and not 1000. The plan takes that as the old fare.

Gaps and rules that README.md or NOTES.md names, which could still hurt:

4. **Should short rows be refused?** The trips `from,to,trips,note / B,C,1,200 / A,C,50 / A,B,50` are read
   with 1 for 1,200. With the fares `,A,B,C / B,200 / C,300,400` and 2 zones, the plan cuts B → C by ¥100
   and reports ¥100 a year. It really costs ¥120,000, and the best plan ¥5,000. Likewise
   `,A,B,C / B,12,000 / C,300,400` with 3 zones sells A → B for ¥12, and lists no change.
5. **Should a label in the corner be refused more often?** `A,B,C / B,200,300 / C,300,400` and
   `A,B,C / B,free / C,300,free` both lose stop A. The second also gives B and C a single zone at ¥300.
6. **Should a misspelled column be refused?** With `stop,zone,hamlets`, the hamlets are ignored as an
   extra column. The only sign is that "Placed stops" leaves them out.
7. **Should the summary say when paid rides become free?** One free ride makes all the others between its
   zones free, and only changes.csv names them: try `,A,B,C / B,free / C,300,400` with 1 zone. A 0 both
   ways is a free ride too, even if it was meant as "no service".
8. **Should ridership that's doubled or empty get a note?** The example's rows pasted in twice double
   every total. A header with no rows gives a yearly cost of ¥0 for 16 cheaper journeys.

Harmless: with 1,000 stops, `--zones 1` and no `--placed`, the summary says that another choice of zones
might lose less, though there's no other. With 700 stops it's certain.

## 2027-01-07, a second look, at 5a0e604
**No bug found.** There are three more questions for the owner, and the eight above are still open.

### What was tried
All of it ran through the built program, in places where the review above didn't look.
- 1,500 random villages of 10 to 13 stops, against a separate model that tries every choice of zones. They
  mixed steps, placed stops, protected journeys, uneven fares and fares from a stop to itself. All 1,070
  plans were the best, ties included, and none of the 430 refusals had a plan.
- About 900 plans for 10 to 40 stops, most with placed stops. No move of a stop, a hamlet, a group or a
  whole zone lost less, or brought matching stops together for nothing.
- 120 villages of 40 to 200 stops, with up to 8,114 protected journeys that were known to fit, and often
  placed stops too. All were fitted. Four plans cost up to 4% more than a known one, and each said that
  another choice might lose less.
- 150 runs stopped while saving, by SIGKILL, SIGTERM or SIGINT. Each left all three files or no `--out`
  folder. Where there was none, the next run saved the plan and cleared the hidden `.partial-tree-of-`
  folder. A write that failed left nothing.
- Replacing the fare table during a search, which changed nothing, and putting a file in the empty `--out`,
  which was kept. Odd paths, options and values of `--zones`.
- Other encodings and separators, titles, totals, footnotes, a file pasted twice with its header, about 30
  odd numbers, stops called `from`, `free` or `0`, an income of ¥10¹⁸, and 2,000,000 rows of ridership.
  prices.csv as the fare table, and changes.csv as either list.

### For the owner to decide
Each of these exits with 0, and nothing warns of the slip.

9. **Should a missing corner be caught when one way back is filled in?** `A,B,C,D / B,200,,450 /
   C,300,400 / D,500,600,700` is a half table that also gives B → C its own fare. With the trips
   `from,to,trips / C,B,50` and 4 zones, A gets no zone, and C → B is sold for ¥300 and not ¥400, with no
   change listed for it. Without the 450 it's refused. This follows the three conditions that the owner
   settled on, so it isn't counted as a bug. But README.md's limit and rule 10 in NOTES.md don't name this
   case, and a reader could take it to be safe. It goes unnoticed only if no other file names A.
10. **Should 〃 and 同上 in `--placed` be refused?** They're read as names, like the dash in question 1. With
    the example and `stop,hamlet / 役場,町 / 診療所,〃 / 温泉,山 / 奥山,〃`, both hamlets are split, and 診療所
    joins 奥山. The summary says "4 kept", and the plan costs ¥22,500 a year, against ¥8,700 with the names
    written out. A cell with only a zero-width space is a name too, though it looks blank.
11. **Should `free` from a stop to itself be refused?** NOTES.md says that it's ignored. With
    `,A,B,C / A,free / B,200,free / C,300,300` and 2 zones, A and B share a zone priced at ¥200, and no
    change is listed. If the van really runs a free round trip from A, its riders now pay. That's only
    caught if the ridership or the protected list has that journey.

Harmless:
- README.md gives 30 to 40 seconds for 1,000 stops. With 900 groups and 10 zones it took 74, and 78 with
  `--placed`.
- A row copied from changes.csv into the protected list is refused if a stop has the ' that guards a name
  such as `@A`. Only `--placed` takes that off.

## Since these reviews
The ticket "Five faults" settled questions 1, 2, 6, 10 and 11, and README.md has the rules. The other six
are still open.
