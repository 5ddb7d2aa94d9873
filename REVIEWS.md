# Reviews

## 2027-01-09, of 04b0de8

I found four small bugs, and none in the dates, gaps, totals or their shortening.

### What I tried

All of it was on the built page, in Chromium.

- **1,874 random steps in 97 studies:** drags, moves by key and by Move…, Place by genus, corrections,
  renamings, deletions, Undo and Redo. After each, I compared the headline, the tabs, the Gap column
  and the key finds with a model of my own, and then each study's CSV. Ages were from a few years to
  100 Ma, with many ties. They all agreed, and each offered total was the one that followed.
- **About 50 odd lists, files and Newick trees:** headers, marks of doubt, quote marks, line endings,
  decimal commas, stage names, and names that look like HTML or formulas.
- **Saved work:** replacing a study and getting it back, a copy cut short, a full storage, two tabs,
  and double clicks.
- **Size:** 100 levels, and 3,000 species with 20,000 finds, where no step took over 2.5 s. I also
  looked at a phone's width, and printed 250 species.

### Bugs, worst first

The first three start from an empty study with the tree `(Aus_one,Bus_two);`.

**1. Saving a find's locality takes back another tab's correction of its ages.**

- *Input:* Paste `A1, Aus one, 100, 96` and `B1, Bus two, 80, 75`, and open Edit A1 under All finds.
  In a second tab, paste `A1, Aus one, 120, 110`. The first tab's headline now reads 30–45. There,
  type only the locality "Ohio", and save.
- *Right:* A1 is 120–110 from Ohio, or the dialog says that the find has changed. Nobody changed
  its ages back, and the page otherwise keeps one tab from erasing another's work.
- *Seen:* A1 is 100–96 again, and both tabs read 16–25. The second tab gives no sign of it, and its
  Undo is disabled. Only the first tab's Undo brings the correction back.

**2. A cell that starts with a quoted word drops the rest of the list, under "skip 1 line".**

- *Input:* Paste this, with commas or with tabs.

      A1, Aus one, 100, 96, Utah
      B1, Bus two, 80, 75, "The Pit" north
      B2, Bus two, 90, 85, Ohio
      B3, Bus two, 70, 65, Iowa

- *Right:* B2 and B3 are added, since nothing is wrong with them and the quote is closed on its own
  line. At the least, the button counts three skipped lines.
- *Seen:* The dialog does say "Line 2: Nothing from here on can be read", but its button says "Add 1
  find, skip 1 line". Pressing it adds only A1, and clears the text. With 50 good lines after the
  quote, it still says "skip 1 line". An identification such as `"Allosaurus" fragilis` stops the
  list too.

**3. Undo forgets all but the last 100 edits.**

- *Input:* Paste A1 and B1 as in 1, and delete A1. Set B1 aside and restore it, 50 times. Then press
  Undo until it's disabled.
- *Right:* A1 is back. README.md says that every edit can be undone, until the page is reloaded or
  another tab steps in, and gives no limit.
- *Seen:* Undo is disabled after 100 presses, and A1 is gone for good.

**4. In a large tree, Move… can't offer Node 1.**

- *Input:* Start with `(Aus_one,Aus_two)`, and wrap it 75 times as `(…,(Bus_x,Cus_x))`, with new
  names each time. Paste that tree, select a species of Cus, and type "Node 1" in Move….
- *Right:* "Sister of Node 1" and "Member of Node 1" are offered. README.md says that Move… lists
  each place.
- *Seen:* There are 40 offers for other nodes, such as Node 113, and none for Node 1. The dialog says
  "Type a name to see the other places", though the whole name has been typed.

### For the owner to decide

Each of these looks deliberate, or follows a rule that you gave, but could mislead a curator.

- **An exact gap can read as a range.** With finds of exactly 10.03 and 7.5, the total is 2.53 and
  reads 2.5–2.6. The ticket didn't say which way to round.
- **Labels are dropped under a heading such as "Specimen No." or "Catalog number".** The preview
  shows "Find 1" and so on, with no warning. So pasting the list again with A1 corrected from 100–96
  to 90–86 adds a find, and the wrong age goes on dating the species. README.md doesn't say which
  headings are labels.
- **Any second word in small letters makes a species.** "Aus ex gr. one", "Allosaurus sensu lato",
  "Allosaurus unknown" and "Theropod tooth" each do. Placed by genus, the first got a gap of 26–35.
  Beside an accepted name, "Allosaurus ex gr. fragilis" dates Allosaurus fragilis itself.
- **A column called Name beats Genus and Species.** "Sue", of Tyrannosaurus and rex, becomes the group
  Sue.
- **Underscores are spaces in a tree, but not in a find.** A find of `Aus_one` makes a group of that
  name, and the tip `Aus_one` stays undated.
- **A correction with no locality erases the saved one,** and the preview doesn't show localities.
- **An age with more than six decimal places is refused,** as 66.04000000000001 is, and so is "0,012"
  among semicolons. The message says that it isn't an age from 0 to 4600.

These limits in README.md, which you've seen before, still give a wrong date with no warning:

- Under `Specimen,Taxon,Oldest,Youngest,Locality`, the row `A1,Aus one,372,2,359` is 372–2 Ma.
- `A1, Aus bus Marsh, 1877, Kimmeridgian, Tithonian` is 1877–149.2 Ma.
- Under `Specimen,Fossil,From (ka),To (ka)`, only the header is refused, and 40 ka is read as 40 Ma.
- "Tetrapoda (?) sp. 1" dates Tetrapoda, and a "cf." in Notes leaves a species its find.
