# Reviews

## 2027-01-09, of 04b0de8

I found four small bugs, and none in the dates, gaps, totals or their shortening.

### What I tried

All of it was on the built page, in Chromium.

- **1,874 random steps in 97 studies:** drags, moves by key and by Move…, Place by genus, corrections,
  renamings, deletions, Undo and Redo. After each, I compared the headline, the tabs, the Gap column
  and the key finds with a model of my own, and then each study's CSV. Ages were from a few years to
  100 Ma, with many ties. They all agreed, and each offered total was the one that followed.
- **About 50 odd lists, files and Newick trees:** headers, marks of doubt, quote marks, line endings,
  decimal commas, stage names, and names that look like HTML or formulas.
- **Saved work:** replacing a study and getting it back, a copy cut short, a full storage, two tabs,
  and double clicks.
- **Size:** 100 levels, and 3,000 species with 20,000 finds, where no step took over 2.5 s. I also
  looked at a phone's width, and printed 250 species.

### Bugs, worst first

The first three start from an empty study with the tree `(Aus_one,Bus_two);`.

**1. Saving a find's locality takes back another tab's correction of its ages.**

- *Input:* Paste `A1, Aus one, 100, 96` and `B1, Bus two, 80, 75`, and open Edit A1 under All finds.
  In a second tab, paste `A1, Aus one, 120, 110`. The first tab's headline now reads 30–45. There,
  type only the locality "Ohio", and save.
- *Right:* A1 is 120–110 from Ohio, or the dialog says that the find has changed. Nobody changed
  its ages back, and the page otherwise keeps one tab from erasing another's work.
- *Seen:* A1 is 100–96 again, and both tabs read 16–25. The second tab gives no sign of it, and its
  Undo is disabled. Only the first tab's Undo brings the correction back.

**2. A cell that starts with a quoted word drops the rest of the list, under "skip 1 line".**

- *Input:* Paste this, with commas or with tabs.

      A1, Aus one, 100, 96, Utah
      B1, Bus two, 80, 75, "The Pit" north
      B2, Bus two, 90, 85, Ohio
      B3, Bus two, 70, 65, Iowa

- *Right:* B2 and B3 are added, since nothing is wrong with them and the quote is closed on its own
  line. At the least, the button counts three skipped lines.
- *Seen:* The dialog does say "Line 2: Nothing from here on can be read", but its button says "Add 1
  find, skip 1 line". Pressing it adds only A1, and clears the text. With 50 good lines after the
  quote, it still says "skip 1 line". An identification such as `"Allosaurus" fragilis` stops the
  list too.

**3. Undo forgets all but the last 100 edits.**

- *Input:* Paste A1 and B1 as in 1, and delete A1. Set B1 aside and restore it, 50 times. Then press
  Undo until it's disabled.
- *Right:* A1 is back. README.md says that every edit can be undone, until the page is reloaded or
  another tab steps in, and gives no limit.
- *Seen:* Undo is disabled after 100 presses, and A1 is gone for good.

**4. In a large tree, Move… can't offer Node 1.**

- *Input:* Start with `(Aus_one,Aus_two)`, and wrap it 75 times as `(…,(Bus_x,Cus_x))`, with new
  names each time. Paste that tree, select a species of Cus, and type "Node 1" in Move….
- *Right:* "Sister of Node 1" and "Member of Node 1" are offered. README.md says that Move… lists
  each place.
- *Seen:* There are 40 offers for other nodes, such as Node 113, and none for Node 1. The dialog says
  "Type a name to see the other places", though the whole name has been typed.

### For the owner to decide

Each of these looks deliberate, or follows a rule that you gave, but could mislead a curator.

- **An exact gap can read as a range.** With finds of exactly 10.03 and 7.5, the total is 2.53 and
  reads 2.5–2.6. The ticket didn't say which way to round.
- **Labels are dropped under a heading such as "Specimen No." or "Catalog number".** The preview
  shows "Find 1" and so on, with no warning. So pasting the list again with A1 corrected from 100–96
  to 90–86 adds a find, and the wrong age goes on dating the species. README.md doesn't say which
  headings are labels.
- **Any second word in small letters makes a species.** "Aus ex gr. one", "Allosaurus sensu lato",
  "Allosaurus unknown" and "Theropod tooth" each do. Placed by genus, the first got a gap of 26–35.
  Beside an accepted name, "Allosaurus ex gr. fragilis" dates Allosaurus fragilis itself.
- **A column called Name beats Genus and Species.** "Sue", of Tyrannosaurus and rex, becomes the group
  Sue.
- **Underscores are spaces in a tree, but not in a find.** A find of `Aus_one` makes a group of that
  name, and the tip `Aus_one` stays undated.
- **A correction with no locality erases the saved one,** and the preview doesn't show localities.
- **An age with more than six decimal places is refused,** as 66.04000000000001 is, and so is "0,012"
  among semicolons. The message says that it isn't an age from 0 to 4600.

These limits in README.md, which you've seen before, still give a wrong date with no warning:

- Under `Specimen,Taxon,Oldest,Youngest,Locality`, the row `A1,Aus one,372,2,359` is 372–2 Ma.
- `A1, Aus bus Marsh, 1877, Kimmeridgian, Tithonian` is 1877–149.2 Ma.
- Under `Specimen,Fossil,From (ka),To (ka)`, only the header is refused, and 40 ka is read as 40 Ma.
- "Tetrapoda (?) sp. 1" dates Tetrapoda, and a "cf." in Notes leaves a species its find.

## 2027-01-09, a second review, of 9bf731f

I found four more small bugs. Two need a second tab, and the others need rare input. None is in the
dates, gaps, totals or drawing. The code hasn't changed, so the four above are still open too.

### What I tried

I looked where the first review didn't, on the built page in Chromium.

- **The drawing and the side panel,** in 120 random studies, with ages from a few years to 4,600 Ma,
  at four widths and through 240 zooms. I measured 3,512 bars and the stages against the axis, and
  compared the dates, gaps and supporting finds of 894 side panels with a model of my own. All agreed.
- **Controls:** drops at a row's edges and on folded groups, a drag by touch, Ctrl+Z and Ctrl+V with a
  dialog open, Undo and Redo across trees, and sorting, searching and paging the tables.
- **About 50 more lists and 20 Newick trees,** with Copy as Newick, and files in other encodings.
- **Saved work:** dialogs left open while another tab works, a frozen tab, the Back button, storage
  that's blocked, and a second unreadable study.
- **Other shapes of size:** a file of 10,000 rows and 49 columns, 20,000 finds of one species, 3,000
  sisters, 22 trees, and 4,000 taxa to place by genus. No step took 2 s.

### Bugs, worst first

Each starts from an empty study.

**1. "Delete Aus one and its 1 find?" deletes three.**

- *Input:* Paste the tree `(Aus_one,Bus_two);`, and `A1, Aus one, 100, 96` and `B1, Bus two, 80, 75`.
  Select Aus one and press Delete, but don't answer. In a second tab, paste `A2, Aus one, 120, 110`
  and `A3, Aus one, 130, 110`. Go back, and press "Delete them".
- *Right:* The question counts three finds, or is asked again. The curator agreed to lose only one.
- *Seen:* It still says "its 1 find", and A1, A2 and A3 are all deleted.

**2. Rename names another group, in another tree, if a second tab looks at that tree.**

- *Input:* Paste the tree `((Aus_one,Bus_two),Cus_three);`, and then `((Bus_two,Cus_three),Aus_one);`.
  Select Node 1, which holds Bus two and Cus three, press Rename, and type "Bidae". In a second tab,
  just click the tab of "Pasted tree". Go back, and save.
- *Right:* Bidae holds Bus two and Cus three in "Pasted tree 2", or the dialog says that the tree has
  changed. That's the group which was selected, and the second tab edited nothing.
- *Seen:* Bidae holds Aus one and Bus two in "Pasted tree", and the selected group is still Node 1.
  "Rename this tree…" renames the wrong tree in the same way.

**3. An undated find that was collected by Max is taken for a header, and the rest of the list is
refused.**

- *Input:* Paste this.

      Specimen,Taxon,Oldest,Youngest,Collector
      A1,Aus one,100,96,Ann
      A2,Aus one,,,Max
      B1,Bus two,80,75,Ann
      B2,Bus two,90,85,Ann

- *Right:* Only A2 is skipped, for its missing age, as it is if the collector is Bob. The header and
  the other rows are as README.md asks.
- *Seen:* Lines 3, 4 and 5 each say "The header isn't understood. It needs columns called Taxon,
  Oldest and Youngest", which it has. Only A1 can be added. With no header, the line
  `A2, Aus one, ?, ?, species` stops a list too.

**4. A second unreadable study stops being offered, though it was never discarded.**

- *Input:* Set `study` in the browser's local storage to `FIRST{`, reload, and paste a find. Do the
  same with `SECOND{`. Press "Download it", and then "Discard it".
- *Right:* The second text is offered as well. README.md says that the page offers an unreadable
  study's text "until you discard that".
- *Seen:* The download is `FIRST{`. Once that's discarded the warning is gone, even after a reload.
  The second text is still in storage, under `study.unread.2`, but the page has no way to it.

### For the owner to decide

- **A second list that reuses labels replaces the first list's finds.** Under
  `ID,Taxon,Oldest,Youngest`, paste `1,Aus one,100,96`, and later `1,Cus three,60,55`. Aus one's find
  is gone. The preview says "Correction", but not of what, and the button only says "Add". Two
  spreadsheets that each number their rows from 1 would do this.
- **A third stage is read as the locality,** though a third number is refused. So
  `A1, Aus one, Cretaceous, Campanian, Maastrichtian` is 145–72.1 Ma and not 83.6–66, with no warning.
- **Columns called Max and Min are always taken for ages,** even beside "Oldest (Myr)" and "Youngest
  (Myr)", which aren't known. A column called Unit isn't read, so 40 "ka" is 40 Ma.
- **"Upper Jurassic" and "Upper Cretaceous" aren't known,** only "Late". The dialog names just the
  first five refused lines, and adding the good ones clears the text, with the refused ones in it.
- **A missing comma in Newick joins two names.** `(Aus_one Bus_two,Cus_three);` has the species "Aus
  one Bus two", and a line break between them does the same. A group whose name is a number loses it,
  even in quotes.
- **Rename can't join two names.** An unnamed group can't be called Aidae while "Aidae indet." waits
  at the top, and a misspelled species can't take its tip's name. Both are "already in use".
- **Folding and selection go by a node's number,** so folding Node 1 folds the unrelated Node 1 of
  each other tree.
- **Redo can act out of sight.** Move a branch, look at another tree, and press Undo and Redo. Undo
  shows the tree that changes, but Redo shows the other one.
- **In print, only the first page has the axis,** and a row at a page break can be cut in two and
  overlap the next.
