# Gaps in the Fossil Record

This page draws a family tree of fossil species against geological time, and shows the history that
the tree says is missing. Sister branches must have split by the time that either appears, so the
later one has a *ghost lineage*, or gap: a stretch with no known fossils. The page draws those gaps,
totals them as branches move, and lists the single finds on which the dates depend.

## Starting it

Run `stet run --watch`, which needs Node 22.15 or later, and open http://127.0.0.1:8080. There's no
server behind the page, and your study stays in your browser. It's written in Stet, whose pages are
experimental, and it has only been tried in Chromium.

## Using it

1. **Paste your finds,** one to a line, or as cells from a spreadsheet. Each has a label, an
   identification, its oldest and youngest possible ages, and a locality. Ages are in millions of
   years (Ma), or are the names of stages. You can leave out the label and the locality.
2. **Build a tree.** Drag a name onto a group to put it inside, or onto a species to make the two
   sisters. The **Trees** menu can also take a whole tree in Newick, the usual bracket notation.
3. **Question it.** Select a row to see why it has its gap. Set a find aside, or duplicate the tree,
   change it and compare the two totals. Click a stage to zoom in.

### An example

On your first visit, press **Paste finds**, paste these lines and press **Add 3 finds**. They
replace the study that the page starts with.

    T-06, Tiktaalik roseae, 379, 375, Ellesmere Island
    T-07, Tetrapoda indet., 391, 389, Zachełmie
    T-13, Ventastega curonica, Famennian, Famennian

Open **Trees**, choose **Paste a Newick tree…**, paste this and press **Add the tree**. It puts
Ventastega in Tetrapoda, and makes Tiktaalik that group's sister.

    (Tiktaalik_roseae,(Ventastega_curonica)Tetrapoda);

The total is **10–16** million years, and the only gap is Tiktaalik roseae's. That's because T-07
puts Tetrapoda at 391–389 Ma, and Tiktaalik isn't found until 379–375 Ma.

Now press **Set aside** beside T-07, in the side panel. The total is **2.8–20.1**, and the only gap
is Tetrapoda's. That group is now dated by Ventastega, at 372.2–358.9 Ma, so it's the later sister.

## What's proved, and what's only tested

These rules are proved for every tree and every set of finds. A proof says nothing of a call that
panics or never ends. The claims are in the files that are named, in `site/src/rules`.

- **No group is dated younger than its oldest member,** and a species is dated only by finds that
  are filed as that species (`readings.stet`, `clades.stet`, `finds.stet`).
- **Uncertain ages remain ranges.** Whatever the finds' true ages are, each date, gap and total
  holds the truth, with each missing stretch counted once. A stretch that's called certain is all
  missing, and shortening a figure rules out no possible length (`readings.stet`, `ghosts.stet`,
  `surveys.stet`, `outlines.stet`, `ages.stet`).
- **A key find is listed just when some date would change without it,** with just those dates and
  what each would become (`key_finds.stet`).
- **A name in which the page sees a hedge, such as "cf." or "sp.", isn't filed as a species,** even
  if another identifying column is sure of one. A name that it sees as a doubted group is refused,
  and one with no mark is taken as it's written, apart from the refusals listed below. A find makes
  a new taxon only with the rank that its name alone gives, and a new species only if it passes the
  spelling check (`identifications.stet`, `marks.stet`, `name_columns.stet`, `pasting.stet`).
- **Adding a find keeps its taxon and ages,** and gives it a place in every tree. A stage never
  gives it an exact age. A pasted line never replaces a saved find without naming it. A correction
  that leaves the identification alone keeps the taxon, and a renaming changes no rank or age
  (`entries.stet`, `pasting.stet`, `studies.stet`).
- **Moving a branch or placing by genus loses or repeats no named taxon,** and changes no find or
  other tree. Placing keeps the relationships among the taxa that weren't waiting, and puts only kin
  in a genus that was (`branches.stet`, `placing.stet`, `genera.stet`, `studies.stet`).

A row's figures, a move and a genus's kin are proved only while no name is in a tree twice. That's
checked whenever a study is opened or saved. Each time that taxa are placed by genus, the page
checks that they all reach their places.

The rest is only tested, with worked examples, generated input and slow models.

- The ranges are no wider than they need be, so the upper end of a total counts nothing twice. On
  400 small trees, both ends match a search of every choice of true ages.
- Text is read as the rules below say. That covers cells, headers, Newick, numbers, stages, spaces,
  spelling, a name's first word, any hedge but a question mark, which group a hedge gives, and doubt
  about a group, in any column. Where the claims share this code with the page, they wouldn't catch
  a slip in it.
- Each pasted line is read or refused, the finds that were read reach the study, and the preview and
  the button say truly what will happen.
- An edit is made at all, and each branch or renamed find ends up where it should. That includes
  what placing by genus moves or holds back, and when a tree is too deep.
- A study comes back as it was saved, and isn't replaced unasked. A dialog closes when another tab
  changes the study.
- The page and the CSV show the right figures, including the total without a key find, and the bars
  line up with the axis.

The time scale follows the International Chronostratigraphic Chart of 2023. It was entered from
memory, and only its consistency is tested, so check a boundary before you publish a figure that
rests on it.

## Dates, gaps and totals

- **A branch's date** comes from its finds at any depth, apart from those that are set aside. Each
  end is the oldest that any of them has. A taxon with no finds has no date, and implies no gap.
- **A gap** runs from the first appearance of a branch's sisters to its own. Time between two of its
  finds isn't a gap. Branches at the top of the outline aren't sisters, so they have none. A
  member's certain gap never starts before its group has appeared.
- **A broad find** dates its group and the groups around it, so it can open a gap for their sisters.
  It opens none for the group's own members, since it may be from before they split.
- **Three or more members** of a group split all at once, and each has its own gap. Nest two of them
  to say that they shared one, which can lower the total.
- **The total can be narrower than the sum of the rows,** since each end of it is for one consistent
  choice of true ages.
- **Key finds** are listed once each, with those that set the most dates first, and then the oldest.
  One that dates a group has a diamond above its bar, so the bar still shows how short or broad it
  is.

### How figures are shortened

Each end of a gap or a total is shown with at most one decimal place, or at most two significant
figures if it's below 1. Trailing zeros are left off. The same gap or total reads the same all over
the page.

The least is rounded down and the most is rounded up, so a figure never claims more than the finds'
ages allow. No range comes to look exact, and no end goes to or from zero.

| In full | Shown as |
|-|-|
| 16.13–25.27 | 16.1–25.3 |
| 0.0313–0.0338 | 0.031–0.034 |
| 0.432–1.27 | 0.43–1.3 |
| exactly 2.5 | 2.5 |
| exactly 2.53 | 2.5–2.6 |

- **A figure is only shortened as it's shown.** A total is worked out from the full ages, and so is
  whether a gap is certain. So the rows as shown needn't add up to the total as shown.
- **If a change alters the total but it reads the same,** the page says "The last change made only a
  slight difference."
- **Ages keep every digit,** whether they're of finds, first appearances, stages, bars or the axis.
  So does all that's saved or downloaded, and the CSV has the full figures.

## Pasting a list

The dialog shows each line's taxon and rank before anything is added. Its button counts new finds,
replacements and refused lines, as in "Add 2 finds, replace 1, skip 1 line". It counts every skipped
line that isn't blank, including those that a quote mark took in. A line of nothing but separators
is blank. Adding a list clears the box, with any refused lines in it.

### Labels

- **Pasting a label again replaces that whole find.** The preview first gives the taxon and ages of
  each find that would go.
- **A line with no label** is taken for a saved find with the same taxon, ages and locality, unless
  another line of the list already stands for that find. Otherwise it gets a label such as "Find 1".
- **A saved find keeps its label.** So one that was saved as "Find 1" isn't corrected by a line that
  calls it A1. Edit it, or delete it and paste the line.
- **Under a header,** the labels are in the first of these columns that the list has: Find, Label,
  Specimen, Catalog, Catalogue, ID and `occurrence_no`. Failing those, they're in the leftmost that
  is Find, Specimen, Catalog, Catalogue or Occurrence followed by No, Number, ID or #, whatever its
  capitals, spaces, underscores and full stops. No other heading is guessed at. If a header has
  none, the dialog says so, and the list can be added but can't correct saved finds.

### Headers

- **A header** needs an identifying column and both ages. The ages are called Oldest, Oldest age,
  Max, Max age or `max_ma`, and likewise Youngest or Min, with or without "(Ma)". An underscore in a
  heading counts as a space. Each row is read under the nearest header above it.
- **A header that has only some of the three** is refused with all of its rows, since "Oldest (ka)"
  would be read as millions. One with none of them is skipped as a bad line, and its rows are read
  by position.
- **An undated row can be taken for such a header,** if it has no age at all, three filled cells or
  more, and one that's a heading, such as a collector called Max. It's refused with every row after
  it, up to the next good header. Give it an age, or take it out. Under a good header, a cell of
  "species" or "genus" doesn't do this.

### Ages

- **A find's range** runs from the start of its oldest time to the end of its youngest. It's exact
  only if both are written as that number. "Famennian" to "Frasnian" is the wrong way round, and
  would leave only the boundary between them, so it's refused. So is "Famennian" to 372.2.
- **A Unit column isn't read,** so 40 with the unit "ka" is 40 million years.
- **A row with more cells than its header** is refused, unless they're the rest of a locality in the
  last column. So is one with no header and a third number, as "372,2, 359" has. A decimal comma
  among commas still goes unnoticed if it only pushes an age into a column that the row leaves off.
- **With no header, a third stage is refused.** A row has one if its youngest age and the very next
  cell are both names from the time scale, as in "Gorstian, Ludfordian, Ludlow". For a place such as
  Ludlow or Wenlock, give the list a header, or write "Ludlow town". After a number or an empty
  cell, as in "425, 423, Ludlow", such a name is the locality.
- **With no header, an author's year** after a comma can be read as an age, unless that makes a
  third number or a third stage. So "A1, Aus bus Marsh, 1877, Kimmeridgian" starts at 1877 Ma. Take
  the author out.

### Quote marks

- **A quoted cell** may have several lines, unless one has two ages. That's refused, since it's what
  a pair of ditto marks makes of the finds between them.
- **A cell that only starts with a quote,** as `"The Pit" north` does, is read as it's written,
  quote marks included.
- **If a quote is never closed,** or closes on a later line with more text after it, nothing from
  its row on is read.

## How an identification is read

These rules hold in every layout, and when a find's identification is edited. They go only by
spelling, so "Theropod tooth" and "Allosaurus ex gr. fragilis" are read as species. Check the rank
in the paste dialog.

| Written | Read as |
|-|-|
| Allosaurus fragilis, Mammuthus affinis | that species |
| Ostrea (Lopha) marshii, Pecten sancti-ludovici, Homo sapiens idaltu, TYRANNOSAURUS REX | that species |
| Allosaurus fragilis sp. nov. | the species Allosaurus fragilis |
| Allosaurus, Allosaurus n. sp. | the group Allosaurus |
| Allosaurus sp., Allosaurus indet., Allosaurus (indet.), Allosaurus sp.1, Allosaurus sp.? | the group Allosaurus |
| Allosaurus cf. fragilis, Allosaurus cf.fragilis, Allosaurus ? fragilis | the group Allosaurus |
| Allosaurus fragilis?, Allosaurus fragilis (?), Allosaurus fragilis ?, Allosaurus fragilis cf. | the group Allosaurus |
| Ostrea (Lopha), Ostrea (Lopha) sp. | the group Ostrea (Lopha) |
| Crown birds indet. | that group if the study has it, or else refused |
| cf. Allosaurus fragilis, Allosaurus? fragilis, Allosaurus fragilis indet. | refused |
| Tetrapoda?, Tetrapoda (?), Tetrapoda cf., Tetrapoda (?) indet., Ostrea (Lopha) (?) | refused |
| Theropoda [indet.], Allosaurus sp1, Allosaurus Marsh 1877, Allosaurus NA, Taxon A | refused, unless the study has that name |

### Names

- **A name that the study has** is taken as it is, and keeps its rank. So an informal species such
  as "Taxon A" can come in with its Newick tree. A new name of one word is a group, and so is a
  subgenus. Any other is a species.
- **A find makes a new species** only if the word after its genus, and after any subgenus in round
  brackets, is all letters, apart from hyphens between them. Accented letters count. That word may
  have capitals only if the name has no small letter at all.
- **Anything that isn't a mark is part of the name.** So an author or "[cf.]" after a species' own
  word makes it another species, and is best taken out.
- **Any kind of space** counts as a space, including a no-break or a thin one. An underscore
  doesn't, though it does in Newick. So a find of `Aus_one` makes a group of that name, and the tip
  `Aus_one` stays undated.
- **A name is refused** if it's blank or is like "Node 1". So is a find of "Tiktaalik" while a
  species has been renamed to just that.
- **A saved find keeps its taxon** until you change its identification or replace it. If a species
  was saved as a group, delete that group first, or its name goes on meaning the group.

### Marks

A *hedge* says that a name is certain only as far as the words before it. Three hedges are *doubts*:
"cf.", "aff." and any word with a question mark. The rest are only broad: "sp.", "spp.", "gen.",
"indet.", "indeterminate", "undetermined", "unidentified" and "incertae".

The *marks of a new name* are "sp. nov.", "n. sp.", "gen. nov.", "n. gen.", "gen. et sp. nov." and
"n. gen. n. sp.". At the end they're ignored, and anywhere else they count as hedges. Any mark
counts in capitals, in round brackets, without its full stop, or with no space after its full stop.

- **A name that starts with a hedge** is refused.
- **A doubted group is refused,** and the page asks for a wider group that the find surely belongs
  to. That's a group's name followed by nothing but marks, of which the first is a doubt, however
  it's spaced or bracketed. It includes a group of the study's with a name like a species', as in
  "Homo sapiens?". "Tetrapoda indet. (?)" still dates Tetrapoda, since its first mark is only broad,
  and so does "Tetrapoda (?) sp. 1", which has more than marks.
- **Otherwise, what comes before a hedge is a group.** But a find never makes a group whose name
  would be read as a species', since that group would take the species' own finds. If the study has
  no such group and the identification ends in a doubt, the find is of the genus, which is the first
  word. Otherwise it's refused, so make a group such as "Crown birds" first, with **New group** or
  in Newick.

### Several columns

Under a header, the identification is in the first of these columns that the list has: Identified
as, Identification, Accepted name, Taxon, Species, Name, Identified name and Genus.

- **With both Genus and Species,** any of the others comes first. If there's none, it's the genus
  followed by the species cell, which may be blank. A species cell of just "?" gives the genus,
  which is the one case where two columns read differently from one. A species cell that starts with
  that genus is the whole name, except that "Bison" and "bison" are Bison bison. A shortened genus,
  as in "B. bison", is refused. A row with no genus is refused, unless its species cell is a
  species' whole name.
- **With both `identified_name` and `accepted_name`,** as the Paleobiology Database has, it's the
  accepted name. But an identified name with a doubt is read in its place.
- **No column hides another's hedge.** Where the column that's read names a species, and another of
  these has a hedge, that other is read. So is an identified name that's only a group's. A mark of a
  new name isn't a hedge here, wherever it stands, as in "Allosaurus n. sp. europaeus". The same
  goes for a column that repeats a heading, or whose heading ends in "qualifier" or "_reso". A hedge
  by itself doesn't say which name it's about, so that row is refused. One in any other column, such
  as Notes, isn't seen.
- **A group that another column doubts** is refused too, as "Tetrapoda" is beside "Tetrapoda (?)" or
  "cf. Tetrapoda". So is one beside a qualifier of just "?", "cf." or "aff.", unless what's read has
  a doubt already, as "Allosaurus cf. fragilis" has. A doubt about a species or some other name
  leaves the group its find.

## Building a tree

- **Pasting finds places nothing.** A new taxon waits at the top of the outline.
- **A branch can be moved** by dragging, or with Alt, Shift and an arrow. A tree can be 100 levels
  deep, and a move to a place that makes sense is refused only for going deeper. Ungrouping keeps
  the named members.
- **Move…** offers places, each with the total that it would give. It shows only the first 40 whose
  names contain what you've typed, so in a large tree a name such as "Node 1" may be out of its
  reach, and you'll have to drag.
- **A Newick tip** is a name just as it's written, so "Allosaurus_sp." isn't the group Allosaurus,
  and gets none of its finds.
- **A missing comma in Newick** joins two names, so `(Aus_one Bus_two,Cus_three);` has the species
  "Aus one Bus two".

With 500 species and 5,000 finds, a move took about half a second in a test build. With 500 of them
waiting, Place by genus opened in about the same time, and a tick took a tenth of a second.

### Placing by genus

**Place by genus…** puts the waiting species and their genera together, in the tree on show. It's in
the Trees menu, and beside the warning of pieces when it could place something. It goes by names
alone, so nothing checks that a species really belongs to its genus.

A taxon *waits* if it's at the top of the outline with no members, and any other is *placed*. A
*genus* is a group with a one-word name. Its *kin* are the other taxa with that first word, whatever
their capitals or later words. An unnamed group is nobody's kin. No genus is made, but one from
**New group** counts.

1. **Each waiting genus** looks for the smallest branch that holds all its placed kin.
   - If every named taxon in that branch is kin, the branch itself included, the genus takes its
     place, with the branch inside. An unnamed group is replaced, and the genus takes its members.
   - If the branch has any other name, or no one branch holds them all, the genus is held back. So
     are all its waiting species, even one whose subgenus is placed.
   - With no placed kin, the genus stays at the top, and takes its waiting species there.
2. **Each waiting species,** in the outline's order, becomes the last member of the group with the
   longest name that its own begins with, word for word. So a subgenus comes before its genus. A
   waiting group of several words is never moved or filled, so its species go to the genus. A
   species with no such group goes on waiting.

If the changes for one first word would make the tree too deep, none of them is made. You place
subgenera by hand, and a species that's already in its genus has to be dragged into a subgenus.

A dialog comes first, with a ticked line for each first word that has something to place. Unticking
a line leaves those taxa as they are. A genus that's held back has a line with the reason: the first
other name in that branch as it stands, or that its kin are in different pieces, or the depth. The
dialog shows the total now, and the total and the pieces that the ticked lines would give.

**Place** gives just that total, and is one step of Undo. Dates and gaps follow as if each taxon had
been dragged, so no species' first appearance changes.

## Keeping your work

- **The browser keeps one study at a time.** The menu under its title saves and opens copies. A
  browser that's killed can lose its latest saves, so save a copy of work that matters.
- **The last 100 edits can be undone,** until the page is reloaded, or another tab changes the study
  or shows another tree.
- **That menu also downloads the gaps as CSV.** The last row is the total, and is called "Whole
  tree". But whenever the page warns that the outline is in pieces, it's called "2 pieces, with no
  gaps counted between them", with the page's number of pieces.
- **The two example studies** have real species, but their ages are approximate and their labels are
  made up. Your first finds replace an example that you haven't changed, as a ticked box says, and
  the button doesn't count its finds. One that you have changed stays, unless you tick the box.
- **A study is checked whenever it's opened or saved.** No name may be in a tree twice, a name has
  to mean the same taxon in every tree, labels have to differ, and every find needs a place in every
  tree. An edit that failed that check would be undone.
- **If the saved study can't be read,** the page says so and offers its text, until you discard
  that. It keeps only one such text on offer. If a second study is unreadable before the first is
  discarded, download it before you edit anything. After that, it's only in the browser's local
  storage, under `study.unread.2`.

### A second tab

When another tab changes the study or shows another tree, any open dialog closes without acting, and
the page says "The study changed in another tab." That notice shows whether or not a dialog was
open, and stays until you dismiss it or make a change. Only the two dialogs for pasting stay open,
with their text, and they show what it would do to the study as it now is. A box that you'd ticked
to replace a changed example has to be ticked again.

The browser has no lock, so if two tabs save within a few milliseconds, one change can be lost.

## The code

    stet prove      # proves the claims
    stet test       # runs the tests, some of them in Chromium
    stet release    # writes the site to site/dist

The code is in `site/src`, and each file's tests are beside it, in a `.tests` file. Whatever several
files' tests share is in `test_helpers`.

- `rules` has the rules, with no vars or views, and `rules/proofs` has the longer lemmas.
- `rules/pasting.stet` reads a list in steps. `separators.stet` and `rows.stet` split it into cells,
  and `headers.stet` parts it at its headers. `layouts.stet` and `name_columns.stet` take an entry
  from each row, and `entries.stet` reads that as a find, with `identifications.stet` and
  `times.stet`. `intake.stet` matches it with the saved finds, and `paste_button.stet` says what
  will happen.
- `state.stet` holds the study and its history. `moving.stet` moves a branch or says why it can't,
  `other_tab.stet` tells of another tab's change, and `unread.stet` offers a study that can't be
  read.
- The views are in `figure`, `panel`, `tables` and `dialogs`, and `app.stet` puts them together. A
  dialog that acts on the study uses `dialogs/study_dialog.stet`, which closes it for another tab.
  The compiler checks that every yes-or-no question goes through that file.

The page uses Stet's look, tree_view, data_table, undo, uploads, icons and widgets. It leaves out
zoomable, which would scale the names along with the time axis, and sortable, since tree_view moves
its own rows. It leaves out panes too, since the whole page scrolls as one and the side panel
becomes a sheet on a phone. The lines of Place by genus are a plain list and not a data_table, since
each is a sentence, and some have no tick box.
