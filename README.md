# Gaps in the Fossil Record

A family tree of fossil species, drawn against geological time, with the history that it says is
missing. Sister branches must have split by the time that either appears, so the later one has a
*ghost lineage*: a stretch with no known fossils. The page draws those gaps, totals them as
branches move, and lists the single finds on which the dates depend.

It's written in Stet, whose pages are experimental. It has only been tried in Chromium. There's no
server, and the study stays in your browser.

    stet run --watch    # serves it at http://127.0.0.1:8080, and needs Node 22.15 or later
    stet prove          # proves the claims
    stet test           # runs the tests, some of them in Chromium
    stet release        # writes the site to site/dist

## Using it

1. **Paste finds,** one to a line, or as cells from a spreadsheet. Ages are in millions of years or
   are the names of stages. The label and the locality are optional. Pasting a label again replaces
   that whole find. The preview first gives the taxon and ages of each find that would go, and the
   button counts them apart from the new ones, as in "Add 2 finds, replace 1, skip 1 line".

       T-06, Tiktaalik roseae, 379, 375, Ellesmere Island
       T-07, Tetrapoda indet., 391, 389, Zachełmie
       T-13, Ventastega curonica, Famennian, Famennian

2. **Build a tree.** Drag a name onto a group to put it inside, or onto a species to make the two
   sisters. Alt, Shift and an arrow move it too. **Move…** offers places, each with the total that
   it would give. It shows only the first 40 whose names contain what you've typed, so in a large
   tree a name such as "Node 1" may be out of its reach, and you'll have to drag. The **Trees** menu
   takes a whole tree in Newick. Pasting places nothing, but **Place by genus…** then puts the
   waiting species and their genera together.
3. **Question it.** Select a row to see why it has its gap. Set a find aside, or duplicate
   the tree and compare the two totals. Click a stage to zoom in.

The last 100 edits can be undone, until the page is reloaded, or another tab changes the study or
shows another tree. The browser keeps one study at a time, and the menu under its title saves and
opens copies, and downloads the gaps as CSV. The two examples have real species, but their ages are
approximate and their labels are made up. Your first finds replace an example that you haven't
changed, as a ticked box says, and the button doesn't count its finds. One that you have changed
stays, unless you tick the box. A browser that's killed can lose its latest saves, so save a copy of
work that matters.

If the saved study can't be read, the page says so and offers its text, until you discard that. It
keeps only one such text on offer. If a second study is unreadable before the first is discarded,
download it before you edit anything. After that, it's only in the browser's local storage, under
`study.unread.2`.

When another tab changes the study or shows another tree, any open dialog closes without acting, and
the page says "The study changed in another tab." That notice shows whether or not a dialog was open,
and stays until you dismiss it or make a change. Only the two dialogs for pasting stay open, with
their text, and they show what it would do to the study as it now is. A box that you'd ticked to
replace a changed example has to be ticked again.

The CSV's last row is the total, and is called "Whole tree". But whenever the page warns that the
outline is in pieces, it's called "2 pieces, with no gaps counted between them", with the page's
number of pieces.

## How figures are shortened

Each end of a gap or a total is shown with at most one decimal place. An end below 1 has at most two
significant figures instead. Trailing zeros are left off. That goes for every length of missing time
on the page, so the same gap or total reads the same wherever it's shown.

**The least is rounded down and the most is rounded up,** so a figure never claims more than the
finds' ages allow. Rounding to the nearest would cut off lengths that are possible, and could make a
range look exact.

| In full | Shown as |
|-|-|
| 16.13–25.27 | 16.1–25.3 |
| 58.8909–115.4696 | 58.8–115.5 |
| 0.0313–0.0338 | 0.031–0.034 |
| 0.432–1.27 | 0.43–1.3 |
| 2.51–2.54 | 2.5–2.6 |
| exactly 2.5 | 2.5 |
| exactly 2.53 | 2.5–2.6 |

- **A figure is only shortened as it's shown.** A total is worked out from the full ages, and so is
  whether a gap is certain. So the rows as shown needn't add up to the total as shown.
- **If a change alters the total but it reads the same,** the line under the headline says "The last
  change made only a slight difference."
- **Ages keep every digit:** those of finds, first appearances and stages, the ends of a bar, and the
  axis. So does all that's saved or downloaded, and the CSV is where to find the full figures.

## How an identification is read

No rule can read every way of writing a name. These forms are understood, and the paste dialog shows
each line's taxon and rank before anything is added.

| Written | Read as |
|-|-|
| Allosaurus fragilis, Mammuthus affinis | that species |
| Allosaurus fragilis sp. nov. | the species Allosaurus fragilis |
| Allosaurus, Allosaurus n. sp. | the group Allosaurus |
| Allosaurus sp., Allosaurus indet., Allosaurus cf. fragilis, Allosaurus fragilis? | the group Allosaurus |
| Allosaurus (indet.), Allosaurus sp.1, Allosaurus cf.fragilis | the group Allosaurus |
| Allosaurus sp.?, Allosaurus ? fragilis | the group Allosaurus |
| Allosaurus fragilis (?), Allosaurus fragilis ?, Allosaurus fragilis cf. | the group Allosaurus |
| Ostrea (Lopha), Ostrea (Lopha) sp. | the group Ostrea (Lopha) |
| Crown birds indet. | that group if the study has it, or else refused |
| cf. Allosaurus fragilis, Allosaurus? fragilis, Allosaurus fragilis indet. | refused |
| Tetrapoda?, Tetrapoda (?), Tetrapoda cf., Tetrapoda (?) indet., Ostrea (Lopha) (?) | refused |
| Ostrea (Lopha) marshii, Pecten sancti-ludovici, Homo sapiens idaltu, TYRANNOSAURUS REX | that species |
| Theropoda [indet.], Allosaurus sp1, Allosaurus Marsh 1877, Allosaurus NA, Taxon A | refused, unless the study has that name |

- **A hedge** says that a name is certain only as far as the words before it. Three hedges are
  *doubts*: "cf.", "aff." and any word with a question mark. The rest are only broad: "sp.", "spp.",
  "gen.", "indet.", "indeterminate", "undetermined", "unidentified" and "incertae". A hedge counts in
  capitals, in round brackets, without its full stop, or with no space after its full stop.
- **A doubted group is refused.** That's a group's name followed by nothing but marks, of which the
  first is a doubt, however it's spaced or bracketed. It includes a group of
  the study's with a name like a species', as in "Homo sapiens?". A species' name with such a mark
  gives its genus. "Tetrapoda indet. (?)" still dates Tetrapoda, since its first mark is only broad,
  and so does "Tetrapoda (?) sp. 1", which has more than marks. The refusal asks for a wider group
  that the find surely belongs to.
- **Otherwise, what comes before a hedge is a group.** But a pasted find never makes a group
  whose name would be read as a species', since that group would take the species' own finds. If the
  study has no such group and the identification ends in a doubt, the find
  is of the genus, which is the first word. Otherwise it's refused, so make a group such as
  "Crown birds" first, with **New group** or in Newick.
- **The marks of a new name** are "sp. nov.", "n. sp.", "gen. nov.", "n. gen.", "gen. et sp. nov."
  and "n. gen. n. sp.", spelled in those same ways. At the end they're ignored. Anywhere else,
  they're hedges.
- **A find makes a new species** only if the word after its genus, and after any subgenus in round
  brackets, is all letters, apart from hyphens between them. Accented letters count. That word may
  have capitals only if the name has no small letter at all. A name that the study has is taken as
  it is, so an informal species such as "Taxon A" can come in with its Newick tree.
- **Anything else is part of the name.** So an author or "[cf.]" after a species' own word makes it
  another species, and is best taken out.
- **These rules hold in every layout,** and when a find's identification is edited.
- **Any kind of space** counts as a space, including a no-break or a thin one.
- **An underscore in a find isn't a space,** though it is in Newick. So a find of `Aus_one` makes a
  group of that name, and the tip `Aus_one` stays undated.
- **A saved find** keeps its taxon until you change its identification or paste its label again. If
  a species was saved as a group, delete that group first, or its name goes on meaning the group.

Under a header, the identification is in the first of these columns that the list has: Identified
as, Identification, Accepted name, Taxon, Species, Name, Identified name and Genus. An underscore
in a heading counts as a space.

- **With both Genus and Species,** any of the others comes first. If there's none, it's the genus
  followed by the species cell, which may be blank. A species cell of just "?" gives the genus,
  which is the one case where two columns read differently from one. A species cell that starts with
  that genus is the whole name, except that "Bison" and "bison" are Bison bison. A shortened genus, as
  in "B. bison", is refused. A row with no genus is refused, unless its species cell is a species'
  whole name.
- **With both `identified_name` and `accepted_name`,** as the Paleobiology Database has, it's the
  accepted name. But an identified name with a doubt is read in its place.
- **No column hides another's hedge.** Where the column that's read names a species, and another of
  these has a hedge, that other is read. So is an identified name that's only a group's. A
  mark of a new name isn't a hedge here, wherever it stands, as in "Allosaurus n. sp. europaeus".
  The same goes for a column that repeats a heading, or whose heading ends in "qualifier" or "_reso".
  A mark by itself doesn't say which name it's about, so that row is refused. A mark in any other
  column, such as Notes, isn't seen.
- **A group that another column doubts** is refused too, as "Tetrapoda" is beside "Tetrapoda (?)" or
  "cf. Tetrapoda". So is one beside a qualifier of just "?", "cf." or "aff.", unless what's read has
  such a mark already, as "Allosaurus cf. fragilis" has. Doubt about a species or some other name
  leaves the group its find.

## How a list is read

- **A header** needs an identifying column and both ages. Those are called Oldest, Oldest age, Max,
  Max age or `max_ma`, and likewise Youngest or Min, with or without "(Ma)". A header that has only
  some of the three is refused with all of its rows, since "Oldest (ka)" would be read as millions.
  One with none of them is skipped as a bad line, and its rows are read by position.
- **A Unit column isn't read,** so 40 with the unit "ka" is 40 million years.
- **An undated row can be taken for such a header,** if it has no age at all, three filled cells or
  more, and one that's a heading, such as a collector called Max. It's refused with every row after
  it, up to the next good header. Give it an age, or take it out. Under a good header, a cell of
  "species" or "genus" doesn't do this.
- **The labels** are under the first of these headings that the list has: Find, Label, Specimen,
  Catalog, Catalogue, ID and `occurrence_no`. Failing those, they're under the leftmost that is Find,
  Specimen, Catalog, Catalogue or Occurrence followed by No, Number, ID or #, whatever its capitals,
  spaces, underscores and full stops. No other heading is guessed at. If a header has none, the
  dialog says so, and the list can be added but can't correct saved finds.
- **A saved find keeps its label.** So one that was saved as "Find 1" isn't corrected by a line that
  calls it A1. Edit it, or delete it and paste the line.
- **A row with more cells than its header** is refused, unless they're the rest of a locality in the
  last column. So is one with no header and a third number, as "372,2, 359" has. A decimal comma
  among commas still goes unnoticed if it only pushes an age into a column that the row leaves off.
- **With no header, a third stage is refused.** A row has one if its youngest age and the very next
  cell are both names from the time scale. So a place such as Ludlow or Wenlock can't come straight
  after a youngest age that's a name, as in "Gorstian, Ludfordian, Ludlow". Give the list a header,
  or write the place another way, such as "Ludlow town". After a number or an empty cell, as in
  "425, 423, Ludlow", such a name is the locality.
- **With no header, an author's year** after a comma can be read as an age, unless that makes a
  third number or a third stage. So "A1, Aus bus Marsh, 1877, Kimmeridgian" starts at 1877 Ma. Take
  the author out.
- **A quoted cell** may have several lines, unless one has two ages. That's refused, since it's what
  a pair of ditto marks makes of the finds between them.
- **A cell that only starts with a quote,** as `"The Pit" north` does, is read as it's written, quote
  marks included. If a quote is never closed, or closes on a later line with more text after it,
  nothing from its row on is read.
- **The button counts every skipped line** that isn't blank, including those that a quote mark took
  in. A line of nothing but separators is blank.
- **Adding a list clears the box,** with any refused lines in it.
- **A line with no label** is taken for a saved find with the same taxon, ages and locality, unless
  another line of the list already stands for that find.

## Placing by genus

**Place by genus…** is in the Trees menu, and beside the warning of pieces when it could place
something. It goes by names alone, and changes only the tree on show.

A taxon *waits* if it's at the top of the outline with no members, and any other is *placed*. A
*genus* is a group with a one-word name. Its *kin* are the other taxa with that first word, whatever
their capitals or later words. An unnamed group is nobody's kin. No genus is made, but one from
**New group** counts.

1. **Each waiting genus** looks for the smallest branch that holds all its placed kin.
   - If every named taxon in that branch is kin, the branch itself included, the genus takes its
     place, with the branch inside. An unnamed group is replaced, and the genus takes its members.
   - If the branch has any other name, or no one branch holds them all, the genus is held back. So
     are all its waiting species, even one whose subgenus is placed.
   - With no placed kin, the genus stays at the top, and takes its waiting species there.
2. **Each waiting species,** in the outline's order, becomes the last member of the group with the
   longest name that its own begins with, word for word. So a subgenus comes before its genus. A
   waiting group of several words is never moved or filled, so its species go to the genus. A
   species with no such group goes on waiting.

If the changes for one first word would make the tree too deep, none of them is made.

A dialog comes first, with a ticked line for each first word that has something to place. Unticking
a line leaves those taxa as they are. A genus that's held back has a line with the reason: the first
other name in that branch as it stands, or that its kin are in different pieces, or the depth. The
dialog shows the total now, and the total and the pieces that the ticked lines would give. **Place**
is one step of Undo.

Dates and gaps follow as if each had been dragged. So three species in a genus split all at once,
each with its own gap, and nesting them can lower the total.

- **It always holds** that no relationship changes among the taxa that were already placed, and that
  no named taxon is lost or repeated. A genus that's moved holds only its own kin. No find changes,
  nor any species' first appearance, and the total is just the one that the dialog showed.
- **Nothing checks that a species really belongs to its genus.** Only the names are compared.
- **Subgenera are placed by hand.** One that's placed takes its species, but one that waits stays.
  A species that's already in its genus has to be dragged into a subgenus.

## The rules, and what's proved

The middle column is proved for every outline and every set of finds, in `site/src/rules`. A proof
says nothing of a call that panics or never ends. What's only tested is listed after the tables.

**Dates and gaps.** These hold for the figures that the page draws from. A find's *true age* is any
one age within its range.

| Rule | What's proved | Where |
|-|-|-|
| No group is dated younger than its oldest member. | A branch has a date just when it has finds, at any depth. Each end of that date is the oldest that any of those finds has. Finds that are set aside don't count. | `readings.stet`, `clades.stet` |
| A broad find never dates a species. | A species' date comes only from finds that are filed as that species. With none, it has no date. | `readings.stet`, `finds.stet` |
| Uncertain ages remain ranges. | A row's gap runs from its sisters' first appearance to its own, and a branch at the top has none. Whatever the true ages are, the row's date and gap are ranges that hold the truth, and a stretch that's called certain is all missing. | `readings.stet`, `ghosts.stet` |
| Each missing stretch is counted once. | Whatever the true ages are, the sum of the gaps, each counted once, is within the total's range. That also holds inside a group, and for an offered move. So the lower end counts nothing twice, but that the upper end doesn't is only tested. A member's certain gap never starts before its group has appeared. | `surveys.stet`, `outlines.stet`, `ghosts.stet` |
| A key find is one that matters. | A find is listed, once, just when some date would change without it. It's listed with just those dates, and what each would become. Finds with the most dates come first, and then the oldest. | `key_finds.stet` |
| A shortened figure still holds the true length. | Each end goes outward to the nearest figure with one decimal place, or two significant figures below 1, unless it's that short already. No possible length is ruled out, no range becomes exact, and no end goes to or from zero. Writing out the digits is only tested. | `ages.stet` |

**Reading finds.** These go only by spelling, and by the hedges that the page finds. So
"Theropod tooth" and "Allosaurus ex gr. fragilis" are still read as species. Check the rank in the
paste dialog.

| Rule | What's proved | Where |
|-|-|-|
| A hedged find isn't filed as a species. | An identification with a hedge gives a group, or is refused. Which group is only tested. A question mark is always found, and one word never gives a species. A mark in another identifying column isn't passed over in favor of a species. | `entries.stet`, `marks.stet`, `pasting.stet` |
| A plain name is taken as it's written. | A name with no mark gives the study's taxon of that name, or else a new one. It's refused only if it's blank, is like "Node 1", is a group's name that a species has been given, or is new and like "Tetrapoda [cf.]" or "Allosaurus sp1". | `entries.stet` |
| A doubted group isn't dated. | An identification that's seen to be a doubted group, as "Tetrapoda (?)" is, is refused, whether it's pasted or edited. Doubt about a group in another column is only tested. | `entries.stet`, `pasting.stet` |
| No find makes a group out of a species. | A pasted find is of a taxon that the study has, or of a new one with the rank that its name alone would give it. | `pasting.stet` |
| A new species is spelled like one. | A pasted or edited find makes a new species only if the name passes the page's spelling check. That this check follows the rule under "How an identification is read" is only tested. | `entries.stet`, `pasting.stet` |
| A stage is never an exact age. | A find's range runs from the start of its oldest time to the end of its youngest. It's exact only if both are written as that number. Two times that leave a range are accepted. | `entries.stet` |

**Editing a study.**

| Rule | What's proved | Where |
|-|-|-|
| A find is added as it was read. | Adding finds keeps each one's taxon and ages. None is lost, except to a later find with its label. After finds or a tree are added, every find has a place in every tree. | `studies.stet` |
| No find is replaced unannounced. | A line that's read as new never has a saved find's label, even one that the page gave it. A line that's read as a replacement names the saved find with its label. Showing that in the preview, and counting it on the button, are only tested. | `pasting.stet` |
| A saved find isn't refiled unasked. | A correction that leaves the Identification field as it was keeps the find's taxon. Renaming a taxon changes no find's rank or ages. That each find stays with its own taxon through a renaming is only tested. | `entries.stet`, `studies.stet` |
| A move keeps every taxon. | If no name is in a tree twice, a move loses or repeats no named taxon, and changes no find or other tree. A move to a place that makes sense is refused only as too deep, but judging the depth is only tested. Ungrouping keeps the named members. | `branches.stet`, `studies.stet` |
| Placing by genus keeps what was there. | Whichever lines are ticked, no named taxon is lost or repeated, and those that weren't waiting are related just as before. No find or other tree changes. That each taxon which leaves the top reaches its place is checked on every call. | `placing.stet`, `studies.stet` |
| A genus that's placed holds only its kin. | If no name is in the tree twice, every named taxon inside a genus that was waiting has that genus's first word. Telling a name's first word is only tested. | `placing.stet`, `genera.stet` |

**Checked whenever a study is opened or saved:** that no name is in a tree twice, that it means the
same taxon in every tree, that labels differ, and that every find still has a place in every tree.
An edit that failed that check would be undone. Rows are looked up by name, so a row's proved
figures are its own only while names differ.

The rest is only tested.

- **That the ranges are no wider than they need be,** before they're shortened. On 400 small trees,
  both ends of the total match a search of every choice of true ages. Single gaps, and the sisters
  that each names, are compared with a slow model. Where a bar is drawn as certain is checked
  against worked examples.
- **Finding the hedges,** other than a question mark, and where the name before one ends.
  The claims share that code with the page, so they wouldn't catch a slip in it. The same goes for
  tidying spaces, comparing names, reading a number or a stage, and recognizing a subgenus, an unnamed
  group or a doubted group. The forms of identification above are tried in ten layouts, and in lists
  of several lines in any order. Each kind of group is doubted with each mark, and from each column.
  Species' names are generated, with a wrong character at each place. Every pair of names in the time
  scale is tried as a find's ages.
- **That each pasted line is read or refused,** and which are already in the study. The same goes
  for splitting a list into cells, telling which column is which, handing the finds that were read to
  the study, and reading Newick. Headers are generated to see which column gives the labels, and
  rows to see that a third stage is refused. Cells are compared with the csv library's, on lists that
  it can read.
- **That the paste button's counts are true.** For generated pairs of lists, they're compared with
  the finds that the study gains and loses. Wherever quote marks are put in a list, each line that
  isn't blank is added or counted as skipped.
- **That a dialog closes when another tab changes the study.** Each is tried against a correction,
  another tree on show and a new study. The compiler checks that every yes-or-no question goes
  through the code that does this. The browser has no lock, so of two saves within a few
  milliseconds, one can still be lost.
- **That a study comes back as it was saved,** in the browser or as a copy. Generated series of
  pastes, corrections, Newick trees, moves, renamings and deletions are saved and read back after
  each step.
- **That a move, an ungrouping or a renaming is made at all,** since their claims only say what's
  kept. Where a move puts a branch, and that it changes no other relationship, are compared with a
  slow model. The same goes for the total without a key find.
- **What placing by genus moves, where to, and what it holds back,** including for the depth. The
  trees and the reasons are compared with a slow model that drags one taxon at a time, on generated
  outlines of up to 100 levels. Species' first appearances are compared before and after. The dialog
  surveys the very tree that Place makes, and page tests check that it then has the offered total.
- **That a study with the curator's work in it isn't replaced unasked,** for each kind of edit.
- All that the page shows, and the CSV that it writes. Page tests compare its figures and lists with
  answers worked out by hand, and measure its bars against its axis. The CSV's last row is tried on
  outlines of any number of pieces. Each place that shows a gap or a total is read back shortened,
  and ages, the CSV and a saved copy are read back in full.

The time scale follows the International Chronostratigraphic Chart of 2023. It was entered from
memory, and only its consistency is tested, so check a boundary before you publish a figure that
rests on it.

## Where the brief was silent

- **A broad find** dates its group and the groups around it, so it can open a gap for their sisters.
  It opens none for the group's own members, since it may be from before they split.
- **Only the time before a branch's first fossil is a gap.** Time between two of its finds isn't,
  and nor is time between a group's broad finds and its first member.
- **Three or more members** of a group split all at once, and each has its own gap. Nest two of them
  to say that they shared one.
- **The total can be narrower than the sum of the rows,** since each end of it is for one consistent
  choice of true ages.
- **Branches at the top** of the outline aren't sisters, and **a taxon with no finds** implies no gap.
- **A name** that the study has keeps its rank. A new one of two words or more is a species, if it's
  written as one and isn't a subgenus. One word is a group, and so is what comes before "indet." or
  "sp.". A name that starts with doubt, such as "cf. Tiktaalik", is refused. So is a find of
  "Tiktaalik" while a species has been renamed to just that.
- **A stage's name** never gives an exact age. "Famennian" to "Frasnian" is the wrong way round, and
  would leave only the boundary between them, so it's refused. So is "Famennian" to 372.2.
- **A Newick tip** is a name just as it's written, so "Allosaurus_sp." isn't the group Allosaurus, and
  gets none of its finds.
- **A missing comma in Newick** joins two names, so `(Aus_one Bus_two,Cus_three);` has the species
  "Aus one Bus two".
- **A key find** that dates a group has a diamond above its bar, so that the bar still shows how short
  or broad the find is.
- **A tree** can be 100 levels deep. With 500 species and 5,000 finds, a move took about half a
  second in a test build. With 500 of them waiting, Place by genus opened in about the same time,
  and a tick took a tenth of a second.

## The code

`site/src/rules` has the rules, with no vars or views, and its `proofs` has the longer lemmas.
`state.stet` holds the study and its history.
The views are in `figure`, `panel`, `tables` and `dialogs`, and `app.stet` puts them together. A
dialog that acts on the study uses `dialogs/study_dialog.stet`, which closes it for another tab.

The page uses Stet's look, tree_view, data_table, undo, uploads, icons and widgets. It leaves out
zoomable, which would scale the names along with the time axis, and sortable, since tree_view moves
its own rows. It leaves out panes too, since the whole page scrolls as one and the side panel
becomes a sheet on a phone. The lines of Place by genus are a plain list and not a data_table, since
each is a sentence, and some have no tick box.
