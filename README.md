# Gaps in the Fossil Record

A family tree of fossil species, drawn against geological time, with the history that it says is
missing. Sister branches must have split by the time that either appears, so the later one has a
*ghost lineage*: a stretch with no known fossils. The page draws those gaps, totals them as
branches move, and lists the single finds on which the dates depend.

It's written in Stet, whose pages are experimental. It has only been tried in Chromium. There's no
server, and the study stays in your browser.

    stet run --watch    # serves it at http://127.0.0.1:8080, and needs Node 22.15 or later
    stet prove          # proves the claims
    stet test           # runs the tests, some of them in Chromium
    stet release        # writes the site to site/dist

## Using it

1. **Paste finds,** one to a line, or as cells from a spreadsheet. Ages are in millions of years or
   are the names of stages. The label and the locality are optional. Pasting a label again corrects
   that find.

       T-06, Tiktaalik roseae, 379, 375, Ellesmere Island
       T-07, Tetrapoda indet., 391, 389, Zachełmie
       T-13, Ventastega curonica, Famennian, Famennian

2. **Build a tree.** Drag a name onto a group to put it inside, or onto a species to make the two
   sisters. Alt, Shift and an arrow move it too. **Move…** lists each place with the total that it
   would give, and the **Trees** menu takes a whole tree in Newick.
3. **Question it.** Select a row to see why it has its gap. Set a doubtful find aside, or duplicate
   the tree and compare the two totals. Click a stage to zoom in.

Every edit can be undone. The browser keeps one study at a time, and the menu under its title saves
and opens copies, and downloads the gaps as CSV. The two examples have real species, but their ages
are approximate and their labels are made up.

## How an identification is read

No rule can read every way of writing a name. These forms are understood, and the paste dialog shows
each line's taxon and rank before anything is added.

| Written | Read as |
|-|-|
| Allosaurus fragilis, Mammuthus affinis | that species |
| Allosaurus fragilis sp. nov. | the species Allosaurus fragilis |
| Allosaurus, Allosaurus n. sp. | the group Allosaurus |
| Allosaurus sp., Allosaurus indet., Allosaurus cf. fragilis, Allosaurus fragilis? | the group Allosaurus |
| Allosaurus (indet.), Allosaurus sp.1, Allosaurus cf.fragilis | the group Allosaurus |
| Allosaurus fragilis (?), Allosaurus fragilis ?, Allosaurus fragilis cf. | the group Allosaurus |
| Ostrea (Lopha), Ostrea (Lopha) sp. | the group Ostrea (Lopha) |
| Crown birds indet. | that group if the study has it, or else refused |
| cf. Allosaurus fragilis, Allosaurus? fragilis, Allosaurus fragilis indet. | refused |

- **The marks of doubt** are "cf.", "aff.", "sp.", "spp.", "gen.", "indet.", "indeterminate",
  "undetermined", "unidentified", "incertae", and any word with a question mark. A mark counts in
  capitals, in round brackets, without its full stop, or with no space after its full stop.
- **What comes before a mark of doubt is a group.** But a pasted find never makes a group whose name
  would be read as a species', since that group would take the species' own finds. If the study has
  no such group and the identification ends in "cf.", "aff." or a question mark, the find is of the
  genus, which is the first word. Otherwise it's refused, so make a group such as "Crown birds"
  first, with **New group** or in Newick.
- **The marks of a new name** are "sp. nov.", "n. sp.", "gen. nov.", "n. gen.", "gen. et sp. nov."
  and "n. gen. n. sp.", spelled in those same ways. At the end they're ignored. Anywhere else,
  they're marks of doubt.
- **Anything else is part of the name,** such as an author, "sp1" or "[indet.]". So it
  can turn a genus into a species, and is best taken out.
- **A saved find** keeps its taxon until you change its identification or paste its label again. If
  a species was saved as a group, delete that group first, or its name goes on meaning the group.

Under a header, the identification is in the first of these columns that the list has: Identified
as, Identification, Accepted name, Taxon, Species, Name and Identified name. An underscore counts as
a space.

- **With both Genus and Species,** any of the others comes first. If there's none, it's the genus
  followed by the species cell, which may be blank. A species cell that starts with that genus is
  the whole name, except that "Bison" and "bison" are Bison bison. A shortened genus, as in
  "B. bison", isn't understood. A row with no genus is refused, unless its species cell is a
  species' whole name.
- **With both `identified_name` and `accepted_name`,** as the Paleobiology Database has, it's the
  accepted name. But an identified name with "cf.", "aff." or a question mark is read in its place.
- **No column hides another's doubt.** Where the column that's read names a species, and another of
  these has a mark of doubt, that other is read. So is an identified name that's only a group's. A
  mark of a new name isn't doubt here, wherever it stands, as in "Allosaurus n. sp. europaeus".

## The rules, and what's proved

These are proved for every tree and every set of finds, in `site/src/rules`.

| Rule | What's proved | Where |
|-|-|-|
| No group is dated younger than its oldest member. | Each end of a branch's date is the oldest that any find in it has, at any depth. Finds that are set aside don't count. | `clades.stet` |
| A broad find never dates a species. | A species' date comes only from finds identified as that species. With none, it has no date. | `clades.stet`, `finds.stet` |
| Uncertain ages remain ranges. | Whatever the finds' true ages are, a branch's true first appearance and its true gap are inside their ranges. A stretch that's called certain is then all missing. | `histories.stet`, `ghosts.stet` |
| Each missing stretch is counted once. | Whatever the true ages are, a clade's total holds the sum of its branches' gaps, each taken from its split to its own first appearance. A member's certain gap never starts before its group has appeared. | `totals.stet`, `ghosts.stet` |
| A key find is one that matters. | Among a branch's finds, one is picked out exactly when the others alone would give another date. | `key_finds.stet` |
| A saved find isn't refiled unasked. | A correction that leaves the Identification field as it was keeps the find's taxon. | `entries.stet` |

The rest is only tested.

- **That the ranges are no wider than they need be.** On 400 small trees, both ends of the total
  match a search of every choice of true ages. Single gaps are checked against worked examples.
- Gathering each branch's finds into the list of key finds, which is compared with taking each find
  away and dating the tree again. Adding up the totals of separate pieces.
- Reading pasted finds and Newick, including whether a name is a species' or a group's. The forms
  of identification above are tried in ten layouts, to check that a doubtful or broad find never
  dates a species, and that a name gives the same taxon in one column or in two.
- That moves lose no taxon, and that an edited study can be saved and read back.
- All that the page shows. Page tests compare its figures and lists with answers worked out by
  hand, and measure its bars against its axis.

The time scale follows the International Chronostratigraphic Chart of 2023. It was entered from
memory, and only its consistency is tested, so check a boundary before you publish a figure that
rests on it.

## Where the brief was silent

- **A broad find** dates its group and the groups around it, so it can open a gap for their sisters.
  It opens none for the group's own members, since it may be from before they split.
- **Only the time before a branch's first fossil is a gap.** Time between two of its finds isn't,
  and nor is time between a group's broad finds and its first member.
- **Three or more members** of a group split all at once, and each has its own gap. Nest two of them
  to say that they shared one.
- **The total can be narrower than the sum of the rows,** since each end of it is for one consistent
  choice of true ages.
- **Branches at the top** of the outline aren't sisters, and **a taxon with no finds** implies no gap.
- **A name** that the study has keeps its rank. A new one of two words or more is a species, unless
  it's a subgenus. One word is a group, and so is what comes before "indet.", "sp.", "cf." or "aff.".
  A name that starts with doubt, such as "cf. Tiktaalik", is refused.
- **A stage's name** never gives an exact age. "Famennian" to "Frasnian" is the wrong way round, and
  would leave only the boundary between them, so it's refused. So is "Famennian" to 372.2.
- **A tree** can be 100 levels deep. With 500 species and 5,000 finds, a move took about half a
  second in a test build.

## The code

`site/src/rules` has the rules, with no vars or views. `state.stet` holds the study and its history.
The views are in `figure`, `panel`, `tables` and `dialogs`, and `app.stet` puts them together.

The page uses Stet's look, tree_view, data_table, undo, uploads, icons and widgets. It leaves out
zoomable, which would scale the names along with the time axis, and sortable, since tree_view moves
its own rows. It leaves out panes too, since the whole page scrolls as one and the side panel
becomes a sheet on a phone.
