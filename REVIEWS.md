# Reviews

## 2027-01-08, at 2befa5f

One bug was found. Everything below was seen in the built page, in Chromium.

### Bug: another list turns a mark on an article into a mark on its namesake, for good

**Input.**

1. In a fresh sample, open Volcanoes, tick the article Obsidian, and mark it as wrong. The plan is
   Volcanic glass → Volcanic rocks.
2. Paste and use this one line, which isn't in the sample: `Macuahuitl > Obsidian > Weapons`
3. Paste links, Load the sample, and use it.

**The right answer.** The article Obsidian is still marked, with the plan of step 1. README.md says
that marks which a list has no use for "apply again if their links come back". Its exception is for
a name that other lines turn into a category, but the line that made Obsidian an article is
`Obsidian > Category:Obsidian`, where it's "always the article, whatever the other lines say". With
`Macuahuitl > Weapons` in step 2, the mark does come back.

**What the page did.** The article's mark is gone, and Category:Obsidian, which she never marked, is
marked in its place. Nothing says so, and after step 2 the Wrong tab still reads "Obsidian →
Volcanoes". The plan is now Category:Obsidian → Volcanic glass. After Cut it says "No marked page is
under Volcanoes any more", while the article Obsidian is still in the table for Volcanoes.

If she marks both the article and Category:Obsidian in step 1, a mark is lost outright: Wrong (2)
becomes Wrong (1) at step 2, and stays so. Undo brings it back, but only until a reload.

### Gaps for the owner to decide

README.md names each of these, so they aren't counted as bugs.

- **A chain can be split with no warning, and the cut is then too small.** Both of these lists get a
  cut of just Teaware → Volcanoes, which would leave Teaspoon under Volcanoes on the wiki. The paste
  dialog points out no line of either.
  - `Teaspoon > Teaware > Volcanoes`, `Teaspoon > Spoons` and `Spoons > Volcanoes`, where the first
    `Spoons` ends in a zero-width space.
  - `Teaspoon [[Category:Spoons]] [[Category:Teaware]]`, `Spoons > Volcanoes`,
    `Category:Teaware > Volcanoes` and `:Spoons > Card games`. An earlier ticket asked for this rule.
- **A lock doesn't follow its line across a list in between.** Lock `Spoons > Cutlery`, use `A > B`,
  and then use the first line again with `Teaspoon > Spoons`. Once Spoons is marked under Cutlery, the
  cut is that very line. The lock is listed as "Not in these links".
- **With sparing on, an article's own link is still cut if nothing else can end the mark,** as when
  Teaspoon is filed straight in Volcanoes. The page labels it and says why. The ticket doesn't cover
  this case.
- **Large lists are slow.** A category with 11,500 parents took 29 s to use and 22 s to reload. On a
  wiki-like list of 80,000 links with loops (2 MB), marking, locking and Undo took 7 to 10 s each, and
  one keystroke in the paste dialog took 5 s. Three browsers were running at the time.

### What else was tried, and held

- Random sessions on 357 small lists with loops, namesakes, all four separators and names such as
  `AT&T`, `A%20b`, `A#b` and `東京`. About 1,600 verdicts and plans, with sparing on and off, matched
  a separate brute-force model: the cut, the articles that leave, other categories' losses and the
  badges. The sessions also locked, kept, cut, undid and reloaded.
- 3,500 random clicks with the list replaced along the way, with no panic.
- Two tabs, going Back to a tab after another had saved, full storage, a list too large to save, and
  a saved workbook cut short. No work was lost without a warning.
- Odd lines, lists of 12,000 to 80,000 links in six shapes, scrolling long previews to their end,
  Ctrl+Z, and the checkbox by keyboard at a phone's width.

Not tried: other browsers, a screen reader, a killed browser, and two tabs saving in the same moment.

## 2027-01-08, at b57dce1

A second review of the same code, which looked where the first didn't. It found two more bugs, both
in what's drawn. Everything below was seen in the built page, in Chromium.

### Bug: on the map, one link's lock button can cover another's, so a click locks the wrong link

**Input.** Use these 11 links. Climb from Teaspoon through Spoons and Minerals to Volcanoes. On the
map, click the lock button on the bold line from Spoons to Minerals.

    Teaspoon > Spoons > Metals > Volcanoes
    Teaspoon > Cutlery > Metals
    Teaspoon > Silverware > Metals
    Spoons > Minerals > Volcanoes
    Cutlery > Minerals
    Silverware > Minerals

**The right answer.** Spoons → Minerals is locked. The map says "Click to lock a link that must
stay", and that's the only button on its line.

**What the page did.** It locked Cutlery → Metals, and left Spoons → Minerals open to cuts. The two
buttons are 20 pixels wide and 2 apart, so they look like one. It turns blue on the bold line, and
Locked counts 1, just as if the click had worked. On the map, only the tooltip and a thin blue line
tell her otherwise. If she locks Spoons → Minerals in the steps and then clicks there to unlock it,
she gets a second lock instead.

The same happened in windows 390, 1,400 and 1,920 pixels wide. Of 220 random maps, 10 had a button
whose middle was covered. In one, a click to lock a link would have restored a cut one.

### Bug: between Hebrew or Arabic names, the arrow points from the category to the page

**Input.** Use these two lines, and mark the article כפית as wrong under געש. Each line begins with
the article, and ends with that category.

    כפית > כפות > געש
    כפית > כלים > געש

**The right answer.** Each arrow points from a page to the category that it's filed in, as it does
for Teaspoon → Spoons. The arrow is all that tells the two ends apart, and the page does take such
names: it even drops their marks of direction.

**What the page did.** It drew the page's name on the right and the category's on the left, with the
arrow still pointing right. So each link of the cut reads as a category filed in the article, and
the mark in the Wrong tab is backward too. The routes under "Why not fewer?" run from the top
category down to the article. A cut between two Arabic categories was backward in the same way, and
there nothing in the row shows that it's wrong. This shows only on screen: the text itself is in
the right order, so a test that reads it passes.

### Gaps for the owner to decide

README.md names these or doesn't rule them out, so they aren't counted as bugs.

- **Ordinary decoration splits a chain with no warning, and the cut is then too small.** Each of
  these pairs, with `Teaspoon > Teaware > Volcanoes`, gets a cut of just Teaware → Volcanoes. The
  paste dialog points out no line.
  - `Teaspoon > Spoons # checked` and `Spoons > Volcanoes`. The note becomes part of the name.
  - `Teaspoon > Spoons` and `* Spoons > Volcanoes`. So does the bullet.
  - `Teaspoon > Spoons` and `Spoons —> Volcanoes`. So does the long dash.
- **A killed browser loses recent work, and says nothing when it reopens.** A cut made 30 s before
  the kill was gone.
- **Two tabs that save in the same moment lose a change, and say nothing.** With both clicks timed
  to one millisecond, one of two locks was lost in 10 tries of 10. A person could hardly do that.
- **Only one verdict remembers its pick.** Pick choice 1 for Teaspoon under Volcanoes, pick one for
  Croissant under Solar System, and go back. Teaspoon has its first cut again, which takes 7 other
  articles where hers took none.
- **"Tick matches" also reads the drifts and the Links column.** Under Volcanoes, `obsidian` matches
  nine articles, of which one has it in its name. `2` matches Basalt and three volcanoes.
- **"Find a page" ignores the prefix.** With `Tea > Category:Tea > Drinks`, typing `Category:Tea` and
  Enter opens the article. `Category: Tea` and `:Tea` find nothing.

### What else was tried, and held

- On those 220 maps, with loops, locks, cuts and sparing, these matched a separate model: the faded
  cards, the count of those left out, and the tree's article counts. The red links were always the
  proposed cut, and the steps used no cut link while another route stood.
- Double clicks and a held Enter on Keep, lock, Cut and Unmark each acted once. Ctrl+Z in the paste
  dialog left her decisions alone. Undo went back exactly 100 changes.
- The real clipboard, also over plain HTTP, and a download opened again as a file. Files that were
  empty, CSV, Latin-1, UTF-16 or had a byte order mark, and one opened again after it had changed.
- Broken addresses, serving from a subfolder, the tree by keyboard, and a screen 320 pixels wide.
- Lists of 8,000 to 24,000 links, with up to 12,000 marks, 20,200 locks or a cut of 8,000 links. No
  step took over 4 s, except 8.5 s to replace a list while its 20,200 locks were on show.
- In the sample, a cut and a lock on the article Obsidian stayed put across a list that made
  Obsidian a category, unlike the mark in the first review.

Not tried: other browsers, a screen reader, and real touch input.
