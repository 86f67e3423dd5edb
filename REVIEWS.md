# Reviews

## 2027-01-08, at 2befa5f

One bug was found. Everything below was seen in the built page, in Chromium.

### Bug: another list turns a mark on an article into a mark on its namesake, for good

**Input.**

1. In a fresh sample, open Volcanoes, tick the article Obsidian, and mark it as wrong. The plan is
   Volcanic glass → Volcanic rocks.
2. Paste and use this one line, which isn't in the sample: `Macuahuitl > Obsidian > Weapons`
3. Paste links, Load the sample, and use it.

**The right answer.** The article Obsidian is still marked, with the plan of step 1. README.md says
that marks which a list has no use for "apply again if their links come back". Its exception is for
a name that other lines turn into a category, but the line that made Obsidian an article is
`Obsidian > Category:Obsidian`, where it's "always the article, whatever the other lines say". With
`Macuahuitl > Weapons` in step 2, the mark does come back.

**What the page did.** The article's mark is gone, and Category:Obsidian, which she never marked, is
marked in its place. Nothing says so, and after step 2 the Wrong tab still reads "Obsidian →
Volcanoes". The plan is now Category:Obsidian → Volcanic glass. After Cut it says "No marked page is
under Volcanoes any more", while the article Obsidian is still in the table for Volcanoes.

If she marks both the article and Category:Obsidian in step 1, a mark is lost outright: Wrong (2)
becomes Wrong (1) at step 2, and stays so. Undo brings it back, but only until a reload.

### Gaps for the owner to decide

README.md names each of these, so they aren't counted as bugs.

- **A chain can be split with no warning, and the cut is then too small.** Both of these lists get a
  cut of just Teaware → Volcanoes, which would leave Teaspoon under Volcanoes on the wiki. The paste
  dialog points out no line of either.
  - `Teaspoon > Teaware > Volcanoes`, `Teaspoon > Spoons` and `Spoons > Volcanoes`, where the first
    `Spoons` ends in a zero-width space.
  - `Teaspoon [[Category:Spoons]] [[Category:Teaware]]`, `Spoons > Volcanoes`,
    `Category:Teaware > Volcanoes` and `:Spoons > Card games`. An earlier ticket asked for this rule.
- **A lock doesn't follow its line across a list in between.** Lock `Spoons > Cutlery`, use `A > B`,
  and then use the first line again with `Teaspoon > Spoons`. Once Spoons is marked under Cutlery, the
  cut is that very line. The lock is listed as "Not in these links".
- **With sparing on, an article's own link is still cut if nothing else can end the mark,** as when
  Teaspoon is filed straight in Volcanoes. The page labels it and says why. The ticket doesn't cover
  this case.
- **Large lists are slow.** A category with 11,500 parents took 29 s to use and 22 s to reload. On a
  wiki-like list of 80,000 links with loops (2 MB), marking, locking and Undo took 7 to 10 s each, and
  one keystroke in the paste dialog took 5 s. Three browsers were running at the time.

### What else was tried, and held

- Random sessions on 357 small lists with loops, namesakes, all four separators and names such as
  `AT&T`, `A%20b`, `A#b` and `東京`. About 1,600 verdicts and plans, with sparing on and off, matched
  a separate brute-force model: the cut, the articles that leave, other categories' losses and the
  badges. The sessions also locked, kept, cut, undid and reloaded.
- 3,500 random clicks with the list replaced along the way, with no panic.
- Two tabs, going Back to a tab after another had saved, full storage, a list too large to save, and
  a saved workbook cut short. No work was lost without a warning.
- Odd lines, lists of 12,000 to 80,000 links in six shapes, scrolling long previews to their end,
  Ctrl+Z, and the checkbox by keyboard at a phone's width.

Not tried: other browsers, a screen reader, a killed browser, and two tabs saving in the same moment.
