# Categories That Fill Themselves

A web page for the volunteers behind an app catalog. Give each category a condition on tags and
description words, and the apps file themselves. Every app is a dot on a shelf, so you can watch them
move. It runs in the browser with no server, and saves your work there.

    stet run --watch    # serves it at http://127.0.0.1:8080
    stet test           # runs the tests, which need Node 22.15 or later and Chromium
    stet prove          # proves the claims

It's written in Stet, whose pages are experimental. It has only been tried in Chromium.

## Using it

The first visit has 3,000 made-up apps, and an outline with some mistakes to mend.

- **Drag a category** in the outline to see which apps would arrive or leave, and let go to move it.
  Escape cancels. Its Move button, or Alt, Shift and an arrow, do the same a step at a time.
- **Open a finding.** A starved category shows which earlier siblings take its apps. A crowded shelf
  suggests splits, and × leaves a tag out of them.
- **Click a dot, or find an app,** to read the path that it took, and to pin it to any shelf.
- **Edit or add a category** with the terms that an app needs all of, any of and none of.
- **Files** opens your own apps from CSV, downloads them with their categories, and passes an outline
  to another volunteer. Undo takes back any change to the outline.

## Where the brief is silent

- A category is *starved* if earlier siblings take more than half of the apps that reach its parent
  and meet its condition. One with no condition is for leftovers, and is starved only if they take
  them all. Pinned apps don't count.
- A shelf is *crowded* above a limit that you set, which starts at 150. That counts only the apps
  whose home it is, as the picture does. A row of the outline counts its whole branch.
- An app that no top category accepts stays at the root, which is called Unsorted.
- A category can't be deleted while an app is pinned in its branch. Pins belong to the outline, so
  opening another outline replaces them, and opening other apps keeps them, by each app's id.
- Tags and words ignore case. A word matches a whole word of the description, so "card" isn't "cards".
- A split adds up to 12 subcategories after any that are there. Splits that fit the limit come first,
  and then the most even, by the smallest shelf as a share of the largest.
- Tabs share one outline. A change is refused if another tab has saved one that this tab hasn't shown
  yet, and another tab's change ends this one's Undo history.

## The rules, and how they're checked

These are **proved** for every outline and catalog, of any call that returns, in site/src/rules:

- **Each app has exactly one home.** It's a category that exists, or the root, and the shelves'
  counts add up to the number of apps (`Outline.home_of`, `Shelving.new`).
- **An app that isn't pinned takes the first matching child at each level,** and stays with the parent
  when no child accepts it (`Tree.route`).
- **A pinned app stays put** through adding, editing, moving, splitting and deleting categories. Of
  the outline's edits, only pinning or unpinning that app moves it (`Outline.after`).
- **A suggested split gives exactly the counts that it promised,** pins included, and moves no app
  from another shelf (`suggest`, `promise_is_kept`).
- **A preview's movers are exactly the apps whose homes would change** (`Preview.new`).
- **No edit makes a cycle, an orphan or a pin to a missing category** (`Tree`, `Outline`). An outline
  from a file or from storage is checked for those as it's read.

The rest is **only tested**: cutting a description into words, whether an app has a term, that a move
lands where it was aimed, the findings, the wording of explanations, a preview's totals, the files,
Undo, two tabs at once, and all that the page draws. The search for even tags is a heuristic, so a more
even split may exist. Page tests read back the figures, bars and dots of a catalog that was sorted by
hand.

## The code

site/src/rules has plain functions and their claims, state has the vars, views has the page, and
sample has the made-up catalog. Each file's tests are beside it.

The page uses Stet's look, tree_view, data_table, panes, undo, uploads, icons and widgets. It leaves
three parts that nearly fit:

- tree_view's `Movable` and `Sortable` only report a move at the drop, and a preview needs each place
  on the way. So the outline is built from their pieces: the tree's rows, `dragging` and `move_by`.
- `filters` compares single values in a typed language. Volunteers here pick from lists of tags and
  words, which is `MultiSelect`'s job, and the proofs need to see inside a condition.
