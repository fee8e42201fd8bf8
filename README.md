# Categories That Fill Themselves

A web page for the volunteers behind an app catalog. Give each category a condition on tags and
description words, and the apps file themselves. Every app is a dot on a shelf, so you can watch them
move. Each shelf names its top category, or is in bold if it's at the top. It runs in the browser with
no server, and saves your work there.

    stet run --watch    # serves it at http://127.0.0.1:8080
    stet test --scripts # runs the tests, which need Node 22.15 or later and Chromium
    stet prove          # proves the claims

It's written in Stet, whose pages are experimental. It has only been tried in Chromium.

## Using it

The first visit has 3,000 made-up apps, and an outline with some mistakes to mend.

- **Drag a category** in the outline to see which apps would arrive or leave, and let go to move it.
  Escape cancels. Its Move button, or Alt, Shift and an arrow, do the same a step at a time.
- **Open a finding.** A starved category shows which earlier siblings take its apps. A crowded shelf
  suggests splits, and × leaves a tag out of them.
- **Delete empty categories,** beside the findings, lists those that would go and those that stay, and
  deletes them in one step once you confirm.
- **Click a dot, or find an app,** to read the path that it took, and to pin it to any shelf. A long
  description is folded to three lines, there and in the List, and Read all unfolds it.
- **Edit or add a category** with the terms that an app needs all of, any of and none of.
- **Files** opens your own apps from CSV, downloads them with their categories, and passes an outline
  to another volunteer. Undo takes back changes to the outline, as far as the Limits below allow.
- **Open a newer CSV over your own apps** to review the update: what's new, gone, moved and edited,
  and what becomes of the shelves and the findings. You can keep a moved app where it is, and drop a
  gone app's pin or hand it to a new app. Nothing changes until you accept, and Undo takes it back.

## Where the brief is silent

- A category is *starved* if earlier siblings take more than half of the apps that reach its parent
  and meet its condition. One with no condition is for leftovers, and is starved only if they take
  them all. Pinned apps don't count.
- A shelf is *crowded* above a limit that you set, which starts at 150. That counts only the apps
  whose home it is, as the picture does. A row of the outline counts its whole branch.
- A category *matches nothing* if no unpinned app that reaches its parent meets its condition, and none
  is pinned in its branch. It isn't reported if its parent is a category whose whole branch is empty,
  or that loses every app to earlier siblings.
- An app that no top category accepts stays at the root, which is called Unsorted. A category can
  have that name too. While a top one does, the root is "Unsorted (no category)" everywhere, as it is in
  the preview of a change that would give one the name. A name that can't be seen is shown as Unnamed.
- A category can't be deleted while an app is pinned in its branch. Pins belong to the outline, so
  opening another outline replaces them, and opening other apps keeps them, by each app's id.
- Tags and words ignore case. A word matches a whole word of the description, so "card" isn't "cards".
  Accents count, but not how they're encoded. An emoji ends a word, apart from ℹ️, and a soft hyphen
  doesn't.
- In a file of apps, a comma, a semicolon or a # that follows white space begins a new tag. So
  "#game #board" is two tags, and "c#" and "sci fi" are one each. Saved apps' tags are read the same way.
  A tab or a line break inside a tag counts as a space.
- Ids, names, descriptions and tags keep their apostrophes, unless one looks like the download's guard
  against formulas (see Limits). Opening a fresh download changes none of your apps.
- An outline's file is refused if it has an unknown field, or a term that isn't one tag or one word. A
  tag that a file of apps would read as several isn't one tag, and the form doesn't offer it either.
- "Find an app" lists up to 12 apps whose names have every word that you typed, and says how many more
  there are. Those with just that name, ignoring case, come first, and then those that begin with it.
- A split adds up to 12 subcategories after any that are there. Of the splits that the search finds,
  those that fit the limit come first, and then the most even, by the smallest shelf as a share of the
  largest. Up to three are offered, leaving out any that isn't half as even as the first.
- No suggested split adds a category that would be starved, by old siblings or by others of the split.
  If each tag that divides a shelf would be starved, nothing is offered, and the page says why.
- Apps load a moment after the page, which says so, and shows no others meanwhile. Once it says that a
  file's apps are sorted or updated, they've reached the disk, and outlast a crash, though another tab
  may replace them. A file that the browser can't keep is refused, and the apps that were there stay.
  If the saved apps can't be read, the sample is shown, with a warning.
- Apps that an older version of the page saved are used until others, or the sample, are chosen. If
  they're still there while the browser's database fails, they're shown in place of the sample.
- Tabs share one outline. A change is refused if another tab has saved one that this tab hasn't shown
  yet, unless they're at the same instant (see Limits). Another tab's change to the outline ends this
  one's Undo history, but one to the apps alone doesn't.
- A form can't be saved if Undo or another tab has changed its category's name or condition.
- The page asks before replacing an outline that has your work in it. The browser asks before you
  leave a half-written category, or changes that it had no room to save.

## Updates

- If the tab shows the sample, a file opens at once, even if you have apps saved (see Limits). If it
  shows your own apps, the file is reviewed first, and Cancel, Escape or a reload drops the review.
- A review's findings come before its shelves. On a phone each of those lists scrolls in a box of its
  own, so that the groups' counts stay in sight.
- Apps are matched by id. One is *new* if it's only in the file, *gone* if it isn't in the file, and
  *moved* if its home would differ. Otherwise it's *edited* if its name, description or set of tags
  differs, and else *unchanged*. Tags' order and case don't count, but a name's and a description's
  exact text does. A pinned app is never moved, and if all are unchanged there's nothing to accept.
- A move is put down to the first category that the app is tried against whose answer changed, and to
  those of that category's terms that the app gained or lost.
- Keeping a moved app pins it where it is. A gone app's pin stays, unless it's dropped or handed to a
  new app that has no pin, which can be handed only one. The shelves, counts and findings follow these
  choices, and the groups don't.
- If the outline or the apps change, the review is worked out again and says so. A choice that no
  longer applies is forgotten, and doesn't come back if the change is undone.
- Accepting takes the apps and the choices together, or neither if the browser can't keep them. It's
  one step for Undo and Redo, which are whole or refused in the same way. While one of these is being
  saved, this tab refuses changes to the outline.
- Once the sample or another tab has replaced the apps, Undo and Redo stop short of any update. The
  outline's edits on this side of it can still be undone.

## Empty categories

- A category is *empty* if no app's home is in its branch. Deleting them is offered whenever there's
  one, even if none would go. The root is never listed.
- An empty category stays if it's starved, or under one that's starved, even one that holds some apps.
  It also stays if its branch has a pin, which an app that's gone may have left, since no deletion
  takes a pin. The first of these reasons is given, with the nearest starved category.
- The lists follow the outline and the apps. Confirming deletes just those listed to go, and moves no
  app. If another tab has already saved an outline or apps that this one hasn't shown yet, nothing is
  deleted, and the page says so and shows the new lists.
- Nothing is deleted while the saved apps can't be read. If the sample, or apps that an older version
  saved, are standing in for them, the page says so in place of the lists. It tries to read them again
  each time that you ask, and deleting works once it has, or once you've opened others.

## Limits

Text and files:

- "ß" isn't "ss", and "İ" isn't "i", so "FUSSBALL" doesn't match "Fußball". Typing "ß" or "ss" offers both.
- Text without spaces, such as Chinese, Japanese or Thai, is one word per phrase, so sort it by tags.
- The emoji ℹ️ counts as a letter, so "chessℹ️" doesn't have the word "chess".
- A category that misses its apps for one of those reasons is empty, and can be deleted with the rest.
- A file can't show whose an apostrophe is, so **one that stands where the download puts its guard is
  dropped.** That's just before =, +, - or @, at the start of a cell or a tag, or straight after a comma,
  semicolon, tab or line break. So `'=Sum` opens as `=Sum`, and to keep the apostrophe you write `''=Sum`.
  The same goes for those signs' full-width forms, and for "sep=". The download also doubles your own
  apostrophe before a number or the like, so `''90s` opens as `'90s`, just as `'90s` does. Where an app's
  tags wouldn't read back otherwise, it writes each with its #.
- An outline that was saved with several tags as one term, such as "ads, tracking", still loads, but no
  app has that term. Its download can't be opened until you've replaced the term in the category's form.
- If you close the Files dialog while a file of apps is being stored, that doesn't cancel it, and if the
  browser then refuses the file, the page doesn't say so.

Splits, Undo and Redo:

- The search for a split can miss one that fits the limit, and offer only some that don't.
- Undo keeps the last 200 steps. Each Unpin is one, though "Keep all" can pin thousands of apps at once.
- Undo can't bring back a replaced outline if you've since accepted an update, and then gone back to the
  sample apps or had another tab replace the apps. The question before replacing it doesn't mention
  that, or the 200 steps, so download an outline that you may want again.
- Redo repeats a deletion of empty categories without looking again, so it can delete one that another
  tab's update has since filled. Undo brings it back.
- Undo keeps each replaced catalog in memory, until the page is left.

Saving, and other tabs:

- While the sample stands in for apps that can't be read, a file that you open replaces them with no
  review, even if the failure would have passed. The findings are about the apps shown, and you can
  still delete a category by hand.
- Two tabs that save the outline within a few milliseconds may lose one change, with no warning.
- If the browser's 5 MB for text is full, an update that changes pins is refused, and another open tab
  only shows new apps after a reload. If that tab still shows the sample, a file that's opened there
  replaces your apps, with no review and no warning.
- If two tabs accept updates at nearly the same moment, both may report success, though the second was
  reviewed without the first. Both tabs then show the second, and the first file's apps are gone. After
  a tab is closed in the middle of an update, the next one waits five seconds for it.
- An update's pins go to disk just ahead of its apps, but the browser doesn't say when they're there.
  That they outlast a crash relies on its writing them first, as Chromium did in every test.
- An update that another tab accepts just as the empty categories are deleted may land after the
  deletion, though it was reviewed without it. Both report success, and an app may miss the category
  that its review showed.
- Once apps have been opened here, or the sample chosen, any that an older version saves are ignored,
  except as stand-ins.

## The rules, and how they're checked

The rules below are **proved** for every outline and catalog, in site/src/rules. They share three gaps:

- They're about what's worked out. That the page hands them the right outline and apps, and then draws
  and saves their answers, is only tested. So are the names that it gives the shelves, though
  working one out is proved never to panic (`shelf_name`, `full_name`).
- They start from each app's tags and words. Reading those from a file, cutting a description into
  words, ignoring case and telling whether an app has a term are only tested.
- They don't rule out any other panic, or running out of memory.

Where apps live:

- **Each app has exactly one home.** It's a category that exists, or the root, and the shelves'
  counts add up to the number of apps (`Outline.home_of`, `Shelving.new`).
- **An app that isn't pinned takes the first matching child at each level,** and stays with the parent
  when no child accepts it (`Tree.route`, `Condition.accepts`).
- **An app's explained path is the one that its tags and words give it,** leaving aside any pin. Each
  level names the children that refused it, the one that took it, and the later ones that would have
  (`explain`). The wording of the reasons is only tested.

Finding an app:

- **An app whose whole name you type comes before any that has another name.** It's only left out if the
  list is full of apps of that name, and the search then reports more (`search`). The other matches,
  their order and the exact number left out are only tested.

Editing the outline:

- **A pinned app stays put** through adding, editing, moving, splitting and deleting categories. The
  only edit that moves it is pinning or unpinning that app (`Outline.after`). Undo, Redo, another tab
  and opening an outline bring their own pins, and an update's rules are below.
- **An edit does what it says, and nothing else.** Adding and splitting put new categories last,
  editing sets the name and the condition, a move lands at its place, and deleting takes just that
  branch, or just the categories named. The other siblings keep their order, and no other pin changes,
  nor the limit (`Outline.after`). The names that a split gives, and turning a drag into a place, are
  only tested.
- **The outline refuses an edit just when** it names a missing category, would edit, move or delete
  the root, moves a category into its own branch or to a place that doesn't exist, deletes a branch with
  a pin, or deletes a category but leaves its child (`refusals_have_reasons`). The page also refuses
  edits while an update is being saved, or if another tab got there first.
- **Saving a form never overwrites a name or a condition that was changed after the form opened**
  (`Draft.change_to`).
- **No edit makes a cycle, an orphan or a pin to a missing category** (`Tree`, `Outline`).
- **A preview lists exactly the apps whose homes would change,** each once, with the shelves that it
  would go from and to. "Would arrive" and "would leave" count those that cross into and out of the
  branch (`Preview`).
- **Working out matches ahead of a drag doesn't change them** (`Answers`). That a drag is no slower with
  longer descriptions is only tested.

Findings and empty categories:

- **Every app that a category loses to an earlier sibling is found, at any depth.** Each unpinned app
  that reaches a category's parent and meets its condition is counted once, for that category or for
  the sibling that takes it (`intakes`, `thefts_add_up`, `victims_of`).
- **The starved and the crowded are exactly those defined above** (`starving_is_found`, `findings`).
  A category that's said to match nothing has no app in its branch, and loses none to a sibling
  (`unmatched_is_unused`). That every category that matches nothing is reported, here or in a review,
  is only tested, as is the findings' order.
- **The categories listed to go are exactly the empty ones that have no reason to stay.** Every other
  empty one is listed as staying, with a reason that's true (`Sweep.new`). The lists' order and numbers,
  and which reason is given if there are several, are only tested.
- **Deleting the empty categories takes all of those listed and no other, and moves no app or pin.** The
  rest keep their names, conditions and order (`sweep_is_kept`). Both rules are about the apps that the
  page shows.
- **Apps that only stand in for yours never pass the check that comes before deleting,** or before an
  update, and nothing passes it while the browser's database fails (`catch_up_from`). That a
  damaged file makes the apps shown count as stand-ins, and that a failed check stops the deletion, are
  only tested.

Splits:

- **A suggested split gives exactly the counts that it promised,** pins included, and moves no app
  from another shelf (`suggest`, `promise_is_kept`).
- **Accepting a suggested split starves no category,** new or old (`advice_starves_nothing`).
- **A split is suggested just when some tag divides the shelf, and wouldn't be starved if it were added
  alone.** A tag divides a shelf if an unpinned app there has it, some app there lacks it, and you
  haven't left it out. There are at most three offers, in the order given above, and each has from 1
  to 12 such tags (`suggest`, `starving_is_foreseen`, `is_divisible`). The search may miss a split
  that's more even, or that fits the limit. That it finds even splits, goes as far as 12 and leaves no
  shelf empty is only tested, as is the reason that the page gives for offering nothing.

Updates:

- **Every app, old or new, is in exactly one of a review's groups.** It's the group defined above, with
  the right shelves and edited parts (`compare`, `Review.members`). The reason for a move and the lists'
  order are only tested.
- **Accepting gives each app the home that the review worked out for it** (`review_is_kept`). The review
  lists every shelf whose count would change, with both counts, and just the findings that would appear
  or clear (`Forecast.new`). This assumes that no other tab changes the outline as the update is saved
  (see Limits).
- **A pinned or kept app stays put through an update, and no pin changes unless you choose so.** Each
  choice does just what it says, and no app is handed two pins (`review_is_kept`, `Review`,
  `Review.next_outline`). A choice is left out only if it doesn't apply, or if its new app has been
  handed another pin (`Review.new`).
- **An update's pins take effect only with its own file of apps,** and are then the ones that were
  chosen, unless another tab has deleted their category (`SavedOutline.settle`, `PinChanges.between`,
  `Outline.with_pins`). That an update or its Undo is never half saved also depends on the order of the
  browser's writes, and is only tested.

It's also proved that **the page only says that apps are sorted after the browser has said that a file
is on disk** (`open_apps`). That the file has all of them, that a refusal keeps the old apps, and that
the same goes for an accepted update, is only tested.

The compiler checks that only the Files dialog calls `replace_outline` without going through
`Outline.after`, that only a review's Accept calls `accept_update`, and that only `confirm` turns the
list of empty categories into a change, which it can only save by `apply_to_shown_apps` (app.stet).

Some rules are **checked at run time.** An outline from a file or from storage is checked for cycles,
orphans and pins to missing categories as it's read, and a file of apps for repeated ids. Each save
checks that no other tab has changed the outline, apart from in the last few milliseconds.

The rest is **only tested**: the files, Undo, two tabs at once, which edit each control makes, and all
that the page draws. Generated tests compare routes, runs of edits, findings, the empty categories, the
reasons for moves and Undo's steps with slow, plain versions. Others draw awkward names, tags and
apostrophes, and check that every shelf has a label, that tags' order doesn't count, and that a
download reads back and runs no formula. Page tests read back the figures, bars and dots of a catalog
that was sorted by hand. The scripts in test/ give the built page 3,000 descriptions of 4,000
characters, and then review an update, kill the browser, watch the page load and time a drag. One
refuses or stalls each of an update's writes, and watches every tab for half of it. Another deletes the
empty categories while a second tab's update is unheard of, or half written, and a third tries to while
the browser's database is broken.

## The code

site/src/rules has plain functions and their claims, with the longer lemmas in its folder proofs. state
has the vars, views has the page, and sample has the made-up catalog. Each file's tests are beside it.

The page uses Stet's look, tree_view, data_table, panes, undo, uploads, icons and widgets. It leaves
four parts that nearly fit:

- tree_view's `Movable` and `Sortable` only report a move at the drop, and a preview needs each place
  on the way. So the outline is built from their pieces: the tree's rows, `dragging` and `move_by`.
- `filters` compares single values in a typed language. Volunteers here pick from lists of tags and
  words, which is `MultiSelect`'s job, and the proofs need to see inside a condition.
- `diff_view` marks the changed words of a document. A review only says which of an app's parts
  changed, in one row of a list that may have 3,000.
