# Categories That Fill Themselves

This web page is for the volunteers behind an app catalog, who can't file thousands of apps by hand. You
give each category a condition on tags and description words, and the apps file themselves.

The categories are nested in an *outline*. Each app starts at its root, which is called Unsorted, and
goes down into the first category that accepts it, level by level. Where it stops is its *home*. A
*shelf* holds the apps whose home is one category, or the root, and the page draws them there as dots.
A *branch* is a category with everything under it. You can *pin* an app to any shelf, which is then its
home whatever the conditions say.

The page needs no server, and saves your work in the browser. To start it, run this and open
http://127.0.0.1:8080.

    stet run --watch

It's written in Stet, whose pages are experimental and need Node 22.15 or later. It has only been tried
in Chromium.

## An example

The first visit shows a sample of 3,000 made-up apps, and an outline with some mistakes to mend. To sort
some apps of your own instead, save these lines as apps.csv.

    id,name,description,tags
    a,Alder,Play chess,"game, board"
    b,Birch,Solve chess problems,"game, board"
    c,Cedar,Play go,"game, board"
    d,Dogwood,Play checkers,"game, board"
    e,Elm,Race cars,game
    f,Fir,Take notes,tool

1. Press **Files** and **Open apps**, and choose that file. Then press **Files** and **Start empty**. All
   six apps are now in Unsorted.
2. Press **New category**, and name it Games. Type `#game` under "Has all of", press Enter, and **Save**.
3. Press **Add inside**, and add Board in the same way, with the tag `#board`.
4. Click Games in the outline, press **Add inside** again, and add Chess, with the word `chess`. The page
   says that Chess is *starved*: it accepts two apps, but Board comes first and takes them both.
5. Press **Move above**. The preview says that two apps would arrive. Press **Move it**.

| Shelf | After step 4 | After step 5 |
|-|-|-|
| Unsorted | 1 | 1 |
| Games | 1 | 1 |
| Board | 4 | 2 |
| Chess | 0 | 2 |

## What else you can do

- **Drag a category** to see which apps would arrive or leave, and let go to move it. Escape cancels.
  Its Move button, or Alt, Shift and an arrow, do the same a step at a time.
- **Edit a category** to choose the *terms*, which are tags and words, that an app needs all of, any of
  and none of.
- **Open a finding,** which is a problem that the page has found. A starved category shows which earlier
  siblings take its apps. A crowded shelf suggests *splits* into new subcategories, and × leaves a tag
  out of them.
- **Delete the empty categories** in one step, after seeing which would go and which would stay.
- **Click a dot, or find an app,** to read the path that it took, and to pin it. A long description is
  folded to three lines, there and in the List, and Read all unfolds it.
- **Open a newer CSV over your own apps** to review the *update*. The review shows what's new, gone,
  moved and edited, and what becomes of the shelves and the findings. Nothing changes until you accept.
- **Download** the apps with their categories, or the outline to pass to another volunteer, from Files.
- **Undo** takes back an edit or an update.

## What is proved, in short

The three rules of the owner's brief, SPEC.md, are proved for every outline and catalog.

1. **Each app has exactly one home,** and stays with the parent when no child accepts it.
2. **A pinned app stays put** through every edit but its own pinning or unpinning. Undo, Redo, another
   tab and opening an outline bring their own pins.
3. **A suggested split gives exactly the counts that it promised.**

So are the main rules for previews, starved and crowded categories, deleting the empty ones and reviewing
an update. The proofs are about what's worked out from the apps' tags and words. Reading files, cutting
text into tags and words, Undo, most of the saving, two tabs at once and all that the page draws are
**only tested**. [The proofs and tests in detail](#the-proofs-and-tests-in-detail) says where each proof
stops.

## Rules and limits

These settle what the brief leaves open.

### Shelves and the outline

- Each shelf names its top category, or is in bold if it's at the top. A shelf counts only the apps whose
  home it is, and a row of the outline counts its whole branch.
- A category can be called Unsorted too. While a top one is, the root is "Unsorted (no category)"
  everywhere, as it is in the preview of a change that would give one the name. A name that can't be
  seen is shown as Unnamed.
- A category can't be deleted while an app is pinned in its branch. Pins belong to the outline, so
  opening another outline replaces them, and opening other apps keeps them, by each app's id.
- A form can't be saved if Undo or another tab has changed its category's name or condition.
- The page asks before replacing an outline that has your work in it. The browser asks before you leave a
  half-written category, or changes that it had no room to save.

### Findings and splits

- A category is *starved* if earlier siblings take more than half of the apps that reach its parent and
  meet its condition. One with no condition is for leftovers, and is starved only if they take them all.
  Pinned apps don't count.
- A shelf is *crowded* above a limit that you set, which starts at 150.
- A category *matches nothing* if no unpinned app that reaches its parent meets its condition, and none
  is pinned in its branch. It isn't reported if its parent is a category whose whole branch is empty, or
  that loses every app to earlier siblings.
- A split adds up to 12 subcategories after any that are there. Those that fit the limit come first, and
  then the most even, by the smallest shelf as a share of the largest. Up to three are offered, leaving
  out any that isn't half as even as the first. The search can miss a split that's more even or that
  fits the limit, and so offer only some that don't fit.
- No suggested split adds a category that would be starved, by old siblings or by others of the split. If
  each tag that divides a shelf would be starved, nothing is offered, and the page says why.

### Empty categories

- A category is *empty* if no app's home is in its branch. Deleting them is offered whenever there's one,
  even if none would go. The root is never listed.
- An empty category stays if it's starved, or under one that's starved, even one that holds some apps. It
  also stays if its branch has a pin, which an app that's gone may have left. The first of these reasons
  is given, with the nearest starved category.
- The lists follow the outline and the apps. Confirming deletes just those listed to go, and moves no app.

### Tags, words and names

- Tags and words ignore case. Accents count, but not how they're encoded. "ß" isn't "ss", and "İ" isn't
  "i", so "FUSSBALL" doesn't match "Fußball", though typing "ß" or "ss" offers both.
- A word matches a whole word of the description, so "card" isn't "cards". A soft hyphen doesn't end a
  word. An emoji does, apart from ℹ️, so "chessℹ️" doesn't have the word "chess". Text without spaces, such
  as Chinese, Japanese or Thai, is one word per phrase, so sort it by tags.
- A category that misses its apps for one of those reasons is empty, and can be deleted with the rest.
- A comma, a semicolon or a # that follows white space begins a new tag, in a file of apps and in the apps
  that are already saved. So "#game #board" is two tags, and "c#" and "sci fi" are one each. A tab or a
  line break inside a tag counts as a space.
- A term has to be one tag or one word. The form doesn't offer several tags as one, and an outline's file
  is refused if it has any other term, or an unknown field. An outline that was saved with a term such as
  "ads, tracking" still loads, but no app has that term, and its download can't be opened until you've
  replaced it.
- "Find an app" lists up to 12 apps whose names have every word that you typed, and says how many more
  there are. Those with just that name, ignoring case, come first, and then those that begin with it.

### Apostrophes

The download puts an apostrophe before anything that a spreadsheet would run as a formula. Opening a
fresh download changes none of your apps, but a file can't show whose an apostrophe is. So ids, names,
descriptions and tags keep theirs, except that **one is dropped if it stands where the download puts its
own.** That's just before =, +, - or @, their full-width forms or "sep=", at the start of a cell or a tag,
or straight after a comma, semicolon, tab or line break. So `'=Sum` opens as `=Sum`, and to keep the
apostrophe you write `''=Sum`.

The download also doubles your own apostrophe before a number or the like, so `''90s` opens as `'90s`,
just as `'90s` does. Where an app's tags wouldn't read back otherwise, it writes each with its #.

### Updates

- If the tab shows the sample, a file of apps opens at once. If it shows your own apps, the file is
  reviewed first, and Cancel, Escape or a reload drops the review.
- A review's findings come before its shelves. On a phone each of those lists scrolls in a box of its own,
  so that the groups' counts stay in sight.
- Apps are matched by id. One is *new* if it's only in the file, *gone* if it isn't in the file, and
  *moved* if its home would differ. Otherwise it's *edited* if its name, description or set of tags
  differs, and else *unchanged*. Tags' order and case don't count, but a name's and a description's exact
  text does. A pinned app is never moved, and if all are unchanged there's nothing to accept.
- A move is put down to the first category that the app is tried against whose answer changed, and to
  those of that category's terms that the app gained or lost.
- You can keep a moved app, which pins it where it is. A gone app's pin stays, unless you drop it or hand
  it to a new app that has no pin, which can be handed only one. The shelves, counts and findings follow
  these choices, and the groups don't.
- If the outline or the apps change, the review is worked out again and says so. A choice that no longer
  applies is forgotten, and doesn't come back if the change is undone.
- Accepting takes the apps and the choices together, or neither if the browser can't keep them. It's one
  step for Undo and Redo, which are whole or refused in the same way. While one of these is being saved,
  this tab refuses changes to the outline.

### Undo and Redo

- Undo keeps the last 200 steps, and holds each replaced catalog in memory until you leave the page. Each
  Unpin is a step, though "Keep all" can pin thousands of apps at once.
- Another tab's change to the outline ends this tab's history. If just the apps are replaced, by the
  sample or by another tab, Undo and Redo stop short of any update, and the outline's edits on this side
  of it can still be undone.
- So Undo can't always bring back a replaced outline. "Replace your outline?" mentions neither the 200
  steps nor the stop at an update, so download an outline that you may want again.
- Redo repeats a deletion of empty categories without looking again, so it can delete one that another
  tab's update has since filled. Undo brings it back.

### Saving

- Apps load a moment after the page, which says so, and shows no others meanwhile.
- Once the page says that a file's apps are sorted or updated, they've reached the disk and outlast a
  crash, though another tab may replace them. An update's pins go to disk just ahead of its apps, but the
  browser doesn't say when they're there. That they outlast a crash relies on its writing them first, as
  Chromium did in every test.
- A file that the browser can't keep is refused, and the apps that were there stay. Closing the Files
  dialog while a file is being stored doesn't cancel it, and the page then says nothing of a refusal.
- If the browser's 5 MB for text is full, an update that changes pins is refused.
- Apps that an older version of the page saved are used until you open others or choose the sample. After
  that, any that an older version saves can only be stand-ins.

### When the saved apps can't be read

Other apps then *stand in* for yours. They're an older version's, if the browser's database fails while
those are still there. Otherwise they're the sample's, with a warning.

- The empty categories can't be deleted, and the page says so in place of the lists. It tries to read
  your apps again each time that you ask, and deleting works once it has, or once you've opened others.
- The findings are about the apps shown, and you can still delete a category by hand.
- While the sample stands in, a file that you open replaces your apps with no review, even if the failure
  would have passed.

### Other tabs

Tabs share one outline and one catalog. A change is refused if another tab has saved an outline that this
one hasn't shown yet. Deleting the empty categories is also refused if it has saved other apps, and the
page then says so and shows the new lists. After a tab is closed in the middle of an update, the next
update waits five seconds for it. There are two limits.

- **Two tabs that save at nearly the same moment may both report success.** If both save the outline
  within a few milliseconds, one change may be lost. If both accept updates, both then show the second,
  which was reviewed without the first, and the first file's apps are gone. If one deletes the empty
  categories as the other accepts an update, an app may miss the category that its review showed.
- **If the browser's 5 MB for text is full, other tabs only show new apps after a reload.** If one still
  shows the sample, a file that's opened there replaces your apps, with no review and no warning.

## The proofs and tests in detail

    stet prove          # proves the claims
    stet test --scripts # runs the tests, which need Chromium

The rules below are **proved** for every outline and catalog, and most are in site/src/rules. They
share three gaps.

- They're about what's worked out. That the page hands them the right outline and apps, and then draws
  and saves their answers, is only tested. So are the names that it gives the shelves, though
  working one out is proved never to panic (`shelf_name`, `full_name`).
- They start from each app's tags and words. Reading those from a file, cutting a description into
  words, ignoring case and telling whether an app has a term are only tested.
- They don't rule out any other panic, or running out of memory.

### Where apps live, and finding them

- **Each app has exactly one home.** It's a category that exists, or the root, and the shelves'
  counts add up to the number of apps (`Outline.home_of`, `Shelving.new`).
- **An app that isn't pinned takes the first matching child at each level,** and stays with the parent
  when no child accepts it (`Tree.route`, `Condition.accepts`).
- **An app's explained path is the one that its tags and words give it,** leaving aside any pin. Each
  level names the children that refused it, the one that took it, and the later ones that would have
  (`explain`). The wording of the reasons is only tested.
- **An app whose whole name you type comes before any that has another name.** It's only left out if the
  list is full of apps of that name, and the search then reports more (`search`). The other matches,
  their order and the exact number left out are only tested.

### Editing the outline

- **A pinned app stays put** through adding, editing, moving, splitting and deleting categories. The
  only edit that moves it is pinning or unpinning that app (`Outline.after`). An update's rules are below.
- **An edit does what it says, and nothing else.** Adding and splitting put new categories last,
  editing sets the name and the condition, a move lands at its place, and deleting takes just that
  branch, or just the categories named. The other siblings keep their order, and no other pin changes,
  nor the limit (`Outline.after`). The names that a split gives, and turning a drag into a place, are
  only tested.
- **The outline refuses an edit just when** it names a missing category, would edit, move or delete
  the root, moves a category into its own branch or to a place that doesn't exist, deletes a branch with
  a pin, or deletes a category but leaves its child (`refusals_have_reasons`). The page also refuses
  edits while an update is being saved, or if another tab got there first.
- **Saving a form never overwrites a name or a condition that was changed after the form opened**
  (`Draft.change_to`).
- **No edit makes a cycle, an orphan or a pin to a missing category** (`Tree`, `Outline`).
- **A preview lists exactly the apps whose homes would change,** each once, with the shelves that it
  would go from and to. "Would arrive" and "would leave" count those that cross into and out of the
  branch (`Preview`). The findings that it foresees are only tested, apart from comparing them with the
  present ones (`FindingChanges.between`).
- **Working out matches ahead of a drag doesn't change them** (`Answers`). That a drag is no slower with
  longer descriptions is only tested.

### Findings and empty categories

- **Every app that a category loses to an earlier sibling is found, at any depth.** Each unpinned app
  that reaches a category's parent and meets its condition is counted once, for that category or for
  the sibling that takes it (`intakes`, `thefts_add_up`, `victims_of`).
- **The starved and the crowded are exactly those defined above** (`starving_is_found`, `findings`).
  A category that's said to match nothing has no app in its branch, and loses none to a sibling
  (`unmatched_is_unused`). That every category that matches nothing is reported, here or in a review,
  is only tested, as is the findings' order.
- **The categories listed to go are exactly the empty ones that have no reason to stay.** Every other
  empty one is listed as staying, with a reason that's true (`Sweep.new`). The lists' order and numbers,
  and which reason is given if there are several, are only tested.
- **Deleting the empty categories takes all of those listed and no other, and moves no app or pin.** The
  rest keep their names, conditions and order (`sweep_is_kept`). Both rules are about the apps that the
  page shows.
- **Apps that only stand in for yours never pass the check that comes before deleting,** or before an
  update, and nothing passes it while the browser's database fails (`catch_up_from`). That a
  damaged file makes the apps shown count as stand-ins, and that a failed check stops the deletion, are
  only tested.

### Suggested splits

- **A suggested split gives exactly the counts that it promised,** pins included, and moves no app
  from another shelf (`suggest`, `promise_is_kept`).
- **Accepting a suggested split starves no category,** new or old (`advice_starves_nothing`).
- **A split is suggested just when some tag divides the shelf, and wouldn't be starved if it were added
  alone.** A tag divides a shelf if an unpinned app there has it, some app there lacks it, and you
  haven't left it out. There are at most three offers, in the order given above, and each has from 1
  to 12 such tags (`suggest`, `starving_is_foreseen`, `is_divisible`). That the search finds even
  splits, goes as far as 12 and leaves no shelf empty is only tested, as is the reason that the page
  gives for offering nothing.

### Reviews and saving

- **Every app, old or new, is in exactly one of a review's groups.** It's the group defined above, with
  the right shelves and edited parts (`compare`, `Review.members`). The reason for a move and the lists'
  order are only tested.
- **Accepting gives each app the home that the review worked out for it** (`review_is_kept`). The review
  lists every shelf whose count would change, with both counts, and just the findings that would appear
  or clear (`Forecast.new`). This assumes that no other tab changes the outline as the update is saved.
- **A pinned or kept app stays put through an update, and no pin changes unless you choose so.** Each
  choice does just what it says, and no app is handed two pins (`review_is_kept`, `Review`,
  `Review.next_outline`). A choice is left out only if it doesn't apply, or if its new app has been
  handed another pin (`Review.new`).
- **An update's pins take effect only with its own file of apps,** and are then the ones that were
  chosen, unless another tab has deleted their category (`SavedOutline.settle`, `PinChanges.between`,
  `Outline.with_pins`). That an update or its Undo is never half saved also depends on the order of the
  browser's writes, and is only tested.
- **The page only says that apps are sorted after the browser has said that a file is on disk**
  (`open_apps`). That the file has all of them, that a refusal keeps the old apps, and that the same
  goes for an accepted update, is only tested.

### Other checks

The compiler checks who may save what (app.stet and package.stet). Only the Files dialog calls
`replace_outline`, and only a review's Accept calls `accept_update`. Any other change that's made to the
outline is an Undo, a Redo or a call of `edits.apply`, which uses `Outline.after`. Only `confirm` turns the
list of empty categories into a change, which it can only save by `apply_to_shown_apps`.

Some rules are **checked at run time.** An outline from a file or from storage is checked for cycles,
orphans and pins to missing categories as it's read, and a file of apps for repeated ids. Each save
checks that no other tab has changed the outline, apart from in the last few milliseconds.

The rest is **only tested**, in three ways.

- Generated tests compare routes, runs of edits, findings, the empty categories, the reasons for moves
  and Undo's steps with slow, plain versions. Others draw awkward names, tags and apostrophes.
- Page tests use the controls, and read back the figures, bars and dots of catalogs that were sorted by
  hand. One follows the example above.
- The scripts in test/ give the built page 3,000 descriptions of 4,000 characters, and time a drag. They
  also kill the browser, and refuse or stall its writes or break its database while another tab acts.

## The code

The page is in site/src, and most files have their tests beside them.

| Folder | What it has |
|-|-|
| rules | Plain functions and their claims, with the longer lemmas in proofs |
| state | The vars. catalog.stet has what's shown, edits.stet and history.stet change it, and saving.stet keeps it in step with the browser's storage |
| views | The parts of the page |
| sample | The made-up catalog |
| testing | The helpers and catalogs that tests share |

The page uses Stet's look, tree_view, data_table, panes, undo, uploads, icons and widgets. It leaves
four parts that nearly fit:

- tree_view's `Movable` and `Sortable` only report a move at the drop, and a preview needs each place
  on the way. So the outline is built from their pieces: the tree's rows, `dragging` and `move_by`.
- `filters` compares single values in a typed language. Volunteers here pick from lists of tags and
  words, which is `MultiSelect`'s job, and the proofs need to see inside a condition.
- `diff_view` marks the changed words of a document. A review only says which of an app's parts
  changed, in one row of a list that may have 3,000.
