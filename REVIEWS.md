# Reviews

## 2027-01-09, of 336ca68

I read the rules, the state and the views, and drove the built page in Chromium. I found three bugs.

These worked: listing, deleting, pressing Delete twice and Undo on the ticket's outline; its case 5 in
two tabs; a gone app's pin; a review of 31 changed shelves at both of the ticket's sizes; a split's and
a drag's counts; a full browser store; ragged, tab-separated and formula-like CSV; cut-short and cyclic
outlines; and deleting 993 of 1,000 categories over 3,000 apps (0.4 s to list, 0.2 s to delete).

### Bugs

**1. If the saved apps can't be read as the page loads, deleting the empty categories takes full ones.**

- *Input.* Open these apps, with the categories Bees (#bees), Bees › Honey (the word "honey") and
  Knitting (#knitting). Each shelf holds one app.

      id,name,description,tags
      a,Alder,Track hives,bees
      b,Birch,Weigh honey,bees
      c,Cedar,Count stitches,knitting

  Reload while the browser's database fails (`IDBDatabase.prototype.transaction` throws, as in
  test/sweep.mjs), or after cutting the saved apps.json short. The page warns, and shows the sample's
  apps under your outline. Press "Delete empty categories", and confirm.
- *Right answer.* Nothing is deleted. README.md says "Nor is anything deleted if the saved apps can no
  longer be read", and the ticket's empty category holds no app.
- *What it did.* It listed all three to go, and said "Deleted 3 empty categories." After a reload with
  the database working again, the three apps were back and unsorted, the outline was empty, and Undo
  was disabled, so the categories were lost for good.

**2. A category named "Unsorted" breaks the List, reviews and the apps' download.**

- *Input.* Press "New category", name it `Unsorted`, give it no condition, and save. That's a natural
  name for a leftovers category. An outline file with Games › Unsorted sets it off too.
- *Right answer.* The page works as it does for any other name, or else refuses the name. Nothing rules
  it out, and other names may be shared.
- *What it did.* It panics as soon as the name is typed ("Maximum call stack size exceeded"), but still
  saves it, so every later load says "Something went wrong". With the ticket's apps and outline:
  - The List is blank.
  - A review says "Moved 1" and lists no app, so there's no way to keep one. Accept is still offered.
  - The root's shelf has no label or count, and is missing from the shelves to pin an app to.
  - With Games › Unsorted, and some apps at the root, "Download apps" gives no file.

**3. An outline's file may give two tags as one term, which is accepted and never matches.** (Minor.)

- *Input.* Apps with the tags `game, ads`, `game, ads, tracking` and `game`, and this outline:

      {"tree":{"next_id":2,"categories":[{"id":1,"parent":0,"name":"Clean",
        "condition":{"none_of":[{"tag":"ads, tracking"}]}}]}}

- *Right answer.* It's refused. README.md says so of "a term that isn't one tag or one word", and commas
  separate tags, so no app from a CSV can have this one.
- *What it did.* It opened with no warning, and Clean took all three apps, including both with ads.

### For the owner to decide

I tried these gaps, which README.md names or allows. Each could hurt a user.

- **Deleting the empty categories while another tab accepts an update.** With the ticket's case 5 and
  the two presses at most 5 ms apart, both went through in 8 of 16 tries. The review had Dogwood going
  to Office, but Office was deleted, and both tabs reported success.
- **Two tabs saving the outline at the same instant.** Each added a category, and one was lost with no
  warning in 8 of 8 tries.
- **Opening apps while the saved ones can't be read** counts as opening over the sample. After a passing
  failure of the database, the file replaced the volunteer's own apps, with no review.
- **Words that a reader would call the same don't match.** "Fußball" missed "FUSSBALL", "izmir" missed
  "İzmir", and "象棋" missed "好玩的象棋游戏". A category that's empty for that reason can now be deleted
  with the rest.

## 2027-01-09, of 73c383f

A second review of the same code, which looked where the first didn't. I drove the built page in
Chromium, and found four bugs. Only the first two are likely to be met. The three above are still open,
and a suggested split sets off the second of them too, if it uses the tag "unsorted".

These worked: about 500 random edits and updates, with drags by the mouse and moves by the keys, and
about 350 runs of Undo and Redo among them, where each preview, promise and shelf agreed with a plain
model; a tab that was frozen, or left and come back to, while another changed the apps; Escape, and
closing the tab, in the middle of accepting; odd limits; ids such as `__proto__`; an outline 150 deep;
and 3,000 apps with 30 tags and 500 words each (3.5 s to open, 2 s to suggest a split).

### Bugs

**1. Opening apps drops the apostrophe from "'90s", which renames an app and can misfile it.**

- *Input.* One category, Nineties (#'90s), and these apps:

      name,description,tags
      '90s Trivia,'80s and '90s hits,"'90s, quiz"
      Pop Quiz,Name that tune,"quiz, '90s"

- *Right answer.* Both apps have the same tags, so both are in Nineties, with their text as written.
  README.md says that tags' order doesn't count.
- *What it did.* With no warning, the first became "90s Trivia", with the description "80s and '90s hits"
  and the tag #90s, and stayed in Unsorted. The download has the changed text, and finding "'90s Trivia"
  says "No app has that name." An update that only swapped that app's two tags listed it as moved:
  "It gained #'90s".

**2. "Find an app" can't find an app by its exact name, if 12 earlier names begin with it.**

- *Input.* Apps named "Chess 1" to "Chess 12", and then one named "Chess". Type `Chess`, and press Enter.
  Names such as Notes or Calculator would do the same in a catalog of 3,000.
- *Right answer.* Chess is among the matches. There's nothing more to type, and README.md offers finding
  an app as the way to read its path and pin it.
- *What it did.* It listed the other 12, with no sign that there were more, and Enter opened Chess 1.
  The List does have the app.

**3. A file of apps can be refused without a word.** (Minor.)

- *Input.* Over the sample, open a CSV, and press Escape while it's being stored. Then let the write
  fail (stall it and abort it, as test/sweep.mjs does).
- *Right answer.* The page says that the file wasn't opened, as it does if the dialog is still open.
  Escape doesn't cancel: if the write succeeds, the page goes on to say "Sorted 4 apps."
- *What it did.* It kept the sample, and said nothing.

**4. The emoji ℹ️ doesn't end a word.** (Minor.)

- *Input.* A category for the word "chess", and an app described as `Play chessℹ️`.
- *Right answer.* The category takes it. README.md says "An emoji ends a word".
- *What it did.* The app stayed in Unsorted. The same with ♟️, 🅿️ and Ⓜ️ worked.

### For the owner to decide

I tried these gaps, which README.md names or allows, apart from the last. Each could hurt a user.

- **A replaced outline can be lost, though the page promised Undo.** "Replace your outline?" says that
  Undo brings it back "until you leave this page or change the outline in another tab". I replaced mine,
  accepted an update and went back to the sample apps, all in one tab. Undo was then disabled.
- **If the browser's 5 MB for text is full,** a second tab goes on showing the sample after the first has
  opened your apps. A file opened in that tab then replaced them, with no review and no warning.
- **Redo can delete a category that's no longer empty.** I deleted the ticket's empty categories and
  pressed Undo, and another tab's update then put Dogwood in Office. Redo deleted Office, with no message.
  README.md says both that another tab's change ends the history, and that edits can still be undone.
- **Two tabs accepting different updates at the same instant** both said "Updated the apps." in 8 of 8
  tries, and one file's apps were gone.
- **The search for a split can miss one that fits.** With 1,536 apps in 12 genres of at most 140, and 20
  other tags on 5% to 15% of them, the best offer left 191 on the shelf, over the limit of 150. Splitting
  by genre would have fitted. In eight other catalogs like it, the first offer fitted.
- **Undo keeps only 200 steps,** which neither README.md nor the page says. "Keep all" can pin thousands
  of apps at once, and deleting their category then takes an Unpin, and a step, for each.
