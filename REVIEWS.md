# Reviews

## 2027-01-09, of 336ca68

I read the rules, the state and the views, and drove the built page in Chromium. I found three bugs.

These worked: listing, deleting, pressing Delete twice and Undo on the ticket's outline; its case 5 in
two tabs; a gone app's pin; a review of 31 changed shelves at both of the ticket's sizes; a split's and
a drag's counts; a full browser store; ragged, tab-separated and formula-like CSV; cut-short and cyclic
outlines; and deleting 993 of 1,000 categories over 3,000 apps (0.4 s to list, 0.2 s to delete).

### Bugs

**1. If the saved apps can't be read as the page loads, deleting the empty categories takes full ones.**

- *Input.* Open these apps, with the categories Bees (#bees), Bees › Honey (the word "honey") and
  Knitting (#knitting). Each shelf holds one app.

      id,name,description,tags
      a,Alder,Track hives,bees
      b,Birch,Weigh honey,bees
      c,Cedar,Count stitches,knitting

  Reload while the browser's database fails (`IDBDatabase.prototype.transaction` throws, as in
  test/sweep.mjs), or after cutting the saved apps.json short. The page warns, and shows the sample's
  apps under your outline. Press "Delete empty categories", and confirm.
- *Right answer.* Nothing is deleted. README.md says "Nor is anything deleted if the saved apps can no
  longer be read", and the ticket's empty category holds no app.
- *What it did.* It listed all three to go, and said "Deleted 3 empty categories." After a reload with
  the database working again, the three apps were back and unsorted, the outline was empty, and Undo
  was disabled, so the categories were lost for good.

**2. A category named "Unsorted" breaks the List, reviews and the apps' download.**

- *Input.* Press "New category", name it `Unsorted`, give it no condition, and save. That's a natural
  name for a leftovers category. An outline file with Games › Unsorted sets it off too.
- *Right answer.* The page works as it does for any other name, or else refuses the name. Nothing rules
  it out, and other names may be shared.
- *What it did.* It panics as soon as the name is typed ("Maximum call stack size exceeded"), but still
  saves it, so every later load says "Something went wrong". With the ticket's apps and outline:
  - The List is blank.
  - A review says "Moved 1" and lists no app, so there's no way to keep one. Accept is still offered.
  - The root's shelf has no label or count, and is missing from the shelves to pin an app to.
  - With Games › Unsorted, and some apps at the root, "Download apps" gives no file.

**3. An outline's file may give two tags as one term, which is accepted and never matches.** (Minor.)

- *Input.* Apps with the tags `game, ads`, `game, ads, tracking` and `game`, and this outline:

      {"tree":{"next_id":2,"categories":[{"id":1,"parent":0,"name":"Clean",
        "condition":{"none_of":[{"tag":"ads, tracking"}]}}]}}

- *Right answer.* It's refused. README.md says so of "a term that isn't one tag or one word", and commas
  separate tags, so no app from a CSV can have this one.
- *What it did.* It opened with no warning, and Clean took all three apps, including both with ads.

### For the owner to decide

I tried these gaps, which README.md names or allows. Each could hurt a user.

- **Deleting the empty categories while another tab accepts an update.** With the ticket's case 5 and
  the two presses at most 5 ms apart, both went through in 8 of 16 tries. The review had Dogwood going
  to Office, but Office was deleted, and both tabs reported success.
- **Two tabs saving the outline at the same instant.** Each added a category, and one was lost with no
  warning in 8 of 8 tries.
- **Opening apps while the saved ones can't be read** counts as opening over the sample. After a passing
  failure of the database, the file replaced the volunteer's own apps, with no review.
- **Words that a reader would call the same don't match.** "Fußball" missed "FUSSBALL", "izmir" missed
  "İzmir", and "象棋" missed "好玩的象棋游戏". A category that's empty for that reason can now be deleted
  with the rest.
