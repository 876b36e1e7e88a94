# Reviews

## 2027-01-08, at c25de4c

One bug was found. Everything here was seen on the built page, in Chromium.

### Bug: going on with a draft in an older tab wipes out later work on it

In one browser:

1. In tab A, press Desks and Make a desk, and put a pin on A1.
2. Open the game in tab B, and do nothing there.
3. In A, put pins on A2 and A3, title the draft "Keep me", press Leave, and close the tab.
4. In B, press Desks and Go on with my draft. Change nothing.
5. Open a new tab, and press Desks and Go on with my draft.

**Right answer.** The new tab has "Keep me", with three pins. README.md says that Leave keeps the
draft, that Desks asks before another takes its place, and that a new tab has the one last changed.
Nothing was changed in B, and nothing was discarded.

**What it did.** B shows the draft as it was at step 2, titled "My desk" and with only the pin on
A1. So does a reload of B, and so does the new tab. A new tab would still have found the later work
before step 4, but after it that's gone, with no warning. A best trial delivered in A goes with it.

### For the owner to decide

README.md allows each of these, but each loses something.

1. **Only one draft outlasts its tab.** Open tabs A and B. Make a draft in A, press Leave, and close
   A. B doesn't offer that draft, and Make a desk there asks nothing. One change in B replaces it for
   good, and if that change is undone, a new tab has no draft at all. Saving B's desk also leaves
   none. Should B offer A's draft, or ask first?
2. **With storage full, a Save that fails also drops the kept draft.** Lay out a desk, fill the
   storage, and save. The page says that the desk lasts only until a reload. After one, there's
   neither desk nor draft, though the draft had been safely kept. Should it stay until a Save works?
3. **With storage full, an edit that fails still costs the old desk its best result.** Deliver one of
   My desks, change its layout, give it a longer title, fill the storage, and press Save and Save
   anyway. After a reload the old layout is back, without its best result.

### What was tried, and held

- Pars of 235 random desks, opened by link, against a search written for this review. All agreed,
  including 21 that can't be delivered. Another 57 were too large for that search to check.
- 80 random unfoldings against the same model, with reloads among them: what's refused, where the
  erasers and the cube end up, and whether each stamp is in place.
- A 10 by 7 mat with six stamps and eight erasers, delivered in par by hints of at most 1.1 s each.
  A desk on which the search gives up, in the maker and by link, in about 3 s. Twenty quick changes
  to it didn't hold up the answer.
- Trials by mouse, touch and keyboard. Double clicks on Try it and both ways back, at five window
  sizes. Keys behind a dialog. Good and cut-short links during a trial.
- Six sizes of mat in eight windows, from 320 by 568 up. The middle of every square could be tapped.
- Titles with markup, emoji, control characters, and 40 and 41 characters. Sharing from a site in a
  subfolder. Making and trying a desk while offline, and with storage blocked.

No other browser was tried, nor a real phone, nor the sound.

## 2027-01-08, a second look, at d3f40a1

One more bug was found, which needs an odd address. The code hasn't changed since the review above,
so its bug and its questions stand. Everything here was seen on the built page, in Chromium.

### Bug: where the address has a doubled slash, a link opens a dialog that can't be closed

Serve site/dist at the top of a site, from a server that takes `//` for `/`, as Python's does.

1. Open the game with one slash too many after the site's name, so that its path is `//`. It plays
   as usual.
2. Press Desks, Make a desk, Save and Share. The link that's given has `//#desk=` in it.
3. Open that link in a fresh browser.

**Right answer.** "My desk" starts and can be played, and the link leaves the address. README.md says
that a link the page gave opens as its desk, and that a reload doesn't open it again.

**What it did.** The desk is added, but behind "Working out the par of “My desk”…", which was still
there after 15 s. Cancel, Escape and a click outside do nothing, so the game can't be reached.

- A reload gets past it, but the link stays in the address. Delete the desk and reload, and the desk
  is back, and so is the dialog.
- If that link is cut short, "This link is damaged" can't be closed, even after a reload.
- A good link sticks in the same way after a query with a backslash in it, as in `/?a=b\c|d#desk=…`.

### What was tried, and held

- 1,108 hints partway through random journeys on 144 random desks, open and closed, against a search
  written for this review. Every count agreed, as did the 8 that said it can't be delivered.
- What the maker says of 63 random desks that can't be delivered, against the same model. It named
  just the right 81 stamps, and the right turns for the 50 that can be cured.
- 547 large, crowded desks with eight erasers, by link. The search gave up on 20, and none took over
  about 6 s. On the 13 slowest that had a par, following the hints delivered in par.
- Links by way of index.html, with a query, with `=` escaped, in a folder with a space and an accent
  in its name, and on a slow network. One with a full stop or `?utm=1` after it is called damaged.
- A link that arrives during each question, Share or How to play. The browser's Back and Forward,
  including back to a page that slept while another tab earned stars.
- A desk that's edited, and one that's deleted, while another tab plays it. Undo of a Restart after
  a trial. A new title on a desk that's under way. Undo of each change to a stamp.
- Double clicks on Leave and Delete, and Enter held down on Delete.
- Titles typed in the middle, through an input method, and with half an emoji. Dark mode.
- 300 saved desks, listed in 1 s. A journey of 80 foldings, reloaded, partly undone and delivered.
- 4,400 random clicks, taps, drags, keys, links and reloads, many during a fold. None raised an error.

No other browser was tried, nor a real phone, nor the sound.
