# The Unfolding Traveler

This is a puzzle for the browser, in which a paper cube has to cross a cluttered desk and reach an
envelope. The cube can't roll. It travels by opening out flat and closing up again somewhere else.

- A **net** is a flat shape of six squares that folds into a cube. There are eleven, and the page
  calls them shapes. One square stays under the cube as it opens, and the other five are its flaps.
- A **folding** is one move. You open the cube into a net, and then close it around one of the
  flaps.
- A desk's **par** is the fewest foldings in which the cube can be delivered there.

Pins block the flaps, erasers get shoved aside, and stamps stick to the flap that lands on them. You
deliver the cube by closing it on the envelope, with each stamp on the face of its own color. The
game has twelve desks, and you can make more and send them to friends as links.

## Run it, and deliver your first desk

You need Stet, and Node 22.15 or later. Run this, and open http://127.0.0.1:8080.

    stet run --watch

The first desk is First Post, which has the cube on B4, the envelope on H4, and a par of 2. A square
is named by the letter and the number along the mat's edges.

1. Click F3. The mat previews a net, the Bolt, that reaches it.
2. Press **Unfold**, and the cube opens.
3. Click F3 again, and the cube closes there. That was one folding.
4. Click H4, press **Unfold**, and click H4 again.

The page says "Delivered!" and "2 foldings. It can't be done in fewer." You've earned three stars.
If you get stuck on a later desk, press **Hint** or **Undo**. **How to play** lists the keys.

The page is HTML and SVG, written in Stet. Stet's pages are experimental, and this one has only been
tried in Chromium.

## What's proved

`stet prove` proves these for every input. They're about the game's rules, and not about the page.

- **Shapes.** Open paper is always six hinged squares that fold to six different faces. Every
  offered shape opens, however it's turned, flipped or slid, and however the cube stands. Whichever
  square stays put, the faces are in the same places, and the cube is never inside out.
- **Stamps.** A stamp sticks to the face that covers it, pointing as it did on the desk. No later
  move changes its face, or the edge that it points to.
- **Refusals.** An unfolding is refused exactly when a flap would cover a pin, hang off the mat or
  push an eraser into a pin, and the reason that's given is true.
- **Erasers.** Each flap in turn pushes just the unbroken row in its way, by one square. An eraser
  never vanishes, or ends up on a pin, on another, or under the cube or the paper.
- **Closing and delivery.** The cube can close around any flap, and nowhere else. It's delivered
  exactly when it's closed on the envelope with every stamp as requested.
- **The score and the desk.** A journey starts as its desk is laid out. Each unfolding adds one to
  the count, closing adds none, and neither changes the desk. The envelope and the stamps are never
  on a pin or off the mat, and all twelve desks start tidy.
- **Hints and par.** A way that the search finds really delivers the cube, in the number of foldings
  that it gives. The search for a par never gives up on a desk without erasers.
- **The search's shortcuts.** A wrongly stuck stamp rules out a delivery. Two unspoiled journeys
  play out alike once the closed cube, the erasers on the mat and the stamps picked up are the same.
  Taking the erasers away never forbids a move, or changes what it does to the cube and the stamps.
- **Making.** Every draft, and every desk that's read from a link or from storage, keeps to the
  rules for a mat's size and what's on it. A layout is refused only if it breaks one. A change does
  just what it says, and covers up or cuts off nothing. The desk that's played has just the layout's
  things.
- **Bests.** No best is read as being below the par that it's read with. Recording a trial leaves
  its layout with the lower of the new result and any old one that isn't below the par, and changes
  no other layout's. A trial never gets a kept journey or best result, as a desk does.
- **Choosing a draft.** A tab with unsaved work of its own is offered that, or a later version of
  it. The browser's draft is offered unless the tab's own is the same, or has changes that it lacks.
- **Writing and reading.** A journey that's under way, a draft, a saved desk and a link each read
  back just as they were written. A link that's cut short is refused. A damaged journey never reads
  as a position that the rules couldn't reach, and gives all of its text's moves or none.
- **Whose journey it is.** The name under which one of My desks keeps its journey and best result
  differs for each id and layout.

It isn't proved that a search always ends, or that the page never stops with an error. A few things
are checked as it runs, such as that a new journey's desk is tidy.

## What's only tested

- **That your work is kept** is only tested, as is all that goes into the browser's storage and
  address. The tests cover reloads, several tabs, damage, full and nearly full storage, odd
  addresses, and what an earlier version kept. Three tabs also work on drafts at random, beside a
  plain account of the rules. That checks what counts as later, as saved and as a tab's own.
- **All that the page draws and says** is only tested, as is what a click, a drag or a key does.
  That covers playing, hints, making, trials, sharing, phones and reduced motion. It includes that
  each desk gets a name in storage that no other has, and that a par, a journey or a best is read
  and saved for the right layout.
- **That no way is shorter than a hint's or a par,** and that "can't be delivered" is right, are
  compared with a second, plain version of the game, which has its own search. So are the pars of
  the twelve, which are written by hand, and the stamps that can never go on, with their cures.
  These tests also check that the search uses its shortcuts and its chart rightly.
- **The definitions that the proofs trust** are tested. They say which face a crease leads to, which
  way is upright, where the mat ends, in what order flaps land, and which move a saved or hinted
  step stands for. They're checked against hinges bent in space, the plain game or worked examples.
- **That the eleven nets are all that there are** is tested by trying every shape of six squares.
- **That the maker refuses no good change,** and that a copy of a desk matches it, are tested.
- **A search that gives up** is tested with a small limit or by stopping it, and not on the page.

The limits on time were only measured by hand, in Chromium on four cores. The hardest hint that's
known took 2.2 s. The slowest search for a par took 7 s and about 300 MB. A slower device takes
longer. The tests play the sound, but nobody has listened to it.

## The rules

This is the only full list of the rules. Those that are marked **Always** must always hold, however
the game is changed. The others say what it does today.

A *journey* is the moves made so far on a desk. A *layout* is a desk's mat and the things on it. A
*draft* is a desk that's being made, a *trial* is a play of a draft, and *My desks* are those that
you've saved or been sent.

### Folding

- **Always:** Every offered shape really folds into a cube.
- **Always:** An unfolding is refused if a flap would cover a pin, push an eraser into one, or hang
  off the mat.
- **Always:** The cube can't close around the square that it opened from.
- **Always:** Flaps land nearest first. Each pushes the row of erasers in its way one square, in the
  direction that it opens. An eraser can be pushed over a stamp or the envelope, or off the mat.
- **Always:** A stamp sticks for good to the first flap that lands on it, even a wrong one, and
  keeps its face and its orientation through the fold. One with an arrow has to be upright on its
  face.
- **Always:** A desk starts tidy. Its pins are on the mat. The cube, the envelope and each stamp
  have a square of their own there, with no pin. No eraser is on a pin, on another, or under the
  cube.
- You pick a shape, or click a square to aim at it, and click again for the next way. You can also
  turn or flip the shape, or drag it with a mouse. The mat previews what would happen.

### Journeys

- **Always:** A journey that comes back is just the one that was left, and nothing saved can lead to
  a position that the rules couldn't reach.
- The browser keeps each journey that's under way, and the list of desks marks those. A desk opens
  where it was left, and Undo still goes back to its start. A delivered desk starts afresh.
- Only the moves are kept, and they're played again by the rules. If they're damaged, or one is
  refused, that desk starts afresh and nothing else is touched.
- A reload opens the desk that the tab was on, and a new tab opens the one that was last played.
  Just after a delivery, either opens the first undelivered desk.
- Undo takes back a Restart, until a reload or a change of desk. A Restart at the start does
  nothing.
- Tabs on different desks don't disturb each other. Of two on one desk, the last to move is kept.

### Stars and best results

- **Always:** A journey or a best result belongs to its own desk and layout, and never turns up on
  another. That holds even while a tab plays on with a layout that another tab has replaced.
- **Always:** No best that's shown is below the par. A kept best result or best trial that's below
  it counts as none, earns no stars, and gives way to the next delivery.
- Par earns three stars, up to two more foldings earns two, and any other delivery earns one. Undo
  and Hint are free. The browser keeps your best results, and only the twelve count toward the 36
  stars.

### Hints and par

- **Always:** A way that a hint shows really delivers in the number of foldings that it says, and
  none is shorter.
- **Always:** A hint never says that the cube can't be delivered when it can.
- **Always:** A desk's par can be reached and can't be beaten, whatever a link says.
- A hint shows the next move, and how many foldings are still to come, with the paper open or
  closed.
- The maker works out the par after each change to the layout, while you go on editing, or says that
  the desk can't be delivered. Only a desk with a par can be tried, saved, played or shared.
- If a stamp could never go on as requested, even without the erasers and the other stamps, the
  maker names it, and says which ways of pointing it would cure that.
- A hint should take three seconds at most, though a hard position on one of My desks can take as
  long as a par. A par takes three seconds at most for a copy of one of the twelve, and thirty for
  any desk.
- Either search may give up, and then says how many foldings it would take at least. It does so
  after a fixed amount of work, so every device gets the same answer. The search for a par never
  gives up on a desk without erasers, and no position on the twelve is known to make a hint give up.

### Making a desk

- **Desks** offers a blank mat, or a copy of any desk. The twelve never change.
- You pick a tool, and click or tap a square, or use the arrow keys and Enter. **Select** takes a
  thing, to move it with a second click or to change a stamp. A mouse can also drag a thing.
- A mat is 4 to 10 squares wide and 4 to 7 high. It's resized at its right and bottom edges, but
  never so as to cut something off.
- A square holds one thing. There's one cube, standing as it always starts, one envelope, at most
  eight erasers, and at most one stamp for each face. You choose a stamp's color, which way it
  points, and whether it must go on upright.
- A change that breaks these rules is refused, with the reason. Every change can be undone, until a
  reload. A spell of typing is one change.
- A title has 1 to 40 characters, and needn't be unique. Spaces at its ends are dropped, and a
  character is a Unicode code point. Any title can be typed, but only a good one can be saved.

### Drafts

- **Always:** Looking at a draft, in any tab, never loses work. The browser keeps the draft that was
  last changed, and neither opening one, a reload nor a trial that betters nothing replaces it.
- A draft survives a reload, and **Leave** keeps it too. Desks then offers to go on with it, and
  asks before another takes its place. A draft that's had a trial delivered counts as changed.
- A tab with no unsaved work of its own offers the browser's draft in the same way. Only looking at
  a draft doesn't make it a tab's own.
- If a tab's draft has been carried further in another, **Go on with my draft** and a reload open
  the later work, with its best trials and nothing to undo. If it's been saved there, it's no longer
  offered. A draft that's on the screen doesn't change by itself.
- Where two tabs each hold changes that the other lacks, each goes on with its own, and only the
  last changed outlasts its tab. Desks then asks only about the tab's own, and a change in a maker
  that's already open never asks.
- A tab that has worked on a draft still holds it after it's discarded in another.

### Trials

- **Always:** A trial is played by the same rules as any other desk.
- **Always:** After a trial, the draft is just as it was left. So is its Undo history, unless there
  was a reload.
- **Try it** plays the draft from the start, and an unfinished trial isn't kept. A draft with no
  good title is called "My draft". A trial is marked as one, has no link, and adds nothing to My
  desks.
- **Back to my draft** returns to making at any point, and so does a reload. Choosing a desk, or
  opening a good link, also ends the trial, and keeps the draft as Leave does.
- The desk that was being played waits just as it was, even if it's the one that's being edited.
- The best trial of a layout is kept with the draft, and is shown beside the par once that's known.
  A change to the layout hides it, and coming back, by Undo or by hand, shows it again. A new title
  keeps it, and Undo never takes it back.
- A new draft has no best trial, even if it's a copy or an edit of a desk that has a best result.

### My desks

- **Save** starts the desk. My desks are listed after the twelve, and play like them.
- Saving a different layout drops a desk's journey and best result, after a warning. A new title
  alone keeps both. Deleting a desk asks first.
- Saving makes that layout's best trial the desk's best result, with its stars. If the desk keeps a
  best result that it already had, the lower of the two stands.
- Two tabs don't wipe each other's desks. Of two that edit one desk, the last to save is kept.
- A damaged desk is left out of the list, and doesn't harm the others.

### When the browser can't save

- **Always:** A Save that fails loses nothing that was already kept.
- A Save fails unless there's room for both the desk and its best trial. Desks then goes on offering
  the draft, even an untouched copy, and saving it again makes no second desk.
- The page says when a desk couldn't be saved. It can still be played and shared until a reload, and
  then any older version of it is back, with its journey and best result.
- The page also says when a change to a draft or a best trial couldn't be saved. What was kept
  stays.
- A journey lasts until a reload. Its desk then starts afresh, and not from an older move.

### Links

- **Always:** A link that the page gave opens as just that desk, with the same par, however slow the
  device is. So a later version has to go on reading rules/link.stet's format, and its search
  mustn't give up on a desk that this one's settles.
- A saved desk's link holds its layout and title, and needs no server. It's the page's address and
  113 to 325 more characters. It has no par in it, so that's worked out again when it's opened.
- Opening it starts that desk and adds it to My desks, even in a tab that already shows the game. If
  one there has the same title and layout, that one opens instead, where it was left.
- If a link is cut short, breaks the rules for making a desk, or holds one with no par, the page
  says so and changes nothing.
- Good or bad, a link then leaves the address, so a reload doesn't open it again. That holds at any
  address where the game runs, and the rest of the address stays as it was.

### Small screens

- In a short, wide window, such as a phone held sideways, the mat stays in view beside the controls,
  while the shapes and the stamps scroll. Short is up to 540 px, or 640 if it's at most 960 wide.
- On a phone held sideways, a trial's mark and its way back stay above the mat.
- On a phone held either way, the maker's mat stays in view while the rest scrolls.

## The code

    stet prove          # proves the claims
    stet test           # runs the tests, a few of them in Chromium
    stet test --scripts # also runs those in test/, on the built page
    stet release        # writes the site to site/dist

In the code, a desk's layout is a `Design`, and a `Layout` is a net that lies around the cube.

| In site/src | What it has |
|-|-|
| rules/ | The game, with no vars or views. Start at journey.stet. The desks are in levels.stet, and the plain version of the game is in model.tests |
| rules/solver.stet | The search for a hint. scout.stet looks for walls first, and chart.stet guides it |
| rules/design.stet | A desk as it's made. par.stet works out its par, and link.stet writes it down |
| rules/drafts.stet | A draft, whose best trials are in trials.stet. holding.stet chooses between a tab's and the browser's, and lineage.stet tells later work from other work |
| picture/ | Where the paper is in space, and how each thing is drawn |
| game.stet | The state of play, which the views show and act on. It's a `Sitting`, from rules/sitting.stet, which waits during a trial |
| journeys.stet, records.stet, shelf.stet | What the browser keeps of journeys, best results and My desks |
| made_desks.stet | Saving and deleting one of My desks. share.stet gives its link, and arrival.stet opens a link |
| maker/ | The screen on which a desk is made. draft.stet changes the draft, tab_draft.stet says which one the tab holds, and kept_draft.stet stores it |
| helpers.tests | The helpers that the page tests share |

The dialogs and the maker are downloaded after the first screen, and a par is worked out in a
worker.

The page uses Stet's look, icons, dialog, shortcuts and extra/undo. It leaves out toasts and
tooltips, because one status line says what a move would do before it's made, and works by touch
too. It leaves out extra/zoomable, because that takes the drags, double clicks and arrow keys that
aim a shape, and extra/sortable, because that orders lists and doesn't put things on squares.
