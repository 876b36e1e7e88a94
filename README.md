# The Unfolding Traveler

A puzzle in twelve desks, and any more that you make or are sent. A paper cube can't roll, so it
travels by opening into one of its eleven nets and closing around a different face. Get it to the
envelope in few foldings, with each stamp on the face of its own color.

    stet run --watch    # serves it at http://127.0.0.1:8080
    stet prove          # proves the claims
    stet test           # runs the tests, a few of them in Chromium
    stet test --scripts # also runs those in test/, on the built page
    stet release        # writes the site to site/dist

It's HTML and SVG, written in Stet, and needs Node 22.15 or later to build. Stet's pages are
experimental, and this one has only been tried in Chromium.

## Playing

1. Pick a shape, or click a square to aim at it. Click again for the next way. You can also turn
   and flip the shape, or drag it with a mouse. The mat previews what would happen.
2. Press **Unfold**.
3. Click the flap that's to stay put.

Undo and Hint are free, and **How to play** lists the keys. Par earns three stars, up to two more
foldings earns two, and any other delivery earns one.

In a short, wide window, such as a phone held sideways, the mat stays in view beside the controls,
while the shapes and the stamps scroll. Short is up to 540 px, or 640 if it's at most 960 wide.

### What's kept

- The browser keeps your best results, and each desk's journey that's under way. The list of desks
  marks those. A desk opens where it was left, and Undo still goes back to its start.
- A reload opens the desk that the tab was on, and a new tab opens the one that was last played.
  Just after a delivery, either opens the first undelivered desk. A delivered desk starts afresh.
- Undo takes back a Restart, until a reload or a change of desk. A Restart at the start does nothing.
- Only the moves are kept, and they're played again by the rules. If they're damaged, or one is
  refused, that desk starts afresh and nothing else is touched.
- A kept best result or best trial that's below its layout's par counts as none. It isn't shown,
  earns no stars, and gives way to the next delivery.
- Tabs on different desks don't disturb each other. Of two on one desk, the last to move is kept.
- Where the browser can't save, journeys last until the page is reloaded. That desk then starts
  afresh, and not from an older move.

### Hints

A hint shows the next move of a shortest way, and how many foldings are still to come, whether the
paper is open or closed. That should take three seconds at most. As a last resort it gives up, and
then says how many foldings any way would take at least. No position on the twelve is known to make
it do so. On one of My desks, a position that's hard to settle can take as long as a par does.

These times are from the built page, in Chromium on four cores. A slower device takes longer.

| Positions | Slowest hint |
|-|-|
| Desk 12 after Key to B3 and Glider to D3, which used to give up after 27 s | 0.5 s |
| 395 drawn from all twelve desks that can be delivered, over half of them open | 0.7 s |
| Hopeless ones, on desks 10 and 12 | 1.6 s |
| The hardest that's known, on desk 12 (`hardest_known` in hint.tests) | 2.2 s |
| The start of an open 10 by 7 desk with six stamps | 1.3 s |

The hardest was picked by a throwaway copy of the search, which counted its work from each of the 15
million closed positions that can be reached and delivered.

## Making a desk

**Desks** offers a blank mat, or a copy of any desk. The twelve never change.

1. Pick a tool, and click or tap a square. **Select** takes a thing, to move it with a second click
   or to change a stamp. A mouse can also drag a thing. The arrow keys and Enter work too.
2. For a stamp, choose its color, which way it points, and whether it must go on upright.
3. Once it has a par, **Try it** plays it without saving it.
4. Give it a title, and press **Save**. That starts it.

On a phone held either way, the mat stays in view while the rest scrolls.

- A mat is 4 to 10 squares wide and 4 to 7 high. It's resized at its right and bottom edges, but
  never so as to cut something off.
- A square holds one thing. There's one cube, standing as it always starts, one envelope, at most
  eight erasers, and at most one stamp for each face.
- A title has 1 to 40 characters, and needn't be unique. Spaces at its ends are dropped, and a
  character is a Unicode code point. Any title can be typed, but only a good one can be saved.
- A change that breaks these rules is refused, with the reason. Every change can be undone, until a
  reload. A spell of typing is one change.
- The draft survives a reload, and **Leave** keeps it too. Desks then offers to go on with it, and
  asks before another takes its place.
- If the browser can't save a change or a best trial, the page says so, and what it has kept stays.

### Drafts in several tabs

- The browser keeps the draft that was last changed. Opening a draft or reloading never replaces it,
  and nor does a trial that betters nothing.
- A tab with no unsaved work of its own offers that draft, and asks before another takes its place,
  as a new tab does. Only looking at a draft doesn't make it a tab's own.
- If a tab's draft has been carried further in another, **Go on with my draft** and a reload open
  the later work, with its best trials and nothing to undo. If it's been saved there, it's no longer
  offered. A draft that's on the screen doesn't change by itself.
- Where two tabs each hold changes that the other lacks, each goes on with its own, and only the
  last changed outlasts its tab. Desks then asks only about the tab's own, and a change in a maker
  that's already open never asks.
- A tab that has worked on a draft still holds it after it's discarded in another.

### Par

After each change to the layout, the page works out the par while you go on editing. It gives the
par, or says that the desk can't be delivered, or gives up and says how many foldings it would take
at least. A copy of one of the twelve takes three seconds at most, and any desk thirty. It never
gives up on a desk without erasers.

If a stamp could never go on as requested, even without the erasers and the other stamps, the page
names it, and says which ways of pointing it would cure that.

The search gives up after a fixed amount of work, and not by the clock, so every device gets the
same answer. In Chromium on four cores, a copy of desk 12 takes 0.3 s, and an open 10 by 7 mat with
six stamps 1.6 s. Of about 300 large desks with erasers, random or made to be hard, the slowest gave
up after 7 s, and took about 300 MB. A slower device takes longer.

### Trials

- **Try it** plays the draft from the start, as any desk is played. It needs a par, but no good
  title, and is called "My draft" without one. A trial is marked as one, has no link, and adds
  nothing to My desks. On a phone held sideways, the mark and the way back stay above the mat.
- **Back to my draft** returns to making at any point, and so does a reload. Choosing a desk, or
  opening a good link, also ends the trial, and keeps the draft as Leave does.
- An unfinished trial isn't kept, and each starts afresh. The desk that was being played waits just
  as it was, even if it's the one that's being edited.
- The fewest foldings of a delivered trial are shown beside the par, once that's known, and are kept
  with the draft. They belong to the layout that was tried. So a change to the layout hides them, and
  coming back to it, by Undo or by hand, shows them again. A new title keeps them, and Undo never
  takes them back.
- A new draft has no best trial, even if it's a copy or an edit of a desk that has a best result.
- A draft that's had a trial delivered counts as changed, so Desks offers to go on with it, and asks
  before discarding it.
- Saving makes that layout's best trial the desk's best result, with its stars. If the desk keeps a
  best result that it already had, the lower of the two stands.

### My desks

- Only a desk with a par can be saved, played or shared.
- Saved desks are listed after the twelve, and play like them. Their stars don't count toward the 36.
- Saving a different layout drops a desk's journey and best result, after a warning. A new title
  alone keeps both. Deleting a desk asks first.
- Two tabs don't wipe each other's desks, and a damaged desk doesn't harm the others. Where the
  browser can't save, the page says so, and the desk can still be played and shared.
- A damaged desk is left out of the list. One that couldn't be saved lasts until a reload, and then
  any older version of it is back, with its journey and best result.
- A Save fails unless there's room for both the desk and its best trial. Desks then goes on offering
  the draft, even an untouched copy, and saving it again makes no second desk.
- Of two tabs that edit one desk, the last to save is kept. A tab that's playing a desk goes on with
  the layout that it has, and what it does there never counts for another layout.

### Links

- A saved desk's link holds its layout and title, and needs no server. It's the page's address and
  113 to 325 more characters. It has no par in it, so that's worked out again when it's opened.
- Opening it starts that desk and adds it to My desks, even in a tab that already shows the game. If
  one there has the same title and layout, that one opens instead, where it was left.
- If a link is cut short, breaks the rules above, or holds a desk with no par, the page says so and
  changes nothing. Either way the link then leaves the address, so a reload doesn't open it again.
- That holds at any address where the game runs, and the rest of the address stays as it was.
- A later version has to go on reading rules/link.stet's format, and its search mustn't give up on a
  desk that this one's settles.

## The rules

From [SPEC.md](SPEC.md):

- Every offered shape really folds into a cube.
- Each stamp keeps its face and its orientation through the fold.
- An unfolding is refused if any flap would cover a pin, or push an eraser into one.

From the owner since:

- A journey that comes back is just the one that was left, and nothing saved can lead to a position
  that the rules couldn't reach.
- A way that a hint shows really delivers in the number of foldings that it says, and none is shorter.
- A hint never says that the cube can't be delivered when it can.
- A desk's par can be reached and can't be beaten, whatever a link says.
- A link that the page gave opens as just that desk, with the same par, however slow the device is.
- A journey or a best result belongs to its own desk and layout, and never turns up on another.
- After a trial, the draft is just as it was left. So is its Undo history, unless there was a reload.
- A trial is played by the same rules as any other desk.
- Looking at a draft, in any tab, never loses work.
- A Save that fails loses nothing that was already kept.
- No best that's shown is below the par.

Decided here:

- An unfolding is also refused if a flap would hang off the mat.
- The cube can't close around the square that it opened from.
- Flaps land nearest first. Each pushes the row of erasers in its way one square, in the direction
  that it opens. An eraser can be pushed over a stamp or the envelope, or off the mat.
- A stamp sticks for good to the first flap that lands on it, even a wrong one. A stamp with an
  arrow also has to be upright on its face.
- A desk starts tidy. Its pins are on the mat. The cube, the envelope and each stamp have a square
  of their own there, with no pin on it. No eraser is on a pin, on another, or under the cube.

## What's proved

The proofs are about the game's rules. None covers what the page draws or says, which move a click
makes, or what goes into the browser's storage and address and comes back out. So **that your work
is kept is only tested**, in one tab or several.

- **Shapes.** Open paper is always six hinged squares that fold to six different faces. Every
  offered shape opens, however it's turned, flipped or slid, and wherever and however the cube
  stands. Whichever square stays put, the faces are in the same places, and the cube is never turned
  inside out.
- **Stamps.** A stamp sticks to the face that covers it, pointing as it did on the desk. No later
  move changes its face, or the edge that it points to.
- **Refusals.** An unfolding is refused exactly when a flap would cover a pin or hang off the mat,
  or an eraser would be pushed into a pin, and the reason that's given is true. So neither the paper
  nor an eraser is ever on a pin, and the paper is never off the mat.
- **Erasers.** Each flap in turn pushes just the unbroken row in its way, by one square. An eraser
  can be pushed off the mat, but it never vanishes, lands on another, or ends up under the cube or
  the paper.
- **Closing and delivery.** The cube can close around any flap, and nowhere else. It's delivered
  exactly when it's closed on the envelope with every stamp as requested.
- **The score and the desk.** A journey starts as its desk is laid out, with no foldings. Each
  unfolding adds one, closing adds none, and neither changes the desk. The envelope and the stamps
  are never on a pin or off the mat, and all twelve desks start tidy.
- **Hints and par.** A way that the search finds really delivers the cube, in the number of foldings
  that it gives. So a par that it works out can be reached. It never gives up on a desk without
  erasers. That no way is shorter, and that "can't be delivered" is right, are only tested. So are
  the pars of the twelve, which are written by hand, and that a par stays with its own layout.
- **Three of the search's shortcuts.** A wrongly stuck stamp rules out a delivery. Two journeys that
  have spoiled no stamp play out alike once the closed cube, the erasers on the mat and the stamps
  picked up are the same. Taking the erasers away never forbids a move, or changes what it does to
  the cube and the stamps. That the search uses these rightly is only tested.
- **Making.** Every draft, and every desk that's read from a link or from storage, keeps to the rules
  for a mat's size and what's on it. A layout is refused only if it breaks one. A change does just
  what it says, and covers up or cuts off nothing. The desk that's played has just the layout's
  things, on their squares. That no good change is refused, and that a copy of one of the twelve
  matches it, are only tested.
- **Trials.** When a trial's result is recorded, that layout's best becomes the lower of the new and
  the old, unless the old is below the par, and no other layout's changes. A trial never gets a kept
  journey or a best result of its own, as a desk does. The rest is only tested, including that the
  right result is recorded and saved, that the draft comes back untouched, and that a trial plays
  like any other desk.
- **Damaged bests.** A best result that's read is never below its desk's par, nor a best trial below
  the par that it's read with. That the maker reads it with the right par is only tested.
- **Which draft is offered.** A tab with unsaved work of its own is offered that, or a later version
  of it. The browser's draft is offered unless the tab's own is the same, or has changes that it
  lacks. What counts as a later version, as saved and as a tab's own is only tested.
- **Writing down and reading back.** Each of these reads back just as it was written: a journey
  that's under way, a draft with its best trials, a saved desk with its par, and a link's layout and
  title. A link's text that's cut short anywhere is refused. A kept journey, however it's damaged,
  never reads as a position that the rules couldn't reach, and has all of its text's moves or none.
- **Whose journey it is.** The name under which one of My desks keeps its journey and best result
  differs for each id and layout. That each desk gets a new id, that the name is always used, and
  that it can't clash with one of the twelve's, are only tested.

The proofs take some definitions on trust, such as which face a crease leads to, which way is
upright, and which move a saved or hinted step stands for. Those are tested, as listed below.

It isn't proved that a search always ends, or that the page never stops with an error. Some things
are checked as it runs instead, such as that a new journey's desk is tidy, and that only a closed
cube is unfolded.

## What's only tested

- That the offered shapes are all the nets that there are, by trying every shape of six squares,
  and which way Turn, Flip and a drag move one.
- The definitions that the claims share with the code: which face a crease leads to, which way is
  upright, and where the mat ends. The faces are compared with bending hinges in space, for every
  layout and every square that could stay put.
- The order in which flaps land. That and those definitions are compared with a second, plain
  version of the game, on random journeys.
- That each par can be reached and can't be beaten. The hints' search and the plain game's own both
  find it, and they agree on small random desks, hopeless ones included. They share only the list of
  shapes and the reading of a desk's drawing, and each desk is compared with its drawing.
- That no way is shorter than a hint's, and that a hint is right to call a position hopeless. The two
  searches also agree partway through journeys, open and closed. The chart that guides a hint is
  compared with the rules at every place that can be reached on all twelve desks. Its scout ignores
  colors, so every layout is checked to land the same way however the cube stands.
- Hints on the page, including one that finds a position hopeless, and one that's asked for while
  another is under way. What one says when it gives up is tested on a search that's stopped by hand.
- That a saved or hinted step is the move that it names, and that none follows a delivery.
- Keeping journeys on the page: reloads, Undo and Restart, two tabs, damage and full storage.
- A made desk's par, which stamps can never go on, and which turns would cure them. These are compared
  with the plain game on small random desks. Giving up is tested with a small limit on the work, and
  not on the page. The times above were measured by hand.
- Making, keeping and sharing on the page: the tools, Undo, the draft, edits, links that are good or
  bad, several tabs, damage, full storage and phones.
- Drafts in several tabs. Three tabs take random steps, beside a plain account of the rules above.
- That a Save that fails loses nothing, with storage full, and in Chromium with a little room left.
- Links at odd addresses, such as a doubled slash, in Chromium.
- Trials on the page: that one plays as its desk would, each way out of one, that the draft, its Undo
  history and the waiting desk come back untouched, the best that's shown and saved, and phones.
- The rest of the page: where the paper and its stamps are drawn, the preview, the messages, the
  counts and stars, the keys, the pointer, narrow and short windows, reduced motion and best results.

The tests play the sound, but nobody has listened to it.

## The code

| In site/src | What it has |
|-|-|
| rules/ | The game, with no vars or views. Start at journey.stet. The desks are in levels.stet, and the plain version in model.tests |
| rules/solver.stet | The search for a hint. scout.stet looks for walls first, and chart.stet guides it |
| rules/design.stet | A layout that's being made. par.stet works out its par, and link.stet writes it down |
| picture/ | Where the paper is in space, and how each thing is drawn |
| game.stet | The state of play, which the other files show and act on. A trial sets it aside |
| journeys.stet | What the browser keeps of it, written as rules/diary.stet says |
| shelf.stet | My desks. share.stet gives a link to one, and arrival.stet opens a link |
| maker/ | The screen on which a desk is made. Start at draft.stet. Its best trials are in rules/trials.stet |
| maker/kept_draft.stet | What the browser keeps of a draft, and which one a tab goes on with. rules/lineage.stet tells later work from other work |

The dialogs and the maker are downloaded after the first screen, and a par is worked out in a worker.

It uses Stet's look, icons, dialog, shortcuts and extra/undo. It leaves out toasts and tooltips,
because one status line says what a move would do before it's made, and works by touch too. It
leaves out extra/zoomable, because that takes the drags, double clicks and arrow keys that aim a
shape, and extra/sortable, because that orders lists and doesn't put things on squares.
