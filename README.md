# The Unfolding Traveler

A puzzle in twelve desks. A paper cube can't roll, so it travels by opening into one of its eleven
nets and closing around a different face. Get it to the envelope in few foldings, with each stamp
on the face of its own color.

    stet run --watch    # serves it at http://127.0.0.1:8080
    stet prove          # proves the claims
    stet test           # runs the tests, a few of them in Chromium
    stet release        # writes the site to site/dist

It's HTML and SVG, written in Stet, and needs Node 22.15 or later to build. Stet's pages are
experimental, and this one has only been tried in Chromium.

## Playing

1. Pick a shape, or click a square to aim at it. Click again for the next way. You can also turn
   and flip the shape, or drag it with a mouse. The mat previews what would happen.
2. Press **Unfold**.
3. Click the flap that's to stay put.

Undo and Hint are free, and **How to play** lists the keys. Par earns three stars, up to two more
foldings earns two, and any other delivery earns one. The browser keeps your best results. It
doesn't keep a journey that's under way, so a reload starts the first desk that's undelivered.

## The rules

From [SPEC.md](SPEC.md):

- Every offered shape really folds into a cube.
- Each stamp keeps its face and its orientation through the fold.
- An unfolding is refused if any flap would cover a pin, or push an eraser into one.

Decided here:

- An unfolding is also refused if a flap would hang off the mat.
- The cube can't close around the square that it opened from.
- Flaps land nearest first. Each pushes the row of erasers in its way one square, in the direction
  that it opens. An eraser can be pushed over a stamp or the envelope, or off the mat.
- A stamp sticks for good to the first flap that lands on it, even a wrong one. A stamp with an
  arrow also has to be upright on its face.

## What's proved

- **Shapes.** Open paper is always six hinged squares that fold to six different faces. That's
  checked on every unfolding, and the build works out that it holds for all 384 layouts of the nets,
  in all 24 ways that the cube can stand, on one square of the grid. The cube is never turned
  inside out.
- **Stamps.** A stamp sticks to the face that covers it, pointing as it did on the desk, and no
  later unfolding or closing changes its face or the edge that it points to.
- **Pins.** Neither the paper nor an eraser is ever on a pin, and the paper is never off the mat. A
  shape that misses the pins and the erasers, and stays on the mat, is never refused.
- **Erasers.** None is ever lost or stacked on another. One flap's shove clears its square, moves
  each eraser by at most one, and fails if the eraser under it is against a pin.
- **Closing and delivery.** The cube can close around any flap, and nowhere else. It's delivered
  exactly when it's closed on the envelope with every stamp as requested.

## What's only tested

- That the offered shapes are all the nets that there are, by trying every shape of six squares.
- That the rules' table of faces agrees with bending hinges in space, for every layout and every
  square that could stay put.
- How the five shoves of an unfolding add up: where the erasers end, that none stays under the
  paper, and just which unfoldings jam. These are compared with a plain model on random desks.
- That each par can be reached and can't be beaten, by a breadth-first search. Hints use the same
  search, and give up after 20,000 positions.
- The page: the preview, the messages, the counts and stars, the keys, the pointer and what's saved.

The tests play the sound, but nobody has listened to it. Reduced motion is honored, and isn't
tested.

## The code

| In site/src | What it has |
|-|-|
| rules/ | The game, with no vars or views. Start at journey.stet. The desks are in levels.stet |
| picture/ | Where the paper is in space, and how each thing is drawn |
| game.stet | The state of play, which the other files show and act on |

It uses Stet's look, icons, dialog, shortcuts and extra/undo. It leaves out toasts and tooltips,
because one status line says what a move would do before it's made, and works by touch too. It
leaves out extra/zoomable, because that takes the drags, double clicks and arrow keys that aim a
shape.
