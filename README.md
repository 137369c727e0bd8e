# The Hexagon's Hidden Faces

A puzzle played on a hexaflexagon: a strip of paper triangles, folded into a hexagon that opens from
its center to show hidden faces. Pinch it and turn it over until every ladybug is on the top face.
There are twelve puzzles, with from three to seven faces, and each can be printed and folded.

- **Pinch** by tapping a glowing corner or pushing it toward the center, or press A or V. A hidden
  face opens, the top one goes underneath, and the old underside folds shut.
- **Turn it over** by swiping the paper, or press T. That counts as a move too.
- **A ladybug steps across** when the underside folds her against a leaf of her color. The mirror
  shows who would go, and the map shows the faces found so far.
- **Par** is the fewest moves possible, and earns three stars. Up to twice par earns two. Undo and
  hints are free. Best scores are kept in the browser, but a game in progress is lost on a reload.

It's written in Stet, whose pages are experimental. It has been tried only in Chromium.

    stet run --watch    # serves it at http://127.0.0.1:8080
    stet test           # runs the tests, some of which need Chromium
    stet prove          # proves the claims
    stet release        # writes the site to site/dist

## An open question about the brief

A pinch flex only ever presses a face against itself. So a ladybug that kept to one side of the
paper could never reach another face, and there would be no puzzle. Here she sits in a hole in her
triangle and shows on both of its sides, so stepping to a touching triangle changes one of her two
faces. The other way out would be flexes that scramble the faces, such as the V-flex. Those aren't
offered.

Where the brief is silent, a ladybug takes at most one step in a flex, and only between panels that
the flex has just brought together. Ladybugs may share a triangle. They count as gathered when their
face is on top.

## The rules that it keeps

| Rule | Proved | Only tested |
|-|-|-|
| Every triangle keeps its place along the strip. | After any moves, following the paper round the hexagon meets every triangle once, in the strip's order. No move changes the faces on a triangle. | That no crease tears, that the paper never passes through itself, and that each side always shows one whole face. |
| Only flexes that the layers allow are offered. | A pinch works just when the pat before each of its three ridges has a pocket. Any other pinch leaves the game as it was, and gets no handle. | That this is where paper would open, against a model that sees only stacks and creases. That the buttons agree. |
| A ladybug transfers only between panels that touch. | She moves only onto a leaf of hers that her triangle then touches, and never when the paper is turned over. She always moves when a pinch presses her against one, and none is ever lost. | That the mirror's arrows and the status line agree. |
| The printed strip has the model's face order. | Each cell of the printout, front and back, is given the face that the model has on that panel. The tab carries the one panel that it's glued over. | The cells' shapes, and the drawing. A test folds each puzzle's printout by its own steps, and gets the hexagon on screen, layer for layer. Nobody has yet folded one from real paper. |

The tests of tearing, crossing and opening try every position of all 64 designs that the model can
describe with up to seven faces. The pars, hints, dead ends, map, animation, dragging and scores are
only tested.

## The code

| In site/src | What it has |
|-|-|
| rules/ | Plain types and functions, with all of the claims. Start with strip, pat, hexagon and ladybugs. |
| play.stet, motion.stet, scores.stet, commands.stet | The page's state, and what changes it. |
| views/ | The drawing, with a style sheet beside each file. |

The page uses Stet's look, icons, dialogs and shortcuts. It leaves two parts that might have fitted.
extra/undo keeps only earlier values, and the game also needs each move, to count it and play it
backward. extra/gestures pans and zooms, while a drag here follows one pointer along a fixed line.
