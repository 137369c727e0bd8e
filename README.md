# The Hexagon's Hidden Faces

A puzzle played on a hexaflexagon: a strip of paper triangles, folded into a hexagon that opens from
its center to show hidden faces. Pinch it and turn it over until every ladybug is on the top face.
There are twelve puzzles, with from three to seven faces, and each can be printed and folded.
You can also make your own, and send it to a friend.

- **Pinch** by tapping a glowing corner or pushing it toward the center, or press A or V. A hidden
  face opens, the top one goes underneath, and the old underside folds shut.
- **Turn it over** by swiping the paper, or press T. That counts as a move too.
- **A ladybug steps across** when the underside folds her against a leaf of her color. The mirror
  shows who would go, and the map shows the faces found so far.
- **Go back to a face** by tapping it on the map, or with Tab and then Enter or Space.
- **Par** is the fewest moves possible, and earns three stars. Up to twice par earns two. Undo and
  hints are free.
- **A win ends the game.** Nothing then makes a move, shifts the paper or offers to. Undo, Restart and
  "Play again" still work. A game that was saved with moves past a win opens at its first win.
- **A win stays in sight.** It never scrolls any of the hexagon out of view, and on an upright screen
  from 320 × 553 up, the stars, the verdict and its buttons show with it. Enter goes to the next
  puzzle.
- **Restart** and "Play again" ask nothing, but Undo takes them back, with all their moves at once.
  The status line offers that until the next move in that puzzle, through reloads, other tabs and
  other puzzles. A Restart at no moves changes nothing.
- **The browser keeps** each puzzle's best score, moves and map, and its tabs share them. The page
  opens at the puzzle that was last played, or if that was won, at the first that's unsolved.

It's written in Stet, whose pages are experimental. It has been tried only in Chromium.

    stet run --watch    # serves it at http://127.0.0.1:8080
    stet test --scripts # runs the tests, which take some ten minutes and need Chromium
    stet prove          # proves the claims
    stet release        # writes the site to site/dist

## Trips by the map

- **Any found face can be chosen,** unless it's on top or the game is won. A "?" can't. Trips work in a
  dead end, and in homemade puzzles.
- **A trip takes the fewest moves** that bring that face to the top. Where ways tie, the first move in
  which they differ decides: ▲, then ▼, then turning over. The ladybugs have no say in the way. They
  ride as usual, and may get stranded.
- **A trip that gathers the ladybugs stops there,** even short of its face, since a win ends the game.
  Like any win, it's scored, it scrolls into sight, and the focus goes to "Next puzzle".
- **A face tells its cost,** as in "Go to Clover: 3 moves", under the pointer, with the keyboard's focus
  and to a screen reader. That's the cost of the whole way, so it never gives away a win.
- **It happens at once,** and the paper shows just its last move. Each move is counted, and Undo takes
  them back one at a time. Unless it wins, the focus and the page stay where they are.
- **The status line** gives the moves that were made and the face on top, as in "▲, Turn over, ▼. Clover
  is on top." It then names each ladybug who stepped across, once, even if she stepped back again.

## Homemade puzzles

"Make your own" opens the workshop, which shows both sides of a strip. Its triangles count from 1, and
F7 and B7 are the front and back of the seventh.

- **Start** blank on any of the six papers, or from a copy of the puzzle that's showing. A copy takes
  its name too. Changing the paper clears the ladybugs, the leaves and the name.
- **Choose a ladybug, and tap a panel** to put her or a leaf of hers there. Tapping her own leaf takes
  it off. From the keyboard, the arrows move about the strip, and Enter or Space taps. No key reaches
  the game while the workshop is open.
- **Ladybugs** may share a triangle, and removing one removes her leaves. So she has to be on the strip
  before she can have any.
- **Leaves:** each ladybug has at most five, and a sixth is refused, even in place of another's. A
  panel holds one, and a new one replaces it.
- **Highlights** show each panel that some run of moves presses the chosen ladybug against, as if no
  win ended the game. A leaf that's outside its ladybug's panels is marked as idle, but allowed.
- **The verdict** is "Add a ladybug", "Already gathered", "Can't be gathered" or "Par N". It's always
  of the strip as it's shown.
- **The workshop's Undo** takes back every change, one at a time, and a run of typing in the name is
  one change. The draft outlasts closing and reloading, and tabs share it. Its Undo is forgotten at a
  reload, or when another tab changes the draft.
- **A name** is trimmed, and is "My puzzle" if that leaves nothing. It has at most 40 characters,
  counted as Unicode code points, and a longer one has to be shortened before the puzzle is played.
- **"Play it"** needs a par. It adds the puzzle to "My puzzles", newest first, and opens it as the one
  last played. There it works as the twelve do. After a win, "Next puzzle" goes to the first unsolved
  of the twelve, and "That's every puzzle solved" counts only those.
- **A puzzle is its paper, ladybugs and leaves,** idle ones included. One that's already listed keeps
  its name and its place. None shares a game or a score with another layout, or with the twelve, even
  if it's an exact copy of one of those.
- **"Remove"** asks first, and keeps the game and best score for when the puzzle is added again. It
  then takes the name that it's added under. A tab that's showing a removed puzzle goes to the first
  unsolved of the twelve, or else to puzzle 1.
- **"Copy link"** gives a link with the layout and the name after its `#`, and shows it if it can't be
  copied. Opening it does what "Play it" does, and takes it out of the address, so a reload doesn't
  open it again. One that's damaged, breaks a limit or has no par is refused, and saves nothing.

## How ladybugs move

- A ladybug sits in a hole in her triangle, and shows on both of its sides. A pinch only ever presses
  a face against itself, so that's how stepping to a touching triangle changes one of her two faces.
- Only pinch flexes are offered, and none that scramble the faces, such as the V-flex.
- She takes at most one step in a flex, and only between panels that it has just brought together. So
  one that starts folded against her leaf, as in seven of the puzzles, stays put.
- Ladybugs may share a triangle. They count as gathered when their face is on top.

## The rules that it keeps

A game's strip is always its puzzle's, and its position is always where its counted moves lead from
the puzzle's start, with none made after a win. That's proved of the `Game` type, so no handler can
break it, and the first four rules below hold all through any game, whatever is pressed.

| Rule | Proved | Only tested |
|-|-|-|
| Every triangle keeps its place along the strip. | Following the paper round the hexagon meets every triangle of the game's strip once, in order. No move, Undo or Restart changes the faces on a triangle. | That no crease tears, that the paper never passes through itself, and that each side always shows one whole face. |
| Only flexes that the layers allow are offered. | Until the game is won, a pinch works just when the pat before each of its three ridges has a pocket, and just then are those ridges listed as handles. It sends each top panel underneath, in the same place. Any other pinch leaves the game as it was, and a press can't take hold of it. | That this is where paper would open, against a model that sees only stacks and creases. That the buttons and the drawn handles agree. |
| A ladybug transfers only between panels that touch. | She moves only onto a leaf of hers that her triangle then touches, and never when the paper is turned over. She always moves when a pinch presses her against one, and none is ever lost. The mirror's list of rides has every such step, and each ride on it comes true. | That the arrows are drawn from that list, and that the status line names just those who crossed. |
| No move is made from a position that's won. | No game has such a move, even one that's read back or brought back by Undo. A won game has no handles or rides, and a press can't take hold of its paper. | That the page draws no handle, arrow or live button for a move, and that the paper stays still. |
| The printed strip has the model's face order. | Each cell of the printout, front and back, is given the face that the model has on that panel. The tab carries the one panel that it's glued over. | Which side of the tab has that panel, the cells' shapes, and the drawing of their faces, leaves and ladybugs. A test folds each puzzle's printout by its own steps, and gets the hexagon on screen, layer for layer. Nobody has yet folded one from real paper. |
| Undo and Restart go back. | Restart takes back every move, and at no moves changes nothing. After a Restart that took any, Undo leaves the game and its map exactly as they were. A move ends that offer, and otherwise Undo takes back just the last move. Neither changes the map. | That the buttons and keys act on the puzzle that's showing, that neither touches the best score, and what the status line says. |
| A best score is only ever the count of moves of a game that was won. | A game is won just when every ladybug's triangle is on top of its pat. A score can be added to `Scores` only for such a game. It's that game's count, under its puzzle's key, and no score gets worse. No other slot has the key "scores", and nothing writes that key by `Storage.set` or the browser's own API, even while saving a game. | That the five functions that may save don't write that key by calling `Storage.set_if_unchanged` themselves, which the claims can't tell from a slot's own save. That the slot stores just what it's given, that every win is recorded, and the stars. Scores that are already in the browser are taken on trust. |
| A reload loses nothing. | Whatever is read back, the game that's made from it keeps the first four rules. | That every change is saved, and comes back as it was, in this tab or another. That goes for the offer to take back a Restart too. |
| Hints and dead ends are right. | The moves that the solver gives are all allowed, and gather the ladybugs. No way is shorter, and if it gives none, there is none. | The pars that are written for the twelve. That the page shows the solver's answer. |
| The map grows as faces are found. | A new map has just Daisy and Clover. A move adds its new top and bottom faces to those found, and no others. | Reading those two faces off the paper, the links, and the small faces. |
| A trip is never longer than it needs to be. | A face has a way just when it's found and not on top, the game isn't won, and some allowed moves would bring it to the top. That way does so, and none is shorter. A trip ends with its face on top or the game won, and adds no more moves than any that would get there. | That every found face can be reached, and how ties are settled. That a face's button shows its way's cost and makes that trip, and what the status line says. |
| Every move of a trip is counted, and can be undone. | A trip adds its way's moves to the game one by one, as far as any win, and keeps the earlier ones. As many Undos bring back the position and the moves that it began from. Choosing a face that has no way changes nothing. | That the page saves the trip, and scores one that wins. |
| Every homemade puzzle that can be played can be won in its par and no fewer. | No homemade `Puzzle` can exist, whether it comes from the workshop, a link or the saved list, unless it has its layout's paper, ladybugs and leaves, some allowed moves gather them in its par, and no fewer do. No game of one is won in less. Every layout whose verdict is a par makes a puzzle, and "Can't be gathered" is only said when no moves would. | That the page shows that verdict and that par. The stars in "My puzzles" go by the par that was saved with the name, which is taken on trust. |
| A game or best score belongs only to the puzzle that it was played on. | Two homemade puzzles have the same key just when they have the same layout, and none has the key of one of the twelve. A score only goes under its own puzzle's key. | That games are saved and loaded by that key, and scores read by it. That the order of building makes no difference to a layout. |
| A link opens exactly the puzzle that it was copied from, or none. | The text after a link's `#` reads back as the same layout and name, if the name is trimmed. That a text which is accepted is exactly the link of what it opens is checked on every call. | That a link is refused if it's cut anywhere, or has one character lost, added or changed. Worse damage gets past its CRC-32 about once in four billion times. Copying, following the address, and that a refusal saves nothing. |
| The workshop keeps its limits. | In every layout, all is on the strip, a panel has at most one leaf, and a ladybug has at most five, or none if she's absent. A leaf is refused just when it would break those last two, and that changes nothing. A name has 1 to 40 characters. | The highlights and idle marks, trimming, Undo, the draft, and what taps and keys do. |
| "My puzzles" lists a layout once, under its first name. | Adding a puzzle changes no name that's listed, and removing one takes off no other. None is removed without a yes. | The order, and what each tab then shows. |

The proofs stop at the drawing, and say nothing about a call that panics. They take a puzzle's start
as given: which face each panel gets, and where its ladybugs begin, are only tested. So are the
animation, dragging and scrolling.

This is how far the tests go:

- **Every position of all 64 designs** that the model can describe with up to seven faces: tearing,
  paper passing through itself, opening, whole faces, and the order of a small face's panels.
- **Every position that the paper can reach** in the twelve puzzles, some 19,000 in all: the solver,
  against a search that works back from the wins. In those that a player can reach, which stop at a
  win: who the rides and the status line name.
- **Every puzzle, read back from the page:** each cell of the printout, each panel of the map's small
  faces, and at each step of a best solution, the hexagon, mirror, arrows and buttons. The unfolded
  strip is read cell by cell for three puzzles. These tests read elements and where they're put, and
  not pixels, so a wrong color or shape would get past them.
- **Hundreds of random layouts on each paper:** the verdict, against a search that folds the paper at
  each step, and the highlights, against one that looks at which panels touch.
- **Trips:** the way to every face from every folding of the six papers, against trying each run of
  moves in order. Who the status line names, after every trip in four puzzles. One trip is made by taps
  at 320 × 568, and again by keyboard alone. No test uses a real screen reader.
- **The workshop:** every panel of each paper is read back, and tapped at 320 × 568. One puzzle is made
  and won by taps, and again by keyboard alone.
- **The largest puzzles,** in the built site: test/largest.mjs fails if a verdict, a hint, a trip or a
  link takes two seconds, or the page freezes for half of one. Its searches go through up to 114,000
  positions, which is the most that hill climbing found, and no layout has more than 171,072. The
  longest freeze that it has seen is about a quarter of a second, as the page loads.
- **Phones and themes:** that nothing is cut off from 320 pixels up, that a tap may slip, that no
  ladybug hides a leaf, and that stars and pinches can be told apart without color. No test turns on
  a high-contrast theme.
- **A win on nine screens,** from four places on the page each: that none of the hexagon is scrolled
  away, and that the whole win shows on the five that are upright. On a phone that's held sideways,
  the verdict's buttons may be below the screen.
- **A game of each puzzle that runs past twice par:** what's stored under "scores", after every key.
- **After each event in a page test,** three `tested claim`s in play.stet check that each puzzle has
  its own game, that a hint is the solver's next move, and that moving paper is making an allowed
  move to or from the game's position.

## The code

| In site/src | What it has |
|-|-|
| rules/ | Plain types and functions, with most of the claims. Start with strip, pat, hexagon and ladybugs, and for homemade puzzles, layout. |
| play.stet, motion.stet, saves.stet, scores.stet, commands.stet, draft.stet, homemade.stet, links.stet | The page's state, and what changes it. The claims about saving are in app.stet, scores.stet and rules/best.stet. |
| views/ | The drawing, with a style sheet beside each file. |

The page uses Stet's look, icons, dialogs, toasts, shortcuts and list keys, and extra/undo in the
workshop. It leaves four parts that might have fitted. The game doesn't use extra/undo, which keeps
only earlier values, since it also needs each move, to count it and play it backward. extra/gestures
pans and zooms, while a drag here follows one pointer along a fixed line. Tabs each show a panel of
their own, while the workshop's ladybugs all work on one strip. Tooltips hide at any key or scroll,
and a face's cost has to show when Tab scrolls to it, and follow the moves that keys make.
