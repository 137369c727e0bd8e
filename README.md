# The Hexagon's Hidden Faces

This is a puzzle game for the browser. It's played on a hexaflexagon, which is a strip of paper
triangles, folded into a hexagon that opens from its center to show hidden faces. Ladybugs sit on the
triangles, and step across when a fold presses them against a leaf of their own color. You pinch the
paper and turn it over until every ladybug is on the top face, in as few moves as you can.

There are twelve puzzles, with from three to seven faces. You can print and fold any of them, make your
own, and send it to a friend.

## Getting started

The page is written in Stet, and needs Node 22.15 or later. Run this in the project's folder, and open
http://127.0.0.1:8080.

    stet run --watch

**Win the first puzzle.** The page opens at "First Fold", with Daisy on top.

1. Tap a glowing ▲ corner, or press A. The hexagon opens, and the status line says "You found Rose!
   Sunny stepped across. They’re all underneath, so turn it over."
2. Choose "Turn over", or press T. The page says "Gathered in 2 moves!", and you have three stars.

**Print it.** Choose "Fold your own", and then "Print". The sheet says how to cut, glue and fold it.

**Make one.** Choose "Make your own" to open the workshop. Choose Plum, and tap the panel marked F9.
The workshop says "Par 1". Give the puzzle a name, and choose "Play it". Pressing T wins it.

**Share it.** Choose "Copy link", and send the link to a friend who can reach your site. The link holds
the whole puzzle, so no server keeps anything. With the page running, this one opens a puzzle called
"One":

    http://127.0.0.1:8080/#puzzle=AAQJCAAAAgAAAAAAAAAAAAADAAAAAAA.T25l.15fa911c

## What is proved, and what is only tested

The core of the game is proved for every input. The strip keeps its order, only pinches that the layers
allow can be made, and ladybugs cross only where panels touch. Hints, trips and homemade pars are as
short as they can be. Each part of the rules below says just which of its rules are proved.

The proofs are about the game's model, and stop at the page. So for every rule, it's only tested that
the page shows what the model says, and that buttons, keys and drags do what they should. The proofs
also say nothing about a call that panics, and they take a puzzle's start as given. Which face each
panel gets, and where the twelve's ladybugs begin, are only tested.

Stet's pages are experimental, and this one has been tried only in Chromium. Nobody has tried it with a
real screen reader, or folded a printout from real paper.

## The rules

A *panel* is one side of a triangle. The hexagon is six *stacks* of triangles, and a *pocket* is a gap
in a stack that a pinch can open.

### The paper and the ladybugs

A pinch opens a hidden face, and folds the old underside shut. It's the only flex that's offered, so
there's none that scrambles the faces, such as the V-flex. A ladybug sits in a hole in her triangle, and
shows on both of its sides. A pinch only presses a face against itself, so a step changes one of her two
faces. Ladybugs may share a triangle.

These rules are proved:

- Every triangle keeps its place along the strip. Following the paper round the hexagon meets each one
  once, in order, and the faces on a triangle never change.
- Until a win, a pinch is offered and works just when each of its three corners has a pocket on its
  counterclockwise side. It sends each top panel underneath. Any other pinch changes nothing.
- A ladybug moves only in a pinch, onto a leaf of hers that her triangle then touches. She always moves
  when a pinch presses her against one, and she's never lost.
- The mirror foretells every step, and each step that it foretells comes true.
- Each panel of the printout, front and back, has the model's face, and the glue tab carries the panel
  that it covers.

These are only tested:

- A pinch opens where a simpler model of paper would. No crease tears, the paper never passes through
  itself, and each side shows one whole face.
- A ladybug takes at most one step in a pinch, and only between panels that it has just brought
  together. So one who starts folded against her leaf, as in seven of the puzzles, stays put.
- The printout has the right shape, has its tab's panel on the right side, and folds into the hexagon
  on screen.

### Playing

Pinch by tapping a glowing corner or pushing it toward the center, or press A for ▲ and V for ▼. Turn the
paper over by swiping it, or press T. Each of those is a move, while Undo and hints are free. The
shortcuts need a Latin keyboard layout.

These rules are proved:

- Every game stands where its counted moves lead from its puzzle's start, and each of them was allowed.
  That holds even for a game that's read back from a save.
- A game is won just when every ladybug is on top, and that ends it. No move comes after a win, and
  there's nothing to pinch or drag.
- Restart takes back every move, and at no moves it changes nothing. Until the next move, Undo brings
  that game back exactly. Otherwise Undo takes back just the last move. Neither changes the map.
- The way that hints follow is allowed, gathers the ladybugs, and is as short as any. If none is found,
  there is none.

These are only tested:

- Each of the twelve's pars is the fewest moves possible. A win in par earns three stars, and one in up
  to twice par earns two.
- The status line names each ladybug who stepped across, once, even if she stepped back again in a trip.
- "Play again" is a Restart, and neither asks first. They and Undo still work after a win, and none of
  them touches the best score. The status line offers to take back a Restart for as long as Undo can,
  through reloads, other tabs and other puzzles.
- A win never scrolls any of the hexagon out of view, and the focus goes to "Next puzzle", so Enter leads
  on. On an upright screen from 320 × 553 up, the stars, the verdict and its buttons show with it. On a
  phone that's held sideways, the buttons may be below the screen.
- For half a second, the second half of a double click or tap does nothing to whatever the first
  uncovered, or scrolled under it. Quick presses on a control that stays put all count.

### The map, and trips

The map shows the faces that you've found. To make a *trip* back to one, tap it, or use Tab and then
Enter or Space. Trips work in a dead end too.

These rules are proved:

- A new map has just Daisy and Clover. A move adds its new top and bottom faces, and no others.
- Until a win, you can choose just the found faces that aren't on top and can be reached, so never a "?".
- A trip ends with its face on top, or stops short if the ladybugs gather on the way. No fewer moves
  would have brought that face to the top.
- A trip's moves are counted one by one, and as many Undos bring back the position and the moves that it
  began from.

These are only tested:

- The map reads the top and bottom faces off the paper rightly, and draws the right lines between faces.
  Every found face can be reached.
- Where ways tie, the first move in which they differ decides: ▲, then ▼, then turning over. The ladybugs
  have no say in the way. They ride as usual, and may get stranded.
- A face tells its cost, as in "Go to Clover: 3 moves", under the pointer, with the keyboard's focus and
  to a screen reader. That's the cost of the whole way, so it never gives away a win.
- A trip happens at once, and the paper shows just its last move. The status line gives them all, as in
  "▲, Turn over, ▼. Clover is on top." A trip's win is like any other, and without one, the focus and the
  page stay where they are.

### The workshop

The workshop shows both sides of a strip. Its triangles count from 1, and F7 and B7 are the front and
back of the seventh. Choose a ladybug, and tap a panel to put her or a leaf of hers there. From the
keyboard, the arrows move about the strip, and Enter or Space taps.

These rules are proved:

- Everything is on the strip. A panel holds one leaf, and a new one replaces it.
- A ladybug has at most five leaves, and none unless she's on the strip, so removing her removes them.
  A leaf is refused just when she isn't there or it would be her sixth, even in place of another's, and
  that changes nothing.
- A name has from 1 to 40 characters, counted as Unicode code points.
- Every homemade puzzle can be won in its par and no fewer, whether it comes from the workshop, a link or
  the saved list. Every layout whose verdict is a par makes a puzzle, and "Can't be gathered" is only
  said when no moves would do it.

These are only tested:

- You start blank on any of the six papers, or from a copy of the puzzle that's showing, with its name.
  Changing the paper clears the ladybugs, the leaves and the name.
- Tapping a ladybug's own leaf takes it off. No key reaches the game while the workshop is open.
- Highlights show each panel that some run of moves presses the chosen ladybug against, as if no win
  ended the game. A leaf that's outside its ladybug's panels is allowed, but is marked as idle.
- The verdict is "Add a ladybug", "Already gathered", "Can't be gathered" or "Par N", and is always of the
  strip as it's shown. "Play it" needs a par.
- A name is trimmed, and is "My puzzle" if that leaves nothing. One that's too long has to be shortened
  before the puzzle is played, and the workshop always says so, beside any reason for refusing a leaf.
- The workshop's Undo takes back every change, one at a time. A run of typing in the name is one change,
  which ends however the field is left. The draft outlasts closing the workshop, but its Undo is
  forgotten at a reload, or when another tab changes the draft.

### "My puzzles", and links

A homemade puzzle is its *layout*: its paper, ladybugs and leaves, idle ones included.

These rules are proved:

- Adding a puzzle to "My puzzles" changes no name that's on the list, and neither adding nor removing one
  changes any other. "Remove" acts only after a yes.
- Each layout has a key of its own for its saves, which none of the twelve has.
- The text after a link's `#` reads back as the same layout and name, if the name is trimmed. That an
  accepted text is exactly the link of what it opens is checked on every call.

These are only tested:

- "Play it" adds the puzzle to the list, newest first, and opens it as the one last played. A layout
  is listed once, in whatever order it was built, and keeps its place if it's added again.
- A homemade puzzle plays as the twelve do. After its win, "Next puzzle" goes to the first unsolved of
  the twelve, and "That's every puzzle solved" counts only those. The list's stars trust the par that
  was saved with the name.
- No two puzzles share a game or a score, even if one is an exact copy of one of the twelve.
- Only "Remove" takes a puzzle off the list. It keeps the game and best score for when the puzzle is added
  again, and it then takes the new name. A tab that's showing a removed puzzle goes to the first
  unsolved of the twelve, or else to puzzle 1.
- "Copy link" shows the link if it can't be copied. Opening a link does what "Play it" does, and takes it
  out of the address, so a reload doesn't open it again.
- A link is refused, and saves nothing, if it breaks a limit, has no par, is cut short, or has one
  character lost, added or changed. Worse damage gets past its checksum about once in four billion times.

### Saves and scores

The browser keeps each puzzle's best score, moves and map, along with "My puzzles" and the draft, and its
tabs share them. Scores that are already in the browser are taken on trust.

These rules are proved:

- Only six functions save anything. Whatever the page writes as a score is the count of moves of a game
  that was won, under that game's own puzzle. There's one gap: the prover can't see which keys the draft
  and the puzzle last played are saved under, so it's only tested that saving those writes no score.
- A win makes a new score just when it beats the best that it's compared with.

These are only tested:

- Every win is compared with its puzzle's saved score, so the best never gets worse.
- Everything comes back as it was, after a reload or in another tab, and earlier versions' saves still
  open. A game that was saved with moves past a win opens at its first win, and a save that can't be read
  starts over.
- The page opens at the puzzle that was last played, or if that was won, at the first that's unsolved.
- Tabs can save at once, and what one saves never takes away a puzzle, a move or a best score that another
  saved for a different puzzle. Two puzzles that are added at once are listed in the same order in every
  tab. If two tabs change the same game, best score, place in the list or draft at the same moment, either
  change may stand, and both then show it.

## Working on it

    stet prove          # proves the claims
    stet test --scripts # runs the tests, which take five to ten minutes and need Chromium
    stet release        # writes the site to site/dist

| In site/src | What it has |
|-|-|
| rules/ | These are plain types and functions, with most of the claims. Start with strip, pat, hexagon and ladybugs, and for homemade puzzles, layout. |
| games.stet, play.stet, motion.stet | They hold the puzzle that's open, make its moves, and move the paper. |
| hand.stet, presses.stet, commands.stet | They follow drags, double presses and keys. |
| saves.stet, ledgers.stet | The first says what's stored, which version wins, and why a score can't be forged. The second does the writing. |
| scores.stet, homemade.stet, draft.stet, links.stet | They look after the stars, "My puzzles", the workshop's draft and links. |
| views/ | These draw the page, with a style sheet beside each file. |

### How far the tests go

- The paper is tried in every position of all 64 designs that the model can describe with up to seven
  faces. The solver is compared with a search that works back from the wins, in all of the twelve's 19,000
  or so positions. The mirror and the status line are checked in each that a player can reach.
- Every puzzle's printout and map are read back from the page, and so are its hexagon, mirror and buttons
  at each step of a best solution. The unfolded strip is read for three puzzles. These tests read elements
  and not pixels, so a wrong color or shape would get past them.
- The way to every face, from every folding of the six papers, is compared with trying each run of moves
  in order. Verdicts and highlights are compared with plain searches, on hundreds of random layouts.
- A trip is made, and a puzzle is built and won, by taps at 320 × 568 and again by keyboard alone. Nothing
  is cut off from 320 pixels up, a tap may slip, and no ladybug hides a leaf. Stars and pinches can be told
  apart without color, though no test turns on a high-contrast theme.
- Two tabs that hear nothing of each other are compared with the same steps taken in turn, over ten drawn
  runs. test/tabs_at_once.mjs has real tabs save side by side.
- test/largest.mjs fails if a verdict, a hint, a trip or a link takes two seconds, or the page freezes for
  half of one. Its searches go through up to 114,000 positions. Some layouts have more, though none has
  more than 171,072. The longest freeze that it has seen is about a quarter of a second, as the page loads.
- After each event in a page test, three `tested claim`s check that each of the twelve has its own game,
  that a hint is the solver's next move, and that moving paper is making an allowed move.

### Stet's parts

The page uses Stet's look, icons, dialogs, toasts, shortcuts and list keys, and extra/undo in the
workshop. It leaves five parts that might have fitted:

- extra/undo keeps only earlier values, while the game also needs each move, to count it and play it
  backward.
- extra/gestures pans and zooms, while a drag here follows one pointer along a fixed line.
- Tabs each show a panel of their own, while the workshop's ladybugs all work on one strip.
- Tooltips hide at any key or scroll, while a face's cost has to show when Tab scrolls to it, and follow
  the moves that keys make.
- `storage.records` reads and writes a moment late, so the page couldn't open at once on its saved game,
  and the browser might ask about a reload straight after a move.
