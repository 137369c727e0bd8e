# The Hexagon's Hidden Faces

A puzzle played on a hexaflexagon: a strip of paper triangles, folded into a hexagon that opens from
its center to show hidden faces. Pinch it and turn it over until every ladybug is on the top face.
There are twelve puzzles, with from three to seven faces, and each can be printed and folded.
You can also make your own, and send it to a friend.

- **Pinch** by tapping a glowing corner or pushing it toward the center, or press A or V. A hidden
  face opens, the top one goes underneath, and the old underside folds shut.
- **Turn it over** by swiping the paper, or press T. That counts as a move too.
- **A ladybug steps across** when the underside folds her against a leaf of her color. The mirror
  shows who would go, and the map shows the faces found so far.
- **Go back to a face** by tapping it on the map, or with Tab and then Enter or Space.
- **A double click or tap** does nothing with its second half to whatever the first uncovered, or
  scrolled under it. That lasts half a second. Quick presses on a control that stays put all count.
- **Par** is the fewest moves possible, and earns three stars. Up to twice par earns two. Undo and
  hints are free.
- **A win ends the game.** Nothing then makes a move, shifts the paper or offers to. Undo, Restart and
  "Play again" still work. A game that was saved with moves past a win opens at its first win.
- **A win stays in sight.** It never scrolls any of the hexagon out of view, and on an upright screen
  from 320 × 553 up, the stars, the verdict and its buttons show with it. Enter goes to the next
  puzzle.
- **Restart** and "Play again" ask nothing, but Undo takes them back, with all their moves at once.
  The status line offers that until the next move in that puzzle, through reloads, other tabs and
  other puzzles. A Restart at no moves changes nothing.
- **The browser keeps** each puzzle's best score, moves and map, and its tabs share them. The page
  opens at the puzzle that was last played, or if that was won, at the first that's unsolved. A save
  that can't be read starts over.
- **Tabs can save at once.** What one saves never takes away a puzzle, a move or a best score that
  another saved for a different puzzle. If two change the very same game, or the workshop's draft, at
  the same moment, either change may stand, and both tabs then show it. The same goes for one puzzle's
  best score, or its place in "My puzzles". Two puzzles that are added at once are listed in the same
  order in every tab.

It's written in Stet, whose pages are experimental. It has been tried only in Chromium. The shortcuts
need a Latin keyboard layout.

    stet run --watch    # serves it at http://127.0.0.1:8080
    stet test --scripts # runs the tests, which take some ten minutes and need Chromium
    stet prove          # proves the claims
    stet release        # writes the site to site/dist

## Trips by the map

- **Any found face can be chosen,** unless it's on top or the game is won. A "?" can't. Trips work in a
  dead end, and in homemade puzzles.
- **A trip takes the fewest moves** that bring that face to the top. Where ways tie, the first move in
  which they differ decides: ▲, then ▼, then turning over. The ladybugs have no say in the way. They
  ride as usual, and may get stranded.
- **A trip that gathers the ladybugs stops there,** even short of its face, since a win ends the game.
  Like any win, it's scored, it scrolls into sight, and the focus goes to "Next puzzle".
- **A face tells its cost,** as in "Go to Clover: 3 moves", under the pointer, with the keyboard's focus
  and to a screen reader. That's the cost of the whole way, so it never gives away a win.
- **It happens at once,** and the paper shows just its last move. Each move is counted, and Undo takes
  them back one at a time. Unless it wins, the focus and the page stay where they are.
- **The status line** gives the moves that were made and the face on top, as in "▲, Turn over, ▼. Clover
  is on top." It then names each ladybug who stepped across, once, even if she stepped back again.

## Homemade puzzles

"Make your own" opens the workshop, which shows both sides of a strip. Its triangles count from 1, and
F7 and B7 are the front and back of the seventh.

- **Start** blank on any of the six papers, or from a copy of the puzzle that's showing. A copy takes
  its name too. Changing the paper clears the ladybugs, the leaves and the name.
- **Choose a ladybug, and tap a panel** to put her or a leaf of hers there. Tapping her own leaf takes
  it off. From the keyboard, the arrows move about the strip, and Enter or Space taps. No key reaches
  the game while the workshop is open.
- **Ladybugs** may share a triangle, and removing one removes her leaves. So she has to be on the strip
  before she can have any.
- **Leaves:** each ladybug has at most five, and a sixth is refused, even in place of another's. A
  panel holds one, and a new one replaces it.
- **Highlights** show each panel that some run of moves presses the chosen ladybug against, as if no
  win ended the game. A leaf that's outside its ladybug's panels is marked as idle, but allowed.
- **The verdict** is "Add a ladybug", "Already gathered", "Can't be gathered" or "Par N". It's always
  of the strip as it's shown.
- **The workshop's Undo** takes back every change, one at a time, and a run of typing in the name is
  one change, which ends however the field is left. The draft outlasts closing and reloading, and tabs
  share it. Its Undo is forgotten at a reload, or when another tab changes the draft.
- **A name** is trimmed, and is "My puzzle" if that leaves nothing. It has at most 40 characters,
  counted as Unicode code points, and a longer one has to be shortened before the puzzle is played.
  The workshop says so whenever it's too long, beside any reason for refusing a leaf.
- **"Play it"** needs a par. It adds the puzzle to "My puzzles", newest first, and opens it as the one
  last played. There it works as the twelve do. After a win, "Next puzzle" goes to the first unsolved
  of the twelve, and "That's every puzzle solved" counts only those.
- **A puzzle is its paper, ladybugs and leaves,** idle ones included. One that's already listed keeps
  its name and its place. None shares a game or a score with another layout, or with the twelve, even
  if it's an exact copy of one of those.
- **"Remove"** asks first, and keeps the game and best score for when the puzzle is added again. It
  then takes the name that it's added under. A tab that's showing a removed puzzle goes to the first
  unsolved of the twelve, or else to puzzle 1.
- **"Copy link"** gives a link with the layout and the name after its `#`, and shows it if it can't be
  copied. Opening it does what "Play it" does, and takes it out of the address, so a reload doesn't
  open it again. One that's damaged, breaks a limit or has no par is refused, and saves nothing.

## How ladybugs move

- A ladybug sits in a hole in her triangle, and shows on both of its sides. A pinch only ever presses
  a face against itself, so that's how stepping to a touching triangle changes one of her two faces.
- Only pinch flexes are offered, and none that scramble the faces, such as the V-flex.
- She takes at most one step in a flex, and only between panels that it has just brought together. So
  one that starts folded against her leaf, as in seven of the puzzles, stays put.
- Ladybugs may share a triangle. They count as gathered when their face is on top.

## The rules that it keeps

The proofs are about the game's model, and stop at the page. So for every rule below, it's only tested
that the page shows what the model says, that buttons, keys and drags do what they should, and that
changes are saved and come back as they were.

The proofs also say nothing about a call that panics, and take a puzzle's start as given. Which face
each panel gets, and where the twelve's ladybugs begin, are only tested.

A *panel* is one side of a triangle. The hexagon is six *stacks* of triangles, and a *pocket* is a gap
in a stack that a pinch can open.

| Rule | Proved | Also only tested |
|-|-|-|
| Moves are counted truly, and none is made after a win. | Every game stands where its counted moves lead from its puzzle's start, even one that's read back from a save. Each move was allowed, and none came after a win. A won game has nothing to pinch or drag. | |
| Every triangle keeps its place along the strip. | Following the paper round the hexagon meets every triangle once, in order. The faces on a triangle never change. | That no crease tears, that the paper never passes through itself, and that each side shows one whole face. |
| Only flexes that the layers allow are offered. | Until a win, a pinch is offered and works just when each of its three corners has a pocket on its counterclockwise side. It sends each top panel underneath. Any other pinch changes nothing. | That this is where paper would open, against a simpler model of it. |
| A ladybug transfers only between panels that touch. | She moves only in a pinch, onto a leaf of hers that her triangle then touches. She always moves when a pinch presses her against one, and is never lost. The mirror foretells every step, and each comes true. | Who the status line names. |
| The printed strip has the model's face order. | Each panel of the printout, front and back, has the model's face. The glue tab carries the panel that it covers. | The strip's shape, which side of the tab has that panel, and that it folds into the hexagon on screen. Nobody has yet folded one from real paper. |
| Undo and Restart go back. | Restart takes back every move, and at no moves changes nothing. Until the next move, Undo brings that game back exactly. Otherwise Undo takes back just the last move. Neither changes the map. | That neither touches the best score. |
| A best score is only ever the count of moves of a game that was won. | A game is won just when every ladybug is on top. Only a won game can add a score, which is its count of moves, and adding one makes no score worse. The next paragraph says what else could write one. | That every win is recorded, and the stars. Scores that are already in the browser are taken on trust. |
| A reload loses nothing. | Only that a game which is read back keeps the rules, and not that it's the game you left. | That the moves, the map and the offer to take back a Restart all come back, in this tab or another. |
| Hints and dead ends are right. | The way that hints follow is allowed, gathers the ladybugs, and is as short as any. If none is found, there is none. | The pars of the twelve. |
| The map grows as faces are found. | A new map has just Daisy and Clover. A move adds its new top and bottom faces, and no others. | Reading those two faces off the paper, and the lines between faces. |
| A trip is never longer than it needs to be. | Until a win, you can choose just the found faces that aren't on top and can be reached. A trip ends with its face on top or the game won, and no fewer moves would have brought that face to the top. | That every found face can be reached, and how ties are settled. |
| Every move of a trip is counted, and can be undone. | A trip's moves are counted one by one, as far as any win. As many Undos bring back the position and the moves that it began from. | |
| Every homemade puzzle that can be played can be won in its par and no fewer. | All of that, whether it comes from the workshop, a link or the saved list. Every layout whose verdict is a par makes a puzzle, and "Can't be gathered" is only said when no moves would do it. | The stars in "My puzzles", which trust the par that was saved with the name. |
| A game or best score belongs only to the puzzle that it was played on. | Only that each layout has a save key of its own, which none of the twelve has, and that a score goes under the key that its puzzle gives. | That a homemade puzzle gives its layout's key, and that the twelve's keys differ. That games are saved, and scores read, by that key. That the order of building makes no difference to a layout. |
| A link opens exactly the puzzle that it was copied from, or none. | The text after a link's `#` reads back as the same layout and name, if the name is trimmed. That an accepted text is exactly the link of what it opens is checked on every call. | That a link is refused, and saves nothing, if it's cut short or has one character lost, added or changed. Worse damage gets past its checksum about once in four billion times. |
| The workshop keeps its limits. | Everything is on the strip, and a panel has at most one leaf. A ladybug has at most five, and none unless she's on the strip. A leaf is refused just when it would be her sixth or she isn't there, and that changes nothing. A name has 1 to 40 characters. | The highlights and idle marks, trimming, and the workshop's Undo. |
| "My puzzles" lists a layout once, under its first name. | Adding a puzzle to the list changes no name that's on it, and removing one takes off no other. "Remove" acts only after a yes. | The order, and that nothing else takes a puzzle off the list. |
| No move is made but one that the player chose. | | That a double press's second half changes nothing that has just come under it, and that one on a control which stays put counts. |
| One tab's save takes nothing from another puzzle. | Only that a puzzle's saved name, or its removal, changes no other puzzle on the list. | That each puzzle's game, score and name are saved apart, and that a tab writes only those that it changed. |

As for forging a score: it's proved that only six functions save anything, that only scores.stet can
open a ledger or a slot on the scores' keys, and that nothing else writes those keys by `Storage.set` or
the browser's own API. It's only tested that those six don't write them by `Storage.set_if_unchanged`,
and that the scores' own ledger is given nothing but wins.

This is how far the tests go:

- **Every position of all 64 designs** that the model can describe with up to seven faces: tearing,
  paper passing through itself, opening, whole faces, and the order of a small face's panels.
- **Every position that the paper can reach** in the twelve puzzles, some 19,000 in all: the solver,
  against a search that works back from the wins. In those that a player can reach, which stop at a
  win: who the mirror and the status line name.
- **Every puzzle, read back from the page:** each cell of the printout, each panel of the map's small
  faces, and at each step of a best solution, the hexagon, mirror, arrows and buttons. The unfolded
  strip is read cell by cell for three puzzles. These tests read elements and where they're put, and
  not pixels, so a wrong color or shape would get past them.
- **Hundreds of random layouts on each paper:** the verdict, against a search that folds the paper at
  each step, and the highlights, against one that looks at which panels touch.
- **Trips:** the way to every face from every folding of the six papers, against trying each run of
  moves in order. Who the status line names, after every trip in four puzzles. One trip is made by taps
  at 320 × 568, and again by keyboard alone. No test uses a real screen reader.
- **The workshop:** every panel of each paper is read back, and tapped at 320 × 568. One puzzle is made
  and won by taps, and again by keyboard alone. Undo is tried on a name, a ladybug and a leaf in
  every pair, with six ways of leaving the field or the workshop between them. The reasons that it gives
  are read back after each of 160 drawn steps.
- **Large puzzles,** in the built site: test/largest.mjs fails if a verdict, a hint, a trip or a
  link takes two seconds, or the page freezes for half of one. Its searches go through up to 114,000
  positions. Some layouts have more, though none has more than 171,072. The
  longest freeze that it has seen is about a quarter of a second, as the page loads.
- **Phones and themes:** that nothing is cut off from 320 pixels up, that a tap may slip, that no
  ladybug hides a leaf, and that stars and pinches can be told apart without color. No test turns on
  a high-contrast theme.
- **A win on nine screens,** from four places on the page each: that none of the hexagon is scrolled
  away, and that the whole win shows on the five that are upright. On a phone that's held sideways,
  the verdict's buttons may be below the screen.
- **A game of each puzzle that runs past twice par:** what's stored under the scores' keys, after every
  key.
- **Double taps:** each of the game's controls that can be lined up behind a dialog's button, or under a
  puzzle's name or a winning tap as the page scrolls, on a phone.
- **Tabs at once:** ten drawn runs in two tabs that hear nothing of each other until the end, against
  the same steps taken in turn. test/tabs_at_once.mjs opens links together and during play in real
  tabs, and has two of them change one game and the draft.
- **After each event in a page test,** three `tested claim`s in play.stet check that each puzzle has
  its own game, that a hint is the solver's next move, and that moving paper is making an allowed
  move to or from the game's position.

## The code

| In site/src | What it has |
|-|-|
| rules/ | Plain types and functions, with most of the claims. Start with strip, pat, hexagon and ladybugs, and for homemade puzzles, layout. |
| play.stet, motion.stet, ledgers.stet, saves.stet, scores.stet, commands.stet, presses.stet, draft.stet, homemade.stet, links.stet | The page's state, and what changes it. The claims about saving are in app.stet, ledgers.stet, scores.stet and rules/best.stet. |
| views/ | The drawing, with a style sheet beside each file. |

Each puzzle's game, best score and entry in "My puzzles" has a storage key of its own, which starts with
"games/", "scores/" or "homemade/". Earlier versions kept each kind under one key. Those are still read,
for whatever has no key of its own, and never written, since two tabs could be converting them at once.
`storage.records` also keeps items apart, but it reads and writes a moment late, so the page couldn't
open at once on its saved game, and a reload straight after a move could be asked about.

The page uses Stet's look, icons, dialogs, toasts, shortcuts and list keys, and extra/undo in the
workshop. It leaves four parts that might have fitted. The game doesn't use extra/undo, which keeps
only earlier values, since it also needs each move, to count it and play it backward. extra/gestures
pans and zooms, while a drag here follows one pointer along a fixed line. Tabs each show a panel of
their own, while the workshop's ladybugs all work on one strip. Tooltips hide at any key or scroll,
and a face's cost has to show when Tab scrolls to it, and follow the moves that keys make.
