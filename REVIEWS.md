# Reviews

## 2027-01-09, of f824cc7

I drove the built site in Chromium, with real keys, clicks and taps. A is the ▲ pinch, V is the ▼
pinch, and T turns it over. Each input starts with nothing saved.

### Bugs, worst first

**1. Of two links that are opened together, one puzzle is lost without a word.**

- *Input:* open these in two new tabs at once, as "Open all" would. I had a script middle-click both
  on another site, with no pause.

      /#puzzle=AAQJCAAAAgAAAAAAAAAAAAADAAAAAAA.T25l.15fa911c
      /#puzzle=AAEICQAAAAEAAAEAAAAAAAACAAAAAAA.VHdv.b17748eb

- *Right:* one tab shows "One" and the other "Two", and "My puzzles" lists both. README.md says that
  opening a link adds its puzzle and opens it, and that none is removed without a yes.
- *Seen:* in 6 tries of 6, only one was listed. The other's tab showed puzzle 1, with no message, and
  its link had gone from the address, so a reload couldn't bring it back.
- *How close:* these two were both kept when opened 150 ms apart. With bug 2's link first, one was
  still lost at 150 ms, in 5 tries of 6, and none at 300 ms. Of three links with the layouts of puzzles
  10 to 12, some were lost every time at 200 ms apart, and none at 400 ms.

**2. A link that's opening in another tab takes back a move in this one.**

- *Input:* in puzzle 6, play A. Open this link, which is `deep` in test/largest.mjs, in a tab behind,
  and at once press T five times, 300 ms apart.

      /#puzzle=BQoSCRMCAAADAwQCAAEABAMAAwACAAMBAAECAAEAAQAABAAAAAAAAAQAAgQAAAA.Qmln.4823a3bf

- *Right:* Moves is 6. README.md says that the browser keeps each puzzle's moves, and the link is to
  another puzzle.
- *Seen:* Moves went to 2, back to 1 by itself, and ended at 5. That was in 14 tries of 20, and in 2 of
  8 in another run. With a link to puzzle 12's layout, it was none of 8.

**3. After Escape, the workshop's Undo skips a name, which can't be got back.** This one is small.

- *Input:* open the workshop, type "first" as the name, and press Escape. Play A. Open the workshop,
  select the name, type "second" over it, and press Undo.
- *Right:* "first". README.md says that Undo takes back every change, one at a time, and these are two
  runs of typing. It is "first" if the workshop was left by "Close".
- *Seen:* the name is blank, and Undo is disabled.

### For the owner to decide

These look deliberate, but could hurt a player.

- **Saves that can't be read are dropped in silence.** With the saved games and scores cut short by
  hand, every puzzle started over with no best score, and nothing said so. The old games are kept under
  "games.unread", which the page doesn't offer.
- **Saved scores are taken on trust.** One that's edited to 1 shows as Best 1 in puzzle 1, whose par is
  2, and no win can replace it.
- **A trip can stop short of its face.** In puzzle 3, after AVV, "Go to Daisy: 3 moves" makes two, and
  wins with Clover on top. README.md gives this rule, and the ticket left it open.
- **One tap on the map after a Restart loses the old game for good,** as the ticket's case 7 asks.

### What else I tried, and found right

- **Play:** 2,100 random steps in two tabs, one of them by taps at 320 × 568, against a model of plain
  stacks of paper. They had moves, trips, hints, Undo, Restart, reloads and 151 wins, among the twelve
  and homemade puzzles on every paper. Pars, costs, ties, dead ends, status lines and best scores agreed.
- **Trips:** the map stays still through trips by keyboard, on five screens. A homemade win by a trip of
  seven moves, with four ladybugs crossing, fits 320 × 553.
- **Names and links:** 18 odd names, such as 40 and 41 emoji, markup, Hebrew and unusual spaces. Links
  that were damaged, escaped, opened twice or given a query.
- **Keys:** with modifiers, with Caps Lock, held down, and behind four dialogs. Eight quick clicks on Undo.
- **Saving:** a frozen tab, Back to a cached page, full storage, 5,000 moves and 441 listed puzzles.
- **Printing:** each paper takes one page of A4 or Letter, and a toast isn't printed.

I didn't try another browser, a real screen reader or real paper.

## 2027-01-09, of 28e9a57

A second look at the same code, where the review above didn't go. I drove the built site in Chromium,
and didn't try its three bugs again. Each input starts with nothing saved.

### Bugs, worst first

**4. A double click in "My puzzles" also pinches the paper, and can lose a restarted game for good.**

- *Input:* in a window of 1280 × 900, open this link. Choose puzzle 12, play AATVTVAVAAVVAVVAVV, and
  press Restart. Without scrolling, click "Remove" beside "One", and double-click the middle of the
  "Remove" that confirms it.

      /#puzzle=AAQJCAAAAgAAAAAAAAAAAAADAAAAAAA.T25l.15fa911c

- *Right:* "One" is removed, Moves stays 0, and Undo brings back 18 moves, as it does after a single
  click. README.md says that the offer lasts until the next move, and the player chose none. The page's
  buttons ignore such a second click, as when "Play again" is double-clicked.
- *Seen:* the second click pinched the ▲ corner that the question had been hiding. Moves was 1, and no
  Undo brought the 18 back. That was in 6 tries of 6, at 1280 × 900 and 1920 × 950, with pauses of 60 to
  250 ms. On eight other screens the button missed the corners, or nearly.
- *Also:* a double tap on a puzzle's name opens it and makes a move in it, if a corner scrolls under the
  finger. At 375 × 667, open that link, choose puzzle 2, and scroll until "One" is 291 pixels from the
  top. Tap it twice, 89 pixels from the left: Moves is 1, and not 0. I saw the like on five screens.

**5. The workshop gives the wrong reason for disabling "Play it".** This one is small.

- *Input:* open the workshop, and copy "First Fold". Choose Plum and "Put a leaf", and tap F1, which is
  rightly refused. Then add " with a name that is much too long" to the name.
- *Right:* "A name can have at most 40 characters.", since that's all that stops it from being played.
- *Seen:* "Play it" is disabled beside "Par 2", and the only reason shown is "Put Plum on a triangle
  before giving her a leaf." The true one came once I chose Ruby. A refused sixth leaf does the same.

### For the owner to decide

- **There are larger puzzles than test/largest.mjs has.** README.md gives 114,000 positions as the most
  that was found, and the test's largest with a par has 72,000. This one has par 43, and my search went
  through 133,000. Opening it froze the page for 190 to 535 ms in 21 tries, once past the half second
  that's allowed. The test's `deep` took 129 to 463 ms, so the machine was noisy, and I don't call it a
  bug.

      /#puzzle=BREVCwUDAQEAAAADAAAAAAEAAgIAAgAEAAAAAAQAAAIDAwAAAgAEAwQEAAEAAAE.SHVnZQ.2542189c

- **The shortcuts need a Latin keyboard layout.** Sent as a Russian layout sends them, the A and T keys
  did nothing.
- **The paper's list clears the draft at each arrow key,** so looking through it by keyboard takes one
  Undo for each press, and a reload before those loses the draft. README.md's rules allow this.

### What else I tried, and found right

- **The printout, folded:** a script read each of the twelve sheets' shapes, and folded them by the
  printed steps. Fronts met backs, each ring closed with glue on glue, and both sides matched the screen,
  with no mirroring. A name of 40 Ws still prints on one page, on every paper, and from a phone.
- **The workshop:** 2,900 random steps, by mouse and by taps at 320 × 568, against a model made from
  those folded sheets. Verdicts, highlights, idle leaves, Undo, reloads and the list agreed, through 70
  uses of "Play it". I also tried an input method, Ctrl+Z, two tabs, a turned phone and 400% zoom.
- **Drags:** let go off the paper, cancelled, with three fingers, as a scroll, and with a right click, a
  key or a hint in the middle.
- **A win that's still moving:** a reload, Undo, Enter, and opening the workshop.
- **Links:** Back and Forward after a removal, and one that arrives while a dialog is open.
- **Storage:** blocked, cleared by another tab, and holding a save without the offer to undo a Restart.
- **A light high-contrast theme,** in the game and the workshop.

I didn't try another browser, a real screen reader or real paper either.
