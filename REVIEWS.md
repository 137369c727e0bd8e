# Reviews

## 2027-01-09, of f824cc7

I drove the built site in Chromium, with real keys, clicks and taps. A is the ▲ pinch, V is the ▼
pinch, and T turns it over. Each input starts with nothing saved.

### Bugs, worst first

**1. Of two links that are opened together, one puzzle is lost without a word.**

- *Input:* open these in two new tabs at once, as "Open all" would. I had a script middle-click both
  on another site, with no pause.

      /#puzzle=AAQJCAAAAgAAAAAAAAAAAAADAAAAAAA.T25l.15fa911c
      /#puzzle=AAEICQAAAAEAAAEAAAAAAAACAAAAAAA.VHdv.b17748eb

- *Right:* one tab shows "One" and the other "Two", and "My puzzles" lists both. README.md says that
  opening a link adds its puzzle and opens it, and that none is removed without a yes.
- *Seen:* in 6 tries of 6, only one was listed. The other's tab showed puzzle 1, with no message, and
  its link had gone from the address, so a reload couldn't bring it back.
- *How close:* these two were both kept when opened 150 ms apart. With bug 2's link first, one was
  still lost at 150 ms, in 5 tries of 6, and none at 300 ms. Of three links with the layouts of puzzles
  10 to 12, some were lost every time at 200 ms apart, and none at 400 ms.

**2. A link that's opening in another tab takes back a move in this one.**

- *Input:* in puzzle 6, play A. Open this link, which is `deep` in test/largest.mjs, in a tab behind,
  and at once press T five times, 300 ms apart.

      /#puzzle=BQoSCRMCAAADAwQCAAEABAMAAwACAAMBAAECAAEAAQAABAAAAAAAAAQAAgQAAAA.Qmln.4823a3bf

- *Right:* Moves is 6. README.md says that the browser keeps each puzzle's moves, and the link is to
  another puzzle.
- *Seen:* Moves went to 2, back to 1 by itself, and ended at 5. That was in 14 tries of 20, and in 2 of
  8 in another run. With a link to puzzle 12's layout, it was none of 8.

**3. After Escape, the workshop's Undo skips a name, which can't be got back.** This one is small.

- *Input:* open the workshop, type "first" as the name, and press Escape. Play A. Open the workshop,
  select the name, type "second" over it, and press Undo.
- *Right:* "first". README.md says that Undo takes back every change, one at a time, and these are two
  runs of typing. It is "first" if the workshop was left by "Close".
- *Seen:* the name is blank, and Undo is disabled.

### For the owner to decide

These look deliberate, but could hurt a player.

- **Saves that can't be read are dropped in silence.** With the saved games and scores cut short by
  hand, every puzzle started over with no best score, and nothing said so. The old games are kept under
  "games.unread", which the page doesn't offer.
- **Saved scores are taken on trust.** One that's edited to 1 shows as Best 1 in puzzle 1, whose par is
  2, and no win can replace it.
- **A trip can stop short of its face.** In puzzle 3, after AVV, "Go to Daisy: 3 moves" makes two, and
  wins with Clover on top. README.md gives this rule, and the ticket left it open.
- **One tap on the map after a Restart loses the old game for good,** as the ticket's case 7 asks.

### What else I tried, and found right

- **Play:** 2,100 random steps in two tabs, one of them by taps at 320 × 568, against a model of plain
  stacks of paper. They had moves, trips, hints, Undo, Restart, reloads and 151 wins, among the twelve
  and homemade puzzles on every paper. Pars, costs, ties, dead ends, status lines and best scores agreed.
- **Trips:** the map stays still through trips by keyboard, on five screens. A homemade win by a trip of
  seven moves, with four ladybugs crossing, fits 320 × 553.
- **Names and links:** 18 odd names, such as 40 and 41 emoji, markup, Hebrew and unusual spaces. Links
  that were damaged, escaped, opened twice or given a query.
- **Keys:** with modifiers, with Caps Lock, held down, and behind four dialogs. Eight quick clicks on Undo.
- **Saving:** a frozen tab, Back to a cached page, full storage, 5,000 moves and 441 listed puzzles.
- **Printing:** each paper takes one page of A4 or Letter, and a toast isn't printed.

I didn't try another browser, a real screen reader or real paper.
