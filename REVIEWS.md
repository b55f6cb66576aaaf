# Reviews

## 2027-01-08, a second look at the same code

Two bugs, of which the first matters. The review below checked that the rules hold, so this one looked at how good the deals are, and at the screens around them.

**What I tried,** on the built site in Chromium, with phones emulated:

- 600 deals of 8 to 16 players into two teams, each against the smallest gap of any split that shares out the positions. All 200 with no locks or requests reached it. Of 200 with locks and 200 with requests, three missed it by 3 points or more, and each had locks and one or three keepers (bug 1).
- Eight seasons of 16 games, with two to four teams and a latecomer in nearly every game. Each suggestion that I took cut the gap as promised, and one was offered whenever a swap within a position would gain 3 points.
- Every move among four requests, by drag, keys and two clicks. Ctrl+Z inside a form. A drag while another tab deals, unticks or changes the number of teams.
- Storage blocked by the browser, four time zones, 25 odd pastes, a paste of 300 names, and 11 backups edited by hand.
- The display from 360 to 1920 pixels wide. With the processor slowed six times, the sample club's slowest step took under two seconds.

### Bugs

**1. With more locks on one team, a lone keeper is always dealt to the other, however lopsided that is.**

- **Input:** paste this list, tick all, and deal. Lock Ann and Bo on Red, and press "Deal again".

      Ann, 3, 3, 3
      Bo, 3, 3, 3
      Kit, GK, 9, 9, 9
      Cy
      Di
      Ed
      Flo
      Gus
      Hal
      Ivy

- **Right answer:** Ann, Bo, Kit and any two others on Red, which is 25 against 25 in every skill. Kit isn't locked, and SPEC.md asks for even teams after she "locks a few people and deals again". README.md allows that a random search "may miss the very best", but here every deal missed all 21 even splits.
- **What it did:** in 50 deals, all 150 splits had Kit on Blue, and were "Uneven", with a 28% gap. No swap was suggested once the game began. Swapping Kit by hand gave 0%.
- **It also shows in these ways:**
  - With twelve more players of 5, 5 and 5, making 22, all 60 splits had a gap of 14%, where 0% was possible.
  - One lock is enough. Take the sample club, which has two keepers ticked, deal three teams, and lock an outfield player on Red. Red had no keeper in any of 150 splits. With no lock, it had one in 21 of 30.
  - A regular pair is never parted. Take 22 players with the same ratings, of whom Kit is the only keeper. Each week, lock Ann and Cy on Red, and Bo on Blue. Kit was with Bo in 12 games of 12, though parting them costs nothing.
  - A split goes missing. Of eight such players, lock three on Red and two on Blue, and leave Kit free. The page offers two splits and says that no other turned up, though Kit on Red is a third.

**2. A form left open while another tab restores a different club changes the wrong player (minor).**

- **Input:** with a club whose first player is Ann, open "Edit Ann" and choose Keeper. In a second tab, restore a backup of the sample club. Back in the first, the form still says Ann. Press Save, or Remove.
- **Right answer:** nobody changes, since Ann has gone. README.md says that editing or removing a player changes nobody else on the roster.
- **What it did:** Save made Aisha a keeper, and Remove removed Aisha.

### For the owner to decide

1. **Someone who's removed and added again during a game is in its record twice.** Remove Ann, add her by "Someone new", and finish. History has "Ann, Ann, Bo, Cy, Di, Ivy". The page takes them for two people.
2. **A slow double tap on "Back to splits" can deal the teams away.** On a phone 390 pixels wide, "3 teams" appears under the finger, so a second tap after half a second deals three teams. Quick double taps were ignored, and Undo is there until a reload.
3. **On a narrow phone, the display breaks longer names in the middle.** With four teams at 360 pixels, it showed "Alexandr" above "a", and "Francesc" above "a".

## 2027-01-08, after "Let me pick the two who swap"

One small bug, and nothing that breaks the brief's rules or the ticket's two "must hold" rules.

**What I tried,** on the built site in Chromium, with phones emulated:

- About 4,000 random ticks, locks, moves, deals and swaps of both kinds, with 6 to 10 players, two to four teams, many keepers and up to six requests. Each result was compared with every possible split: sizes, keepers, requests, how many moved, and which swaps were refused. The pitches, the gaps and the filed record were checked too. All agreed.
- A swap by mouse, touch and keyboard, with the storage really full, and in a game that's over twelve hours old. Double clicks on a swap, Forget, Finish game and a request's Remove each acted once.
- A second window, a frozen tab, and one brought back by Back. Each caught up.
- A backup made in a game, restored and undone, and one cut short. Odd pasted text. Three addresses with no signal.
- 120 players with 40 ticked, and 520 past games. The slowest step took about a second.

### Bug

**1. A pasted name with an invisible character before it is listed out of order (minor).**

- **Input:** with Ann, Bo, Cy and Di on Red, and Ed, Flo, Gus and Hal on Blue, paste `1.<U+2060> <U+2060>Zed` and `2.<U+2060> <U+2060>Abe`, where `<U+2060>` is the invisible word joiner that a chat app may put in a numbered list. Tick both and play. Zed is on Red and Abe on Blue. Open Ed's "Swap with…".
- **Right answer:** Ann, Bo, Cy, Di, Zed. README.md says that the list is in order of name, and that invisible characters and extra spaces don't make a name different.
- **What it did:** Zed, Ann, Bo, Cy, Di. "Who's here?" starts Abe, Zed, Ann. The display errs the other way, and has Ed, Flo, Gus, Hal, Abe. Nothing on the screen shows why.

### For the owner to decide

These follow README.md's rules, but could hurt.

1. **A leaver who comes back leaves the record wrong.** Start a game with Ann, Bo, Cy, Di and Ivy on Red, and Ed, Flo, Gus and Hal on Blue, all alike. Untick Hal, and Ann moves to Blue. Tick him again, and he joins Red. The display has five against four to the end, but History has Ann, Bo, Cy, Di, Hal and Ivy against Ed, Flo and Gus. Ann and Hal were never on one team, and later deals count them as teammates. Should a forced move count once the leaver is back?
2. **Undo can take last week's game out of the history, and doesn't say so.** Play a game, and leave the tab open until it has finished by itself. A week later, Undo takes back "Play these teams", and the filed game with it. One tick then ends Redo, and the game is gone. Should finishing by itself end Undo, as it does when another tab finishes the game?
3. **With one keeper a side, a keeper can't swap with an outfield player,** though the ticket says that positions don't matter. The page says why. This is the question at the top of README.md.
4. **A request can go with no swap offered, though "Swap with…" mends it.** Ann is the only keeper, Bo is locked beside her, and they're to be kept apart. Nothing is offered, and swapping Ann with Ed by hand keeps the request. The tickets ask for that, but README.md promised an offer whenever one swap would do, so I corrected it.
5. **A pasted rating that isn't in plain digits reaches the display.** `Lu ⑧ ③ ⑥`, `Jo ★★★★` and `Mo eight` are each taken as a name and shown whole.
6. **A tab that has missed another's change undoes that change along with its own step.** I saw this only by changing the save behind the page's back, and not with real tabs.
