# Reviews

## 2027-01-08, after "Let me pick the two who swap"

One small bug, and nothing that breaks the brief's rules or the ticket's two "must hold" rules.

**What I tried,** on the built site in Chromium, with phones emulated:

- About 4,000 random ticks, locks, moves, deals and swaps of both kinds, with 6 to 10 players, two to four teams, many keepers and up to six requests. Each result was compared with every possible split: sizes, keepers, requests, how many moved, and which swaps were refused. The pitches, the gaps and the filed record were checked too. All agreed.
- A swap by mouse, touch and keyboard, with the storage really full, and in a game that's over twelve hours old. Double clicks on a swap, Forget, Finish game and a request's Remove each acted once.
- A second window, a frozen tab, and one brought back by Back. Each caught up.
- A backup made in a game, restored and undone, and one cut short. Odd pasted text. Three addresses with no signal.
- 120 players with 40 ticked, and 520 past games. The slowest step took about a second.

### Bug

**1. A pasted name with an invisible character before it is listed out of order (minor).**

- **Input:** with Ann, Bo, Cy and Di on Red, and Ed, Flo, Gus and Hal on Blue, paste `1.<U+2060> <U+2060>Zed` and `2.<U+2060> <U+2060>Abe`, where `<U+2060>` is the invisible word joiner that a chat app may put in a numbered list. Tick both and play. Zed is on Red and Abe on Blue. Open Ed's "Swap with…".
- **Right answer:** Ann, Bo, Cy, Di, Zed. README.md says that the list is in order of name, and that invisible characters and extra spaces don't make a name different.
- **What it did:** Zed, Ann, Bo, Cy, Di. "Who's here?" starts Abe, Zed, Ann. The display errs the other way, and has Ed, Flo, Gus, Hal, Abe. Nothing on the screen shows why.

### For the owner to decide

These follow README.md's rules, but could hurt.

1. **A leaver who comes back leaves the record wrong.** Start a game with Ann, Bo, Cy, Di and Ivy on Red, and Ed, Flo, Gus and Hal on Blue, all alike. Untick Hal, and Ann moves to Blue. Tick him again, and he joins Red. The display has five against four to the end, but History has Ann, Bo, Cy, Di, Hal and Ivy against Ed, Flo and Gus. Ann and Hal were never on one team, and later deals count them as teammates. Should a forced move count once the leaver is back?
2. **Undo can take last week's game out of the history, and doesn't say so.** Play a game, and leave the tab open until it has finished by itself. A week later, Undo takes back "Play these teams", and the filed game with it. One tick then ends Redo, and the game is gone. Should finishing by itself end Undo, as it does when another tab finishes the game?
3. **With one keeper a side, a keeper can't swap with an outfield player,** though the ticket says that positions don't matter. The page says why. This is the question at the top of README.md.
4. **A request can go with no swap offered, though "Swap with…" mends it.** Ann is the only keeper, Bo is locked beside her, and they're to be kept apart. Nothing is offered, and swapping Ann with Ed by hand keeps the request. The tickets ask for that, but README.md promised an offer whenever one swap would do, so I corrected it.
5. **A pasted rating that isn't in plain digits reaches the display.** `Lu ⑧ ③ ⑥`, `Jo ★★★★` and `Mo eight` are each taken as a name and shown whole.
6. **A tab that has missed another's change undoes that change along with its own step.** I saw this only by changing the save behind the page's back, and not with real tabs.
