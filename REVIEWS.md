# Reviews

## 2027-01-08, after "Lock a game once it's set up"

Tried in Chromium, on the built page: taking inputs, pairs, long presses and layers from a locked game, Undo, a reload, two tabs, older and cut-off backups, a backup opened twice, odd names, the print view, a long press by key, and games of up to six modes of 60 actions.

Tried on 300 to 1,500 drawn games each: Pause following against a habit, pinning in place and unpinning, adopting with and without a lock, lower limits, room left for an unplaced action, and drills after a lock has given way. Those found only the adopted toggle below.

### Bugs

Each starts from the example.

**1. A backup can change a locked game with no notice, or with a false one.** The ticket says that a locked game's layout never changes without his being told. README.md says that a notice names what changed, in every open tab and after Undo too. For each case, first lock Emberfall and save a backup.

- Rename the game "Emberfall PS5". Unlock it, move Jump to Head switch in On foot, and lock it again. Open a second tab, and then open the backup in the first.
  - Right: a notice in both tabs that On foot changed.
  - Seen: Jump is back on Soft sip, and Heal, Sneak and Map move too. The first tab asks the usual "Open this backup?", and then says only "Opened the backup." The second says nothing, and nor does Undo. The sheet says "This game is locked, so its pairings stay as they are."
- Unlock it. In On foot, remove Heal and add Whistle (rarely). Lock it again, and open the backup.
  - Right: the notice says that Whistle is gone, and that Heal is on Soft sip.
  - Seen: it says "Whistle moved to Soft sip", though the game now has no Whistle. It doesn't mention Heal.
- Unlock it, add a mode Swimming with the action Dive, and lock it again. Open the backup.
  - Right: a notice that names Swimming.
  - Seen: Swimming is gone from the locked game, and there's no notice.

**2. When Pause loses its input, a locked game can lose its holds for nothing.** Lock Emberfall. In My inputs, tick the long press of Head switch, add a switch called Cheek switch, and remove Side puff, which has Pause.

- Right: Pause goes to a free input, and nothing else changes. README.md says that a locked game "loses only what it must", and that Pause takes the input that costs least. Cheek switch is free in every mode. Without the tick, the page does just this.
- Seen: Pause goes to "Head switch (long press)" in all three modes. That turns Lock on (On foot) and Gallop (On horseback) from holds into toggles, so the helper has to set those up again too. Cheek switch stays unused, and so do Hard puff and Side sip in On horseback. He's told of the toggles.

### For the owner to decide

- **Should a lock keep the long-press time?** Lock a game that uses a long press, and choose 2 seconds in My inputs. Its sheet goes from "1 second" to "2 seconds" with no notice or mark, so the sheet and the drills no longer match the adapter. README.md allows this.
- **Should putting something back mend a lock?** Lock Emberfall, and click a limit of 1 and then 3. On foot has lost Layer 2, with Heal, Sneak and Map. After a reload there's no Undo, and unlocking gives today's proposal, which may not be what the adapter has. README.md allows this, but one stray click is enough.
- **Should a new notice replace the last one?** Each change to a locked game, and each Undo of one, adds a notice that takes its own click to dismiss. At 1366 by 768, six changes and five Undos left a pile that ran off the screen and covered "Save as text" and "Print". Old ones go on saying that an action is unplaced after Undo has placed it.
- **Should an adopted toggle outlast unlocking?** Lock Emberfall, tick "I can hold it" on Hard puff, choose "Make this my usual", and unlock. Sprint goes from a toggle to a hold, though README.md says that the layout stands. He's told that On foot changed.
- **Are big games quick enough?** With nine inputs, four long presses and a limit of 4, each pin froze the page for about 2.4 s in a game of four modes of 30 actions. With ten inputs and six modes of 60, a pin took 5 to 8 s, and locking or unlocking 14 s.
