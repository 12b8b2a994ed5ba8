# Reviews

Everything below has since been fixed, or is given in README.md as a rule or a limit.

## 2027-01-08, after "Lock a game once it's set up"

Tried in Chromium, on the built page: taking inputs, pairs, long presses and layers from a locked game, Undo, a reload, two tabs, older and cut-off backups, a backup opened twice, odd names, the print view, a long press by key, and games of up to six modes of 60 actions.

Tried on 300 to 1,500 drawn games each: Pause following against a habit, pinning in place and unpinning, adopting with and without a lock, lower limits, room left for an unplaced action, and drills after a lock has given way. Those found only the adopted toggle below.

### Bugs

Each starts from the example.

**1. A backup can change a locked game with no notice, or with a false one.** The ticket says that a locked game's layout never changes without his being told. README.md says that a notice names what changed, in every open tab and after Undo too. For each case, first lock Emberfall and save a backup.

- Rename the game "Emberfall PS5". Unlock it, move Jump to Head switch in On foot, and lock it again. Open a second tab, and then open the backup in the first.
  - Right: a notice in both tabs that On foot changed.
  - Seen: Jump is back on Soft sip, and Heal, Sneak and Map move too. The first tab asks the usual "Open this backup?", and then says only "Opened the backup." The second says nothing, and nor does Undo. The sheet says "This game is locked, so its pairings stay as they are."
- Unlock it. In On foot, remove Heal and add Whistle (rarely). Lock it again, and open the backup.
  - Right: the notice says that Whistle is gone, and that Heal is on Soft sip.
  - Seen: it says "Whistle moved to Soft sip", though the game now has no Whistle. It doesn't mention Heal.
- Unlock it, add a mode Swimming with the action Dive, and lock it again. Open the backup.
  - Right: a notice that names Swimming.
  - Seen: Swimming is gone from the locked game, and there's no notice.

**2. When Pause loses its input, a locked game can lose its holds for nothing.** Lock Emberfall. In My inputs, tick the long press of Head switch, add a switch called Cheek switch, and remove Side puff, which has Pause.

- Right: Pause goes to a free input, and nothing else changes. README.md says that a locked game "loses only what it must", and that Pause takes the input that costs least. Cheek switch is free in every mode. Without the tick, the page does just this.
- Seen: Pause goes to "Head switch (long press)" in all three modes. That turns Lock on (On foot) and Gallop (On horseback) from holds into toggles, so the helper has to set those up again too. Cheek switch stays unused, and so do Hard puff and Side sip in On horseback. He's told of the toggles.

### For the owner to decide

- **Should a lock keep the long-press time?** Lock a game that uses a long press, and choose 2 seconds in My inputs. Its sheet goes from "1 second" to "2 seconds" with no notice or mark, so the sheet and the drills no longer match the adapter. README.md allows this.
- **Should putting something back mend a lock?** Lock Emberfall, and click a limit of 1 and then 3. On foot has lost Layer 2, with Heal, Sneak and Map. After a reload there's no Undo, and unlocking gives today's proposal, which may not be what the adapter has. README.md allows this, but one stray click is enough.
- **Should a new notice replace the last one?** Each change to a locked game, and each Undo of one, adds a notice that takes its own click to dismiss. At 1366 by 768, six changes and five Undos left a pile that ran off the screen and covered "Save as text" and "Print". Old ones go on saying that an action is unplaced after Undo has placed it.
- **Should an adopted toggle outlast unlocking?** Lock Emberfall, tick "I can hold it" on Hard puff, choose "Make this my usual", and unlock. Sprint goes from a toggle to a hold, though README.md says that the layout stands. He's told that On foot changed.
- **Are big games quick enough?** With nine inputs, four long presses and a limit of 4, each pin froze the page for about 2.4 s in a game of four modes of 30 actions. With ten inputs and six modes of 60, a pin took 5 to 8 s, and locking or unlocking 14 s.

## 2027-01-08, a second look, away from locks

Tried in Chromium, on the built page: number keys wherever the focus is, double clicks on Save and Remove, Enter and Escape in forms, a tab that was frozen or reached by Back while another changed, full storage, a four-layer PDF from dark mode, windows of 320 by 568 and 683 by 384, and a mode with 27 pins. About 17,000 random clicks and entries, with Undo and Redo checked along the way, gave no panic and lost nothing. On 250 drawn games of up to 12 joysticks and switches, the sheet on the screen kept the rules for every layout, and the hints finished all 1,858 drills.

Tried in tests, on 500 to 1,900 drawn games each: that an offered pin is kept, habits broken for nothing, constant actions off the main layer, room on one layer for an unplaced action, and adopting and then ticking a pair again. Only the last found anything. The first review's bugs weren't tried again, and the code hasn't changed since.

### Bugs

Each starts from the example.

**1. Unticking a pair and ticking it again can undo "Make this my usual".** Add a game with these actions, in this order: Move (steer, constantly), Melee, Aim (hold), Grenade (rarely), Torch (rarely), Attack (constantly), Reload, Dodge, Swap weapon, Map (rarely) and Inventory (rarely). Add Move + Attack + Map, and Move + Map + Torch. Choose "Make this my usual". In My inputs, click "Mouth joystick with Soft puff" twice, as he would to mend a stray click.

- Right: the layout is the one that he adopted. README.md says that it stands while his inputs, pairs, habits and limit "are as they were then". It does come back after Undo, or after a limit of 1 and then 3.
- Seen: Aim, Grenade, Swap weapon and Inventory are on other inputs, against the habits that he has just saved, and he isn't told. "Habits kept" is 9 of 13. The same two clicks moved an adopted layout in 5 of 600 drawn games of 8 to 15 actions.

**2. After he chooses a game on Rehearse, the number keys do nothing.** Open Rehearse, choose Switchback Rally from the list of games, and hold 1.

- Right: Steer lights up. The screen says "hold its number key, from a keyboard or your own adapter".
- Seen: nothing lights up for 1, 2 or 3, and the hint goes on saying "Use Mouth joystick for Steer." Nothing says why, so it looks as if the adapter has failed. The keys work again once he clicks something else, such as Driving.

**3. A locked game's sheet can say that every input is taken, beside one that's free.** Choose a limit of 2, and add Dodge, Reload and Block to On foot, as the form offers them. Map is then unplaced. Lock Emberfall, and untick "Head switch with Soft puff".

- Right: Map's reason says that the game is locked. Head switch now does nothing on the main layer, and Map is a tap that's in no combination. README.md says that the reason names the lock if the action "could have an input that's free".
- Seen: the sheet has "–" for Head switch on the main layer, and under it "Map: Every input that could do it is taken. Another input, or a higher limit on layers, may make room."

**4. Renaming a mode, or a higher limit that moves nothing, clears his finished drills.** On Rehearse, finish the first drill by holding 1, 4 and 2. Then rename On foot to Walking, or choose a limit of 4.

- Right: "1 of 8 done". README.md says that finished drills are kept until he reloads, for the same inputs, habits, actions and pairings, and none of those has changed.
- Seen: "0 of 8 done".

### For the owner to decide

- **Should a move tell him what it did to the other modes?** Move Jump to Head switch in On foot. The notice names Sneak, Heal and Map. In On horseback, Jump also leaves its usual Soft sip for Head switch, and Gallop goes from a hold on Head switch to a toggle on Hard puff, with no word of either. README.md says that he's "told which actions a move took to another input or layer", and doesn't say in which modes.
- **Is the search good enough for an ordinary game?** The game in bug 1 gets three layers, one of them just for Inventory. With a limit of 2, Inventory is unplaced, and he's told that another input or a higher limit may make room. Yet everything fits on two layers, as the page itself shows at the end of bug 1. README.md allows such a miss.
- **Should the number pad work in a rehearsal?** Only the top row of digits does. The screen says just "number key", and an adapter may send either.
