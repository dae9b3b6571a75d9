# Reviews

## 2027-01-08, at 69d8c47

**No bug found.** All of this was tried on the built page, in Chromium.

- 158 random games, in cases and files, at both desks and against all four opponents, with hints, taking back, going back, inking and reloads. The choices, seals, answers, boasts, verdicts, blame, awards and record all agreed with a separate model of the rules.
- That model solved the 16 cases and 200 files. Each can be won from the player's desk, and each file's page gives the right number of moves. The slowest took under 80 ms to open and give a hint.
- Double clicks, keys with modifiers or behind a dialog, keys after the focused button has gone, and odd file numbers.
- Damaged saves, full or refused storage, and two tabs. When it can't save, the page says so and plays on.
- A phone 320 px wide, ten seals, and a game of 26 moves.

### For the owner to decide

1. **Inking can rub out a line with no mistake in it.** This is README.md's open question. In The Pencil, pencil Refer to Birds, Refer to Keys, Settle, Forward to Bells, Settle, Forward to Rain and Forward to Ink. Every move is perfect, and the page says "That way, you would win." *Ink it in* keeps three moves and drops four, since he prefers Forward to Tea, which is just as good. The sketch can't be got back. The ticket says to play the sketched line. He has such a tie on a perfect line in 9 of the 16 cases, and the player isn't told how he breaks it.
2. **A second window can remove the note that says so.** With the page open in two windows, pencil Forward to Tea and Forward to Ink in The Goose, and ink it in. In 4 tries of 6, the note went when he answered, after 1.4 seconds. With one window it stays until the player goes on. It also stayed in all 12 tries with the other tab in the background.
3. **A damaged save starts afresh without a word.** With the end cut off `career`, the page shows 0 of 16 won and no notice. The next move saves over it. The old text is kept under `career.unread`, but the page never offers it.

### Limits that the owner has already accepted

- Two tabs that save at once can lose an award. With a winning move and *Take back* scripted for the same millisecond, a distinction was saved and then lost in 3 tries of 40.
- Help counts only against its own run. Reading his plan in a duel on The Goose, and then playing it in the case, earns a distinction.

### What's called proved

Two slips, made in a scratch copy, left the claims true. README.md is corrected for both.

- *Start again* could count as help in a case, once a move has been made. The tests that press it in a case pass with that slip too. The page does the right thing today.
- The Junior could look 3 moves ahead, since the claims take each official's sight from the code. A test does pin 2 and 6.

## 2027-01-08, at 328210d

**One bug found.** This review looked where the one above didn't. All of it was tried on the built page, in Chromium, with touch and display settings emulated.

- A whole career: all 16 cases, and all 200 files against each official, going on by *Next case* and *Next duel*. Each was won by hints, started again, penciled and inked. The awards, the record and the last messages were right, and outlasted a restart of the browser. The heap stayed under 6 MB.
- On those 4,813 penciled moves, the preview and the words on the choice agreed with what then happened. The Secretary's plan was always the game that the hints led to.
- Saves made by three earlier builds (6294e39, 11af559 and e7256c0), an old tab left open beside a new one, and a rollback. Nothing was lost.
- Coming back by the Back button, waking a frozen tab, and clearing the storage from another tab.
- Enter and Space held on seven of the buttons, Caps Lock, other keyboard layouts, and repeated taps.
- Widths from 320 to 3840 px, large text, dark mode and high contrast.

### The bug

**Pressing Space to scroll *Case files* throws away the case in hand.**

- **Input:** Use a laptop's window, such as 1366 by 650, where the list of cases doesn't fit. Open The Window, play Forward to Haste, and let him answer. Click *Case files* with the mouse, and press Space to see the rest of the list.
- **Right answer:** The list scrolls, as *How to play* does, or nothing happens. The game is kept, since the player hasn't picked a case. README.md says that a real move is only lost by taking back, going back, starting again, or opening a case or a duel.
- **What it did:** It opened The Goose, and saved that over the game. Nothing on the screen had marked The Goose as selected, and the highlighted folder was the case in hand. Opening The Window again gives an empty slip. The same happens at 1280 by 720, and from a duel, where the game that's lost isn't even showing. Awards are kept.

### For the owner to decide

1. **On a phone, *Start again* can slide under the finger.** At 390 by 844, open The Abolition, play Forward to Tea, and let him answer. Tap the lower right of Refer to Forms, and then the same spot again. The second tap lands on *Start again*, and the game is gone. A double tap was ignored at 0.34 seconds apart, but not from 0.49 to 0.94. *Take back* moves too: after penciling a win, a second tap on its spot pencils a move, in all five cases tried.
2. **In high contrast, a small board doesn't tell Forward from Refer.** With forced colors, in a window 800 px wide, The Goose shows Fog's Forward to Forms and Refer to Forms as the same arrow and word. At any width the dots all lose their colors, so only their columns tell them apart. The list of choices is still clear, but it covers only the present ministry.
