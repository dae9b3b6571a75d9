# Reviews

## 2027-01-08, at 69d8c47

**No bug found.** All of this was tried on the built page, in Chromium.

- 158 random games, in cases and files, at both desks and against all four opponents, with hints, taking back, going back, inking and reloads. The choices, seals, answers, boasts, verdicts, blame, awards and record all agreed with a separate model of the rules.
- That model solved the 16 cases and 200 files. Each can be won from the player's desk, and each file's page gives the right number of moves. The slowest took under 80 ms to open and give a hint.
- Double clicks, keys with modifiers or behind a dialog, keys after the focused button has gone, and odd file numbers.
- Damaged saves, full or refused storage, and two tabs. When it can't save, the page says so and plays on.
- A phone 320 px wide, ten seals, and a game of 26 moves.

### For the owner to decide

1. **Inking can rub out a line with no mistake in it.** This is README.md's open question. In The Pencil, pencil Refer to Birds, Refer to Keys, Settle, Forward to Bells, Settle, Forward to Rain and Forward to Ink. Every move is perfect, and the page says "That way, you would win." *Ink it in* keeps three moves and drops four, since he prefers Forward to Tea, which is just as good. The sketch can't be got back. The ticket says to play the sketched line. He has such a tie on a perfect line in 9 of the 16 cases, and the player isn't told how he breaks it.
2. **A second window can remove the note that says so.** With the page open in two windows, pencil Forward to Tea and Forward to Ink in The Goose, and ink it in. In 4 tries of 6, the note went when he answered, after 1.4 seconds. With one window it stays until the player goes on. It also stayed in all 12 tries with the other tab in the background.
3. **A damaged save starts afresh without a word.** With the end cut off `career`, the page shows 0 of 16 won and no notice. The next move saves over it. The old text is kept under `career.unread`, but the page never offers it.

### Limits that the owner has already accepted

- Two tabs that save at once can lose an award. With a winning move and *Take back* scripted for the same millisecond, a distinction was saved and then lost in 3 tries of 40.
- Help counts only against its own run. Reading his plan in a duel on The Goose, and then playing it in the case, earns a distinction.

### What's called proved

Two slips, made in a scratch copy, left the claims true. README.md is corrected for both.

- *Start again* could count as help in a case, once a move has been made. The tests that press it in a case pass with that slip too. The page does the right thing today.
- The Junior could look 3 moves ahead, since the claims take each official's sight from the code. A test does pin 2 and 6.
