# Referred to Another Ministry

A duel of paperwork, in HTML and SVG. You are the Clerk. You and the Secretary take turns routing one petition through nine ministries, and you win by landing it on your desk with no referral outstanding. He has planned every nested errand to the end of the game, but you move first, and all sixteen cases can be won. Duels add 200 fresh files, two gentler opponents, and a game for two friends.

It's written in Stet, whose pages are experimental. It has only been tried in Chromium.

    stet run --watch    # serves it at http://127.0.0.1:8080
    stet prove          # proves the claims
    stet test           # runs the tests, some of which need Chromium
    stet release        # writes the site to site/dist

`stet test --scripts` also tries the built page in forced colors, with node and Chromium.

## Playing

Pick an option at the ministry where the petition is, on the board, in the list beside it, or with the keys 1 to 3. Pointing at one previews it.

- **Forward** sends the petition on.
- **Refer** sends it on with this ministry's seal on top of the stack.
- **Settle** takes off the top seal, and returns the petition to the ministry that added it.

An option can be used once, and only if one of its dots matches the top seal. White is for no seal. The top seal's column is shaded.

With forced colors, as in high contrast, a referral's arrow is on a solid disk, and each dot has a shape: a ring for no seal, a square for red, a diamond for gold and a triangle for blue.

*Think ahead in pencil* lets you try moves for both sides, and is free. There, *Take back* and *Start again* only undo the sketch. With the pencil down, you can take a move back, get a hint, or read the Secretary's whole plan. A win in one run from the first move, with none of those three, earns a distinction. Starting again, or taking back every move, begins a new run. After a loss, the page names the move that threw the win away. Your awards and the case in hand are saved in the browser, and opening another case drops the moves of that one. Games are dropped without asking. A hint says when no win can be forced any more.

Until the real game ends, the buttons under the choices keep their places, in ink and in pencil, wherever the page is scrolled to. So the choices have a fixed space, which scrolls if a wide font needs more, and the page doesn't get shorter than you've scrolled.

Every dialog opens with the focus on its heading, so Space scrolls it, and no key changes a game until you've moved to a control. In *Case files*, Tab moves a ring from case to case, and Enter or Space opens the one that has it.

*Ink it in*, or the key I, puts the pencil down and plays the sketch in the real game, with no pauses. It's there only in pencil, once a move has been sketched. Inked moves are ordinary moves, and only the last is heard. Inking isn't help, and forgives none. If you penciled a move for an official that isn't the one he chooses, the moves before it are inked, the rest are rubbed out, and the page says so until you go on, or another window changes what's saved. Whenever inking leaves him to move, he answers after his usual pause. Between friends, the whole sketch is inked.

## Duels

In *New duel* you pick the papers and the opponent. The papers are a case, or a fresh *file* from 1 to 200. Ink always moves first. In an even file your desk is at Keys, so he opens.

- **The Junior** looks 2 moves ahead and **the Deputy** 6, counting both sides' moves, his own first. Each takes the quickest win that he can force within sight, or else avoids any loss within sight, or delays it longest. Among equals he takes the option that's printed nearest the bottom. His face and his boasts show only what he sees.
- **The Secretary** plays as he does in a case.
- **A friend** shares the screen. *Take back* drops one move, and there's no hint, plan or blame.

Help works as it does in a case, and counts only against that duel. The hint and the plan assume perfect play. His opening move is never taken back, and taking back every move of your own begins a new run.

*The record* counts the different files that you've won against each official in a run with no help. It's shown in *New duel*, and when a file is won. After a win that counts, the page offers the next file that isn't on his record.

One duel is saved beside the case in hand, and a new one replaces it. The tabs at the top switch between them. That rubs out any sketch, and so does opening a case from a duel. Nobody moves in the game that isn't showing.

## Damaged saves

If the awards or the record start afresh because their save can't be read, a notice in the opponent's place says which. That includes a save whose list of them is missing, or has entries of which none can be read. The notice stays until you dismiss it or make a real move, by hand or by inking, so a penciled move or his answer leaves it there.

The page doesn't try to repair a save. The damaged one stays until a case, or for the record a duel, is next saved, and until then each visit brings the notice back. There's no notice if only the game in hand can't be read, or only some of the wins.

## The rules that it keeps

1. Referrals are settled strictly from the top, and each returns to the ministry that issued it.
2. Every move spends one printed option, so the game always ends.
3. No opponent, at either desk, treats a desk as a win while a referral remains.
4. A game's recorded moves lead, each from the one before, to its petition.
5. Nothing that's penciled touches the real game, or what's saved, until it's inked in. Short of that, only opening another case or starting a new duel touches a real game in pencil.
6. An award needs a real win, and is never lowered or lost. A distinction needs a run with no help.
7. The move that's blamed for a loss is the player's own, and the last before which a win could be forced.
8. Nothing done in a duel changes the case in hand, its help or any award.
9. Every file can be won from the player's desk, whatever the opponent does, in no fewer than 7 moves of perfect play.
10. The record never falls. It only gains a file that has just been won against an official, in a run with no help.
11. An official's moves are of his own choosing. Nobody else moves for him.
12. Inking never loses or changes a move that was already made.
13. Inking stops before any move that the official wouldn't choose, even an equally good one.
14. A game or a sketch is lost only by using a control that the player chose.
15. The awards and the record never start afresh from a damaged save without the player being told.
16. *Start again*, with the pencil down, always begins a run with no help.

The first three are the brief's. It leaves two things open, which the owner has settled like this. A desk's owner wins whoever delivers the petition. If no option can be used, the petition is *shelved*, and nobody wins.

## What's proved

These hold for any set of printed options, and not just the cases and files.

- A move changes only the top of the stack. However many errands are nested in a referral, the move that takes its seal off returns the petition to its issuer, with the older seals as they were (petition.stet, guarantees.stet).
- An option can be used exactly when it's unspent, it matches the top seal, nobody has won, and, for Settle, there's a seal to take off. A move spends that option and no other, so no game has more than 36 moves (the same files).
- The options that are listed for a ministry are the ones that the rules use there (rulebook.stet).
- A side has won exactly when the petition is at its desk with no seals (petition.stet).
- Every official finds a legal move whenever there is one, at either desk. None counts a desk as a win while a referral remains (search.stet, opponents.stet).
- The Secretary's move is perfect: trying every possible game would find none better (search.stet).
- The Junior and the Deputy each take the quickest win within sight, or else avoid a loss within sight, or delay it longest. Among equals they take the option that's printed nearest the bottom (opponents.stet). How far each one sees is only tested.
- The moves of the plan are all perfect, and lead from where the game stands to the ending that it names. If that's a win, they end on the winner's desk with no seals (outlook.stet).
- An official expects to win only if he can force that within his sight, with no referral outstanding (outlook.stet). He then wins in no more moves than he expected, whatever the player tries (guarantees.stet).
- A game's moves are legal, are numbered from 1, and lead from a new petition to the present one. Replaying the saved moves brings back the same game, and replaying fewer brings it back as it was then. A replay stops at the first illegal move (game.stet).
- The move that's blamed is the player's, at either desk. A win could be forced just before it, and never after it. In a finished game that could have been won, a move is blamed exactly when the player didn't win (outlook.stet).

The rest are about the controls, and hold whatever has been saved. A *step* is one use of a control, or one answer by an official. The *career* is the case in hand and the awards. A *run* is one attempt at a game, from the player's first move.

- With the pencil down, a legal choice on a person's turn is made. On an official's turn, his answer is one move, chosen as above. No other step but inking adds a move, so the page never moves for a friend (desk.stet).
- Going back to a move restores the game as it was just before it. Taking back drops your last move and any answer, or one move between friends. It never drops an official's opening move (desk.stet).
- Opening a case, starting a duel and switching each show the game that was picked, and nothing else changes which is showing. No sketch or help follows from a case to a duel, or back (desk.stet).
- Nothing done in a duel changes the case in hand, its help or any award. Nothing done in a case changes the duel or the record, and switching changes neither (desk.stet).
- Until it's inked in, what has been penciled makes no difference to the real game, to what's saved or to the help that's given. In pencil, the player can change what's saved only by inking or by picking another game (desk.stet).
- Inking keeps every move that was made, adds the sketch's moves in order, and puts the pencil down. It stops early only at a move that the rules forbid, or that an official wouldn't make. Each move that it makes for him is the one that he would have chosen. It isn't help, and forgives none. With the pencil down or an empty sketch, it does nothing (desk.stet).
- A real move is only lost by taking back, going back or starting again with the pencil down, by starting a new duel, or by opening another case, or the same one once it's over (desk.stet).
- A step that wins a case earns its award, which is a distinction if there was no help. No other step gives or raises an award, and none lowers or removes one (career.stet, desk.stet).
- A step that wins a file against an official, with no help, puts it on his record. No other step adds to the record, and none takes from it. The next file is the first after this one that isn't on his record, going round from 200 to 1 (duels.stet, desk.stet).
- No run earns a distinction or a place on the record if a hint or the plan was shown in it, or a move was taken back (guarantees.stet). This doesn't stop a player from using what they saw in an earlier run, or in a duel on the same case.
- A step counts as help only if it shows a hint or the plan, or drops a move. Friends are shown no hint or plan (desk.stet).
- With the pencil down, starting again clears the moves of the game that's showing, forgives its help, and puts away any hint or plan, in a case and in a duel (desk.stet).
- Apart from the mute setting, the page saves only through two functions, one for the career and one for the duels. They're only ever asked to save the result of a step (app.stet). This assumes that a page runs as Stet's experimental model says.

## Where the proofs stop

They don't cover what's drawn, the browser's storage, or other tabs, and most say nothing about a call that panics. These are only tested:

- That each case can be won in the number of moves that it shows, and that its ministries offer different options under each seal.
- That each of the 200 files can be won from the player's desk, in no fewer than 7 moves, and that at most a third of a 4-move player's games against the Junior end shelved. The tests try every game of every file, with a search of their own. They also check that the files differ from each other, and haven't changed.
- That the Junior looks 2 moves ahead, and the Deputy 6.
- That *Start again* can be pressed when there's a move of yours to clear, or help to forgive.
- That a file number which doesn't exist is refused, and that the form starts the duel that was picked.
- That each button and key sends the right step, just once if the key is held, and that an official is asked to answer.
- That no key changes a game in a dialog that has just opened, and that the buttons keep their places. That's tried in eight windows, from 320 to 1920 px wide, with the test machine's fonts.
- That with forced colors, light or dark, the marks, the dots and the top seal's column look different even in gray (site/test/forced-colors.mjs).
- That *Ink it in* is shown and enabled when it should be, and that the page says when inking stopped short.
- That *Go back* names the move that's blamed, how a sketch grows and shrinks, which case is offered next, and when a file is.
- What's drawn and said, including the hint, the number in his boast, the record's counts, what each side is called and the move that's blamed, and the fit on a phone, in a short window and under a tall stack of seals.
- That his face and words come from the real game, and so give away nothing about a sketch.
- That a save is read back as it was written, and keeps its awards when another part can't be read. An award for a case that this version hasn't got is set aside for one that has, and a game that can't be read gives way to the first case. In the same way, a duel that can't be read is dropped, and the record is kept.
- That the notice of a damaged save is shown when the wins are gone, and when it goes.
- That the functions which save really do so, and drop a change if another tab got there first.
- That another tab's change puts away the pencil, the hint and his plan. office.stet also has two `tested claim`s about that, which are tried after every event in the page tests.

What's in the browser's storage is trusted, so an award or a record can be forged by hand. The career is saved under one key, and the duel and the record under another. One that isn't JSON, or whose awards or record aren't a list, starts afresh with a notice, isn't repaired, and leaves the other alone. A page that's already open keeps what it has instead, and saves that at the next change. If two tabs save within a few milliseconds, one change may be lost, even a new award. Tabs all show the same game.

That a file opens within a second was measured by hand. The slowest of the 200 took under 150 ms in the built page. Inking the 21 moves of The Abolition took about 110 ms there.

Tests play and ink games with the sound on, but nobody has listened to it. That only the last inked move is heard was checked by hand, by counting the built page's tones.

## The code

It's all in site/src.

| Files | What they have |
|-|-|
| ministries, rulebook, petition, game, guarantees | The rules and their proofs |
| search, opponents, outlook, remarks | How the opponents plan, what they see, and what they say |
| cases, rulebooks.txt, notation, drafting | The cases, and the tool that drafted them |
| files, dealing, sifting | The files, which are dealt from seeds as the page is built, and the tool that found the seeds |
| bout, career, duels, desk | What's saved, and what each control does to it |
| office, keys, sounds | The page's state |
| app, views/, wording | What's drawn and said |

To add a control, add a `Step` in desk.stet and pass it to `office.act`. No other way to save a career or a duel is allowed.

To add a case, draft a rulebook, put it at the end of rulebooks.txt under its name, add its rows to cases.stet, and run `stet accept`, since cases are saved by name. This one has the seed 1, and aims for a win in 7 moves that goes 2 seals deep:

    stet eval site/src/drafting.stet --for 5m 'draft(1, 7, 2).map(book => notation.write(book))'

Saves name a file only by its number, so its seed and dealing.stet have to stay as they are. This finds the seed for a 201st:

    stet eval site/src/sifting.stet 'next_seed(73049, :ink)'

The page uses Stet's look, icons, dialog, tabs and shortcuts. It leaves out extra/data_table, since the record is three numbers, and combobox, since a plain select holds the sixteen cases. It leaves out extra/undo, since a game is saved as its list of moves and taking back just shortens that. It leaves out tooltips, since what a move does is printed on its button, where a phone shows it too. It leaves out toasts, since a result should stay on the screen, and on a phone a toast about a damaged save would cover the choices or the buttons for as long as it stayed.
