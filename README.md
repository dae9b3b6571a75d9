# Referred to Another Ministry

This is a duel of paperwork that you play in a browser. You are the Clerk. You and the Secretary take turns routing one petition through nine ministries, and you win by landing it on your desk with no referral outstanding. He has planned every nested errand to the end of the game, but you move first, and all sixteen cases can be won. Duels add 200 fresh files, two gentler opponents, and a game for two friends.

## Your first game

The page is HTML and SVG, written in Stet. Run this in the project's folder, and open http://127.0.0.1:8080.

    stet run --watch

The first case is The Goose. The petition starts at Forms, your desk is at Ink, and his is at Keys. You can win it like this:

| You | The page then says |
|-|-|
| Press *Forward to Tea*, or the key 2. | The Secretary’s move, at Tea |
| Wait while he forwards it to Rain. | Your move, at Rain |
| Press *Forward to Ink*, or the key 1. | Granted! The seal is yours. |

You had no help, so that earns a distinction, and the page offers the next case, The Window.

## How to play

On your turn, pick an option at the ministry where the petition is. You can do that on the board, in the list beside it, or with the keys 1 to 3. Pointing at an option previews it.

- **Forward** sends the petition on.
- **Refer** sends it on with this ministry's seal on top of the stack.
- **Settle** takes off the top seal, and returns the petition to the ministry that added it.

An option can be used once, and only if one of its dots matches the top seal, whose column is shaded. A white dot is for no seal. A desk's owner wins whoever delivers the petition. If no option can be used, the petition is *shelved*, and nobody wins.

### Help and awards

You can take a move back, get a hint, or read his whole plan, and those three count as *help*. A hint says when no win can be forced any more. After a loss, the page names the move that threw the win away, and offers to go back to it.

Winning a case earns an award, which is a *distinction* if you had no help in that run. A *run* is one attempt, from your first move. Starting again, or taking back every move of your own, begins a new one.

Your awards and the case in hand are saved in the browser. Opening another case drops the moves of that one, and no game asks before it's dropped.

### The pencil

*Think ahead in pencil* lets you try moves for both sides, and isn't help. In pencil, *Take back* and *Start again* only undo the sketch, and there's no hint or plan.

Once you've sketched a move, *Ink it in*, or the key I, puts the pencil down and plays the sketch in the real game, with no pauses. Inked moves are ordinary moves, and only the last is heard. If inking leaves him to move, he answers after his usual pause.

Inking stops before any move of his that he wouldn't choose, and rubs out the rest of the sketch for good. The page says so until you go on, or another window changes what's saved. Even a perfect sketch can be stopped, since in about half of the cases he has two equally good moves, and the page doesn't say which he prefers.

### Duels

In *New duel* you pick the opponent and the papers, which are a case or a fresh *file* from 1 to 200. Ink always moves first. In an even file your desk is at Keys, so he opens. The first three opponents are the *officials*, whom the page plays.

- **The Junior** looks 2 moves ahead and **the Deputy** 6, counting both sides' moves, his own first. Each one's face and boasts show only what he sees.
- **The Secretary** plays as he does in a case.
- **A friend** shares the screen. *Take back* drops one move, the whole of a sketch is inked, and there's no hint, plan or blame.

Help works as it does in a case, and counts only against that duel. The hint and the plan assume perfect play.

*The record* counts the different files that you've won against each official in a run with no help. It's shown in *New duel*, and when a file is won. After a win that counts, the page offers the next file that isn't on his record.

One duel is saved beside the case in hand, and a new one replaces it. The tabs at the top switch between them. That rubs out any sketch, and so does opening a case from a duel. Nobody moves in the game that isn't showing.

### If a save is damaged

If the awards or the record start afresh because their save can't be read, a notice in the opponent's place says which. That includes a save that isn't JSON, or whose list of wins is missing, isn't a list, or has entries of which none can be read. There's no notice if only the game in hand can't be read, or only some of the wins.

The notice stays until you dismiss it or make a real move, by hand or by inking. The page doesn't repair a save, so each visit brings the notice back until a case, or for the record a duel, is next saved. Text that couldn't be read at all is then kept under the key `career.unread` or `duels.unread`, but the page never offers it.

### The keyboard and the screen

Every dialog opens with the focus on its heading, so Space scrolls it. In *Case files*, Tab moves a ring from case to case, and Enter or Space opens the one that has it.

With forced colors, as in high contrast, a referral's arrow is on a solid disk. Each dot then has a shape: a ring for no seal, a square for red, a diamond for gold and a triangle for blue.

## The rules that are proved

Each of these is proved for any printed options, and whatever has been saved, apart from what it says is *only tested*. After it comes the file that proves it, or its claims in promises.stet. A *step* is one use of a control, or one answer by an official. The first three rules are the brief's, and the owner settled the rules about delivering and shelving, which it left open.

1. **Referrals are settled strictly from the top, and each returns to the ministry that issued it.** However many errands are nested, the older seals stay as they were (petition.stet, guarantees.stet).
2. **Every move spends one printed option and no other, so a game ends within 36 moves.** An option can be used exactly when it's unspent, it matches the top seal, nobody has won, and, for Settle, there's a seal to take off. A ministry lists the options that the rules use there (the same files, and rulebook.stet).
3. **No opponent, at either desk, treats a desk as a win while a referral remains.** A side has won exactly when the petition is at its desk with no seals (petition.stet, search.stet).
4. **A game's recorded moves lead, each from the one before, to its petition.** They're legal and numbered from 1. Replaying them, or the first few, brings the game back as it was then, and stops at any illegal move (game.stet).
5. **Every official finds a legal move whenever there is one, and the Secretary's is perfect.** The Junior and the Deputy take the quickest win within sight, or else avoid a loss within sight, or delay it longest. Among equals they take the option that's printed nearest the bottom (search.stet, opponents.stet). How far they see is only tested.
6. **An official's moves are of his own choosing, even when they're inked.** His answer is one move. With the pencil down, a person's legal choice is made. No other step but inking adds a move, so the page never moves for a friend (`makes_chosen_move`, `makes_no_other_move`, `inks_the_sketch`). That he's asked to answer is only tested.
7. **His plan is perfect play, from where the game stands to the ending that it names.** He expects to win only if he can force that within his sight, and then wins in no more moves than he expected, whatever the player tries (outlook.stet, guarantees.stet). The hint, and the number in his boast, are only tested.
8. **The move that's blamed for a loss is the player's own, and the last before which a win could be forced.** In a finished game that could have been won, a move is blamed exactly when the player didn't win (outlook.stet). That the page and *Go back* name it is only tested.
9. **A real move is only lost when the player asks.** That's by taking back, going back or starting again with the pencil down, by starting a new duel, or by opening another case, or the same one once it's over (`loses_moves_only_on_request`).
10. **Going back restores the game as it was just before that move.** Taking back drops your last move and any answer, or one move between friends, and never an official's opening (`goes_back_as_asked`).
11. **Nothing that's penciled touches the real game, what's saved or the help that's given, until it's inked in.** In pencil, the player can change what's saved only by inking or by picking another game (`saves_nothing_in_pencil`, desk.stet). How a sketch grows and shrinks, and that his face and words give nothing away about it, are only tested.
12. **Inking keeps every move that was made, adds the sketch's in order, and puts the pencil down.** It stops early only at a move that the rules forbid, or that an official wouldn't make. It isn't help, forgives none, and does nothing without a sketched move (`inks_the_sketch`). Its button, and the note that it stopped, are only tested.
13. **Nothing done in a duel changes the case in hand, its help or any award.** Nothing done in a case changes the duel or the record, and switching changes neither. The game that was last picked is the one that shows, and no sketch or help follows from a case to a duel, or back (`keeps_games_apart`, `shows_picked_game`).
14. **A step that wins a case earns its award, and no other step gives or raises one.** It's a distinction if there was no help. An award is never lowered or lost (career.stet). Which case is offered next is only tested.
15. **The record gains a file exactly when it's won against an official with no help, and never falls.** The next file is the first after it that isn't on his record, going round from 200 to 1 (duels.stet). When that's offered is only tested.
16. **No run earns a distinction or a place on the record if a hint or the plan was shown in it, or a move was taken back** (guarantees.stet). Nothing else counts as help, and friends get no hint or plan (`counts_help_shown`, `counts_no_other_help`, `forgives_help_only_in_new_run`).
17. **With the pencil down, *Start again* always begins a run with no help.** It clears the moves, and puts away any hint or plan (`starts_again_unhelped`). That it can be pressed whenever there's a move of yours to clear, or help to forgive, is only tested.
18. **Apart from the mute setting, the page saves only the result of a step,** and through just two functions (app.stet). This assumes that a page runs as Stet's experimental model says. That they really save is only tested.

## The rules that are only tested

The proofs don't cover what's drawn, the browser's storage, or other tabs, and most say nothing about a call that panics.

19. **Every case can be won in the number of moves that it shows,** and its ministries offer different options under each seal.
20. **Every file can be won from the player's desk, whatever the opponent does, in no fewer than 7 moves of perfect play.** The tests try every game of every file, with a search of their own. The files all differ and never change, and at most a third of a 4-move player's games against the Junior end shelved.
21. **A game or a sketch is lost only by using a control that the player chose.** Each button and key sends the right step, just once if the key is held, and no key changes a game in a dialog that has just opened. *New duel* starts the duel that was picked, and refuses a file that doesn't exist.
22. **Until the real game ends, the buttons under the choices keep their places,** in ink and in pencil, wherever the page is scrolled to. The choices have a fixed space, which scrolls if a wide font needs more, and the page doesn't get shorter than you've scrolled. That's tried in eight windows, from 320 to 1920 px wide, with the test machine's fonts.
23. **The page draws and says what's described above.** That includes the record's counts, what each side is called, the signs in forced colors, and the fit on a phone, in a short window and under a tall stack of seals.
24. **A save is read back as it was written, and keeps its wins when another part can't be read.** An award for a case that this version hasn't got is set aside for one that has. A case in hand that can't be read gives way to the first case, and such a duel is dropped. The career and the duels are saved apart, so damage to one leaves the other alone.
25. **The awards and the record never start afresh from a damaged save without the player being told.** A page that's already open keeps what it has in place of a save that it can't read at all, and saves that at the next change.
26. **Tabs all show the same game.** A change is dropped if another tab got there first, and another tab's change puts away the pencil, the hint and the plan.

## Limits

- Stet's pages are experimental. This one has only been tried in Chromium, with touch and forced colors emulated.
- The browser's storage is trusted, so an award or a record can be forged by hand. If it's full or refused, the page says so and plays on.
- If two tabs save within a few milliseconds, one change may be lost, even a new award.
- Nothing stops a player from using what they saw in an earlier run, or in a duel on the same case.
- That a file opens within a second was measured by hand. In the built page, the slowest of the 200 took under 150 ms, and inking the 21 moves of The Abolition took about 110 ms.
- Tests play and ink games with the sound on, but nobody has listened to it. That only the last inked move is heard was checked by hand, by counting the built page's tones.

## Working on the code

    stet prove             # proves the claims
    stet test              # runs the tests, some of which need Chromium
    stet test --scripts    # also tries the built page in forced colors, with node and Chromium
    stet release           # writes the site to site/dist

The code is all in site/src.

| Files | What they have |
|-|-|
| ministries, rulebook, petition, game, guarantees | The rules of play and their proofs |
| search, opponents, outlook, remarks | How the opponents plan, what they see, and what they say |
| cases, rulebooks.txt, notation, drafting | The cases, and the tool that drafted them |
| files, dealing, sifting | The files, which are dealt from seeds as the page is built, and the tool that found the seeds |
| bout, career, duels, salvage | A game in hand, the two saves that each hold one, and how a damaged save is read |
| desk, promises, cues | What each step does, what's proved of it, and what the page does besides |
| office, saves, damage, keys, sounds | The page's state. office.stet has two `tested claim`s, which are tried after every event in the page tests. |
| app, views/, wording | What's drawn and said |
| page_tests/ | The tests that open the page, in a file for each subject. Their shared steps are in playing.tests. |
| fixtures.tests, games.tests | The rulebooks, the plain search and the named games that tests share |

To add a control, add a `Step` in desk.stet and pass it to `office.act`. No other way to save a career or a duel is allowed.

If you reword a choice, a note or a remark, measure its fixed height again, as views/steady.css says.

To add a case, draft a rulebook, put it at the end of rulebooks.txt under its name, add its rows to cases.stet, and run `stet accept`, since cases are saved by name. This one has the seed 1, and aims for a win in 7 moves that goes 2 seals deep:

    stet eval site/src/drafting.stet --for 5m 'draft(1, 7, 2).map(book => notation.write(book))'

Saves name a file only by its number, so its seed and dealing.stet have to stay as they are. This finds the seed for a 201st:

    stet eval site/src/sifting.stet 'next_seed(73049, :ink)'

The page uses Stet's look, icons, dialog, tabs and shortcuts. It leaves out these parts:

- It has no extra/data_table, since the record is three numbers, and no combobox, since a plain select holds the sixteen cases.
- It has no extra/undo, since a game is saved as its list of moves, and taking back just shortens that.
- It has no tooltips, since what a move does is printed on its button, where a phone shows it too.
- It has no toasts, since a result should stay on the screen, and on a phone a lasting toast would cover the choices or the buttons.
