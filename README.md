# Referred to Another Ministry

A duel of paperwork, in HTML and SVG. You are the Clerk. You and the Secretary take turns routing one petition through nine ministries, and you win by landing it on your desk with no referral outstanding. He has planned every nested errand to the end of the game, but you move first, and all sixteen cases can be won.

It's written in Stet, whose pages are experimental. It has only been tried in Chromium.

    stet run --watch    # serves it at http://127.0.0.1:8080
    stet prove          # proves the claims
    stet test           # runs the tests, some of which need Chromium
    stet release        # writes the site to site/dist

## Playing

Pick an option at the ministry where the petition is, on the board, in the list beside it, or with the keys 1 to 3. Pointing at one previews it.

- **Forward** sends the petition on.
- **Refer** sends it on with this ministry's seal on top of the stack.
- **Settle** takes off the top seal, and returns the petition to the ministry that added it.

An option can be used once, and only if one of its dots matches the top seal. White is for no seal.

*Think ahead in pencil* lets you try moves for both sides, and is free. You can also take a move back, get a hint, or read the Secretary's whole plan. A win in one run from the first move, with none of those three, earns a distinction. After a loss, the page names the move that threw the win away. Your awards and the case in hand are saved in the browser, and opening another case drops the moves of that one.

## The rules that it keeps

1. Referrals are settled strictly from the top, and each returns to the ministry that issued it.
2. Every move spends one printed option, so the game always ends.
3. The opponent never treats its desk as a win while a referral remains.

The brief leaves two things open, which are decided like this. A desk's owner wins whoever delivers the petition. If no option can be used, the petition is *shelved*, and nobody wins.

## What's proved

These hold for any set of printed options, and not just the sixteen cases.

- A move changes only the top of the stack. However many errands are nested in a referral, the move that takes its seal off returns the petition to its issuer, with the older seals as they were (petition.stet, guarantees.stet).
- An option can be used exactly when it's unspent, it matches the top seal, nobody has won, and, for Settle, there's a seal to take off. A move spends that option and no other, so no game has more than 36 moves (the same files).
- An official has won exactly when the petition is at their desk with no seals (petition.stet).
- The Secretary's search finds a legal move whenever there is one, and that move is as good as any that trying every possible game would find. A desk scores nothing there while a referral remains, and whenever he forecasts a win, his plan ends on the winner's desk with no seals (search.stet).

## What's only tested

- That each case can be won in the number of moves that it shows, and that its ministries offer different options under each seal.
- That the moves listed as his plan are the ones that lead to its end, and that he wins within the number of moves that he boasts of.
- All that joins the rules to the page: whose turn it is, what's drawn and said, hints, the pencil, taking back, awards, saving, two tabs at once, and the fit on a phone.

A test plays a game with the sound on, but nobody has listened to it.

## The code

It's all in site/src.

| Files | What they have |
|-|-|
| ministries, rulebook, petition, game, guarantees | The rules and their proofs |
| search, outlook | The Secretary's planning, and his remarks |
| cases, rulebooks.txt, notation, drafting | The cases, and the tool that drafted them |
| career, office, keys, sounds | What's saved, and the page's state |
| app, views/, wording | What's drawn and said |

To add a case, draft a rulebook, put it at the end of rulebooks.txt under its name, and add its rows to cases.stet. This one has the seed 1, and aims for a win in 7 moves that goes 2 seals deep:

    stet eval site/src/drafting.stet --for 5m 'draft(1, 7, 2).map(book => notation.write(book))'

The page uses Stet's look, icons, dialog and shortcuts. It leaves out extra/undo, since a game is saved as its list of moves and taking back just shortens that. It leaves out tooltips and toasts, since what a move does is printed on its button, where a phone shows it too, and a result should stay on the screen.
