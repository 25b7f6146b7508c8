# Reviews

## 2027-01-07, at abed9c1
One small bug, in the replay's words. Nothing was found against SPEC.md's rules on reading letters, peeking or the newest plan.

In the cases below, wait on any day with no move given, and leave the form's other blanks as they start.

### Bug
1. **The replay says that a letter is at sea when it never leaves port.**
   - Input: deal 2. On day 1, promise Haven and mail it to Alder, where you are (`1`, `h`, Enter, Enter, `a`, Enter). Wait until the end, and look at day 1 of the replay.
   - Right answer: no word of letters crossing. Yours stays at Alder for the whole game, so only Robin's is at sea, and the ending has to tell the truth (NOTES.md, rule 7).
   - What it did: it said "Your letters are crossing at sea."
   - It happens with the form's own address too. Play the deal 573 case below, sail for Jasper on day 12, and mail a promise there on day 15. It goes from Jasper to Jasper, and that day's replay says the same. With a computer player in your seat, 28 of 2,000 games had such a day.

### For the owner to decide
These follow README.md or NOTES.md, or are left open by them, but each can cost a player the game.

1. **Should "Robin can reach …" say how old it is?** It's as of Robin's latest letter (the open question in NOTES.md), but the list and the form give it as a present fact. In the game, only the rules screen warns you.
   - Deal 573. On day 4, the form says "Robin can reach Kestrel." Robin left Kestrel on day 3, and has no ticket back. Promise Kestrel by day 17 and sail there, which takes all three tickets. On day 11 you land, and read Robin's cancel.
   - Deal 25. On day 13, the form says "Robin can't reach Corra." Robin is on a ship bound for Corra.
   - On the day that you first hear from Robin, the list already names a port that Robin can't reach in 410 of 2,000 games if you only wait. With a computer player in your seat, it's 1,106 of the 1,789 in which a letter is read.
2. **Should Robin's own letter overrule one of yours that's still in the post?** Robin then reads yours, and neither acts on it nor answers.
   - Deal 36. Ask for Fulmar by day 14 on day 1, and promise Haven by day 14 on day 2. Robin reads the promise on day 7 and could keep it, but holds to an ask for Gannet from day 5, which you don't get until day 10.
   - Deal 165. Ask for Alder by day 12 on day 1, and cancel it on day 2. Robin accepts on day 4, reads your cancel on day 5, and still counts on Alder. On day 7, the meeting that you canceled is your plan again.
3. **Should Robin wait after landing late?** Robin gives up on a meeting on the morning of landing, though a storm may have held you up too. In deal 545, Robin lands at Corra a day late, on day 13, and asks for Dunlin at once. In deal 55, Robin lands at Fulmar a day late, on day 14, and sails away that day.

### What was tried
- The built program in a terminal: README.md's first win, the list and the form after a first letter, backing out of quitting with a letter half written, shrinking and growing the window during the replay, starting the same deal again, stray keys, the largest deal number, bad ones, and no terminal.
- 10,000 games through a caller that isn't committed. That's deals 0 to 1,999 in five styles: waiting, playing as Robin does, trusting "Robin can reach", random letters, and random letters, sailings and addresses. None panicked. Each of Robin's letters had the list of ports and the address that a separate model gave.
- In 3,000 of those, each day's chart, opened letters, list of letters, one form, the choice of address and the replay, at 80 by 24. No line was cut short, and nothing was missing from a letter, the list or the replay.

## 2027-01-07, a second look, at 615d320
No new bug. This looked where the review above didn't: Robin's later proposals, the last morning, whether a deal can be won, other window sizes, and the terminal. The bug and the three questions above are still open.

As above, wait on any day with no move given, and leave the form's other blanks as they start.

### For the owner to decide
1. **Should Robin propose a meeting that no tickets could get you to in time?** Robin allows for the post and your trip, but names day 17 if that comes to more.
   - Deal 6, only waiting. On day 11, Robin asks for Fulmar by day 17, and mails it to Marram. It can't land before day 13, and Fulmar is five days from Marram with every ticket. Gannet, where Robin is, is four, but it has fallen through. Robin leaves it for Fulmar on day 15.
   - Going by the port that Robin mails it to, there's such a proposal in 803 of 1,000 games if you only wait, and in 232 of 2,500 if you answer letters and sail for the plan. In 58 of those 232, Robin could have named a port that was near enough.
2. **Has a port "fallen through" when you promised it and didn't come?** NOTES.md says that Robin's later proposals avoid such ports. Robin does so after your ask, but not after your promise. Waiting on can win the game when a storm has held you up, so it may be NOTES.md that should change.
   - Deal 0. On day 1, promise Gannet by day 10, and stay home. Robin waits there, and on day 11 proposes Gannet again, though Fulmar is in reach. Ask for the same meeting instead, and on day 11 Robin proposes Fulmar.
3. **Should the replay count a letter that you were never shown as read?** A letter collected on the last morning isn't opened, and `r` does nothing after the ending. The replay still has you read it and believe it. That follows NOTES.md on mornings, but sits badly with rule 7.
   - Deal 1, only waiting. The last plan that you see is Gannet by day 13. Day 17 of the replay says that you read an ask for Jasper, and under "You never meet." it says "You agree on Jasper by day 17."
   - A game is lost with such a letter in 361 of 2,000 if you only wait, and in 106 of 2,500 if you answer and sail.
4. **Should a deal that can't be won be dealt?** NOTES.md allows it, but the game never says so, and offers the same deal again. At least 3 of deals 0 to 1,999 are lost whatever you do: 101, 635 and 1624.
   - Deal 101. Robin has spent two tickets before any letter of yours could land, and from then on can reach only Dunlin and Brine. Your tickets reach neither. That counts both tickets of day 12.

### What was tried
- The built program in a terminal: TICKET.md's seven cases, which all hold, and the cases in questions 1 to 3.
- Ctrl-C and four signals in the middle of a letter, each of which put the terminal back. Ctrl-Z in a form and in the replay. Pausing, resuming and restarting the replay against a clock. Keys under the question about quitting, a key straight after a refusal, pasted text, function keys, NO_COLOR, and windows from 1 by 1 to 500 by 200. With Caps Lock on, the ports' keys work, but `p`, `q` and `r` do nothing.
- 11,000 games played by their keys through a caller that isn't committed, in five styles, and spread over eight window sizes from 80 by 24 to 200 by 24 and 80 by 60. A separate model, given the luck and Robin's moves, agreed on each delivery, the ports that sent it on, each plan, the days of arrival in port and at sea, where Robin mailed, the ending, and the replay's beliefs and count of unread letters. No line was cut short, and the replay's charts kept every port, `@`, `♥` and `?`.
