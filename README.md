# Letters That Cross at Sea

This is a cooperative card game for the terminal. You and Robin, whom the computer plays, are sweethearts on opposite shores, each with a private hand of sailing tickets. You have 17 days to be in the same port, and can only arrange it by mailing cards that promise, ask for or cancel a meeting. Letters take days, so they may be out of date when they're read. The ending replays both journeys side by side, with what each of you believed.

## How to play
You need a UTF-8 terminal of at least 80 columns by 24 rows.

    stet build
    tmp/main --deal 2

A deal's number fixes its tickets and weather. Leave out `--deal` for a random one. Here's how to win deal 2.

1. Read the rules on the first screen, and press Enter.
2. Press `1`, then `h`, then Enter three times. You've promised to be at Haven.
3. Press Enter to sail, Space to pass the day at sea, and Enter to sail the second leg.
4. Press Space four times. Robin's first letter catches up with you on day 8, and Enter puts it away.
5. Press Space once more. The screen says "There's Robin, on the quay at Haven! You meet on day 9."

| Key | What it does |
|-|-|
| a to m | Plots a course to the port with that first letter |
| Enter | Sails the next leg of the course |
| Space | Waits a day, or sails on |
| 1, 2, 3 | Writes a promise, an ask or a cancel. Fill each blank with a port's letter or ← →, and press Enter |
| p | Chooses where your mail goes when you next sail |
| r, ?, q | Lists your letters, shows the rules, or quits |
| ← →, Space | Steps through the replay, or plays and pauses it |
| n, s | After the ending, starts a new deal or the same one |

A letter key works in either case.

Whoever sails leaves an address, and their mail is sent on to it. Yours is the port where your ship lands, unless you pick another with `p`. Picking the port that you're in holds your mail there.

Each of Robin's letters tells which ports Robin could reach when writing it, and `r` shows them. Robin may have sailed since. Robin can't see your tickets either, and may propose a meeting that you can't make. The weather, or Robin's first moves, can spoil a deal whatever you do, and the game doesn't tell you so.

## What's proved
These hold for every deal and every way of playing it. They don't cover the keys or the screen, and don't rule out a crash.

- **Nobody reads a letter early.** Its reader gets it on the first morning that both are in the same port.
- **No letter is lost, altered, forged or delivered twice.** Each trip takes the mail's usual time, plus any fog. Until the game ends, a letter is sent on just when it has landed where its reader has an address, and goes to that address.
- **Sailing leaves one address,** or none if the mail is held. It stands unchanged until its traveler lands there again. Your choice of address lasts through days of waiting, and ends when you sail.
- **Robin doesn't peek.** Robin knows your home port. Nothing else of yours affects what Robin does, except the letters that Robin collects.
- **The newest plan wins.** A traveler goes by the most recently written promise or ask that they know of, unless a later letter cancels it. The order that letters came in can't change what Robin believes, or which ship Robin takes for that plan.
- **Robin sails only for that plan,** and at once if the tickets reach it, except that after asking, Robin waits for an answer while there's time to spare.
- **Robin writes in good faith.** Robin never replaces a plan while able to keep it, and cancels only the plan that stands. In clear weather, Robin could make every meeting that Robin promises or asks for. When Robin proposes a port, someone with every ticket could read the letter where it's mailed and be there in time too.
- **Robin answers,** when in port with the card for it. Before a meeting's day, Robin accepts an ask that the tickets can keep, and writes if they can't keep the plan. If Robin is running late but can get there by day 17, Robin promises the same port. With no plan, or after being stood up, Robin proposes a port if there's one that both could reach by day 17, judging your trip as above.
- **Robin's letters name just the ports that Robin's tickets reached** at the time of writing. You go by the most recently written one that you've read. Your letters carry no such list.
- **Every move is paid for,** with one ticket for a lane on the chart or one card for a letter. A legal move is never refused, and a refused one changes nothing. A night only lands the ships that are due, ends the addresses at their ports, moves letters and brings the ticket of day 12.
- **A route from a port is the quickest that the tickets buy** in clear weather, and one is found whenever there is one.
- **The ending is true.** The game is won just when you're both ashore in one port, and is otherwise lost on day 17. Each morning, the last included, begins with its first new letter, and the ending waits until none is left to open. No day's record is rewritten, and what the replay says that each of you did and believed doesn't depend on a later day.

The rule that nobody moves after the game has ended is checked on every call.

## What's only tested
- **The keys.** Tests check that each key makes the move that it names, and that none skips a letter. They also check when a course is kept, that the port you pick with `p` is the one used, and that your cancel names the plan that stands.
- **The screen.** Tests check that it fits and shows the game truly, including routes and days of arrival while you're at sea. What the list and the form say of where Robin could go is compared with a slow model.
- **The screen gives nothing away.** Whole games are played beside a twin that has your traveler but another deal's Robin, post and weather, and every screen has to match.
- **The replay's screens.** They're compared with what each traveler knew that day, and have to stay the same when the later days change. Its record is compared with the letters that you opened, and its remark on crossing letters with a slow model of the post.
- **The rest of Robin's choices.** Tests check which port and day Robin names, where the letter is mailed, and that Robin proposes afresh in place of a plan that's out of reach. They also check that the order of arrival can't change what Robin writes next, and so where that letter takes Robin.
- **The chart and the luck.** Tests check the distances, the opening hands, the odds of storms and fog, and that your storms are no clue to Robin's weather. The same deals and moves have to give 400 games that are on record.
- **The balance.** Over 200 deals, a computer player in your seat wins under 5% by staying home, 20 to 50% by following Robin's letters in silence, and over 70% by writing too.
