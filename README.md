# Letters That Cross at Sea

A cooperative card game for the terminal. You and Robin, whom the computer plays, are sweethearts on opposite shores, each with a private hand of sailing tickets. You have 17 days to be in the same port, and can only arrange it by mail. Letters take days, follow the addresses that each of you leaves on sailing, and may be out of date when they're read. Each of Robin's also tells which ports Robin could reach when writing it. The ending replays both journeys side by side, with what each of you believed.

Robin proposes only a port that's *near enough*: someone waiting where Robin mails the letter could read it and get there by day 17, with any tickets, and with no fog or storm. Robin can't know where you are, what you hold or what the weather will do, so you may still be unable to make it. Late in a game, Robin may have nothing to propose.

A deal needn't be winnable. The weather, or Robin's first moves, can spoil it whatever you do, and the game doesn't tell you so.

    stet build
    tmp/main             # a random deal
    tmp/main --deal 2    # the same tickets and weather each time

It needs a UTF-8 terminal of at least 80 columns by 24 rows. The first screen has the rules.

| Key | What it does |
|-|-|
| a to m | Plots a course to the port with that first letter |
| Enter | Sails the next leg of the course |
| Space | Waits a day, or sails on |
| 1, 2, 3 | Writes a promise, an ask or a cancel. Fill each blank with a port's letter or ← →, and press Enter. A promise's or an ask's form says whether Robin could reach its port on the day of Robin's latest letter |
| p | Chooses where your mail goes when you next sail, by a port's letter or ← → and Enter. The port that you're in holds it there |
| r, ?, q | Lists your letters, your addresses and where Robin could go; shows the rules; quits |
| ← →, Space | Steps through the replay, or plays and pauses it |
| n, s | After the ending, starts a new deal or the same one |

A letter key works in either case.

For a first win, try deal 2. Press Enter to leave the rules, then `1`, `h` and Enter three times to promise Haven. Sail both legs with Enter, passing the days with Space, and wait there. Robin's first letter catches up with you on day 8, and Enter puts it away.

## What's proved
These hold for every deal and every way of playing it. They're about the game itself: that your keys make the right moves, and that the screen shows the game truly, are only tested. The proofs don't rule out a crash.

- **Nobody reads a letter early.** A traveler gets a letter only when it has landed and they're ashore at the port where it lies now, and gets it on the first such morning.
- **No letter is lost, altered, forged or delivered twice,** however often it's sent on. Each one that's written is either in the post or in its reader's hands, and there are no others. Each of its trips takes a third of the distance, rounded up and at least a day, plus its writer's fog on the day that it leaves. The distances and the odds of fog are only tested.
- **Mail follows only its reader's addresses, and always does.** A letter that has landed where its reader has an address leaves for that address the same morning, unless the game has ended, and records the port that sent it on. No other letter changes course.
- **Sailing leaves one address.** It's where the ship lands, or the port that you chose, and there's none if you chose the port that you left. It stands unchanged until its traveler lands there again. Your choice lasts through days of waiting, and ends when you sail. That the port you pick with `p` is the one used, whatever you do before sailing, is only tested.
- **Robin doesn't peek.** Robin knows your home port, and the rest only from letters. Given the same day, hand, place, letters, addresses and luck, Robin does the same, whatever you hold, wherever you go and whatever addresses you leave. Overnight, nothing of yours reaches Robin but the letters collected, each marked with the ports that sent it on.
- **The newest plan wins.** A traveler goes by the most recently written promise or ask that they know of, unless a later letter cancels that port and day. Their own letters count too, so a later plan of Robin's overrules a plan or a cancel of yours that's still in the post.
- **The order of arrival doesn't matter.** Neither the order that letters came in nor the ports that sent them on can change what Robin believes, or which ship Robin takes for that plan. That the order can't change what Robin writes next, and so where that letter takes Robin, is only tested.
- **Robin acts on that plan.** After writing any letter for the day, Robin sails only by the first leg of the route to it, and does so at once if the tickets reach it, whoever wrote it. The exception is Robin's own ask, where Robin waits for an answer while there's time to spare. The game carries out just what Robin chose, and those choices are always legal.
- **Robin writes in good faith.** Robin never writes a different plan while able to keep the newest, never proposes a meeting that the tickets couldn't make in clear weather, and cancels only the plan that stands.
- **Robin proposes only ports that are near enough,** and names a day that leaves time for that letter and that trip. This covers every promise and ask of Robin's, except a promise to come to the port that's already planned. When no plan stands, or Robin is at its port after its day, Robin proposes just if in port with a promise or an ask to play, and able to reach such a port by day 17. Which of those ports Robin picks, and the distances, are only tested.
- **Robin answers the newest plan,** when in port with the card for it. If its day is still ahead, your ask gets a promise if Robin can keep it, and a plan that Robin can't keep gets a cancel or another letter. If Robin is running late but can reach the port by day 17, Robin promises that same port, even after the meeting's day. That ends once Robin gets there, so a Robin who lands late may not wait. That Robin proposes afresh in place of a plan that's out of reach, the exact day that Robin names, and where the letter is sent, are only tested.
- **Robin's letters tell where Robin can go.** Each names just the ports that Robin's tickets reached from its postmark as it was written, however long the trip, and that port too. Your traveler goes by the most recently written one that you've read, with the day that it was written, and knows nothing until there's one. No letter of yours carries such a list. It doesn't follow Robin between letters: Robin may have sailed or drawn a ticket since, so it needn't still be true.
- **A route is the quickest that the tickets buy** in clear weather, and one is found whenever there is one. While you're at sea, where it starts and the day that it gets you there are only tested.
- **Every move is paid for.** Boarding spends one ticket for a lane on the chart, and writing spends one card of its kind. A legal move is never refused, and a refused one changes nothing. Overnight, a ship lands if it's due, which ends its traveler's address at that port, each traveler draws one ticket on day 12, and nothing else changes but the letters.
- **No letter is passed over.** Each morning, the last included, begins with the first new letter. The ending comes just when the game is over and no letter is left to open. That Enter goes on to the very next letter, and that no other key skips one, are only tested.
- **The ending is true.** The game is won just when you're both ashore in one port, and is otherwise lost on day 17. Each day is recorded with both travelers as they were, and is never rewritten. What the replay says that each did and believed on a day doesn't depend on any later day.

## What's only tested
- **The screen gives nothing away.** Whole games are played by their keys, beside a twin that has your traveler but another deal's Robin, post and weather. Every screen has to match. The compiler also keeps Robin's traveler and the post private to the game, and lets only the game work out the deal and the weather.
- **The replay has no hindsight.** Over 20 games, each day's screen stays the same when the later days are swapped for another game's. Its words and marks are also compared with what each traveler knew that day, and over 260 games, its remark that letters are crossing is compared with a slow model of the post.
- **The replay has you read just what was opened.** Over 180 games, the letters on the screen each day are compared with those in the replay's record of that day.
- **The list of letters and the form agree on where Robin could go, and when.** On each morning of 15 games, the list, and a promise's form for every port if you're free to write one, are compared with a slow model.
- **The same deal and moves give the same game.** The sailings, letters and deliveries of 400 games match a record. Until Robin's first choice of port is too far, they also match those of a Robin who would propose any port, and whose letters don't say where Robin can go.
- That each key makes the move that it names, in either case, when a course is kept, what the screens say of addresses and of letters sent on, that a cancel of yours names the plan that stands, and that every screen fits.
- The opening hands, the odds of storms and fog, and that your storms are no clue to Robin's weather.
- The balance. Over 200 deals, a computer player in your seat wins under 5% by staying home, 20 to 50% by following Robin's letters in silence, and over 70% by writing too.

## What's checked as it runs
Nobody moves once the game has ended. The game panics if it's asked to.
