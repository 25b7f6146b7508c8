# Letters That Cross at Sea

A cooperative card game for the terminal. You and Robin, whom the computer plays, are sweethearts on opposite shores, each with a private hand of sailing tickets. You have 17 days to be in the same port, and can only arrange it by mail. Letters take days, wait at the port on the envelope, and may be out of date when they're read. The ending replays both journeys side by side, with what each of you believed.

    stet build
    tmp/main             # a random deal
    tmp/main --deal 2    # the same tickets and weather each time

It needs a UTF-8 terminal of at least 80 columns by 24 rows. The first screen has the rules.

| Key | What it does |
|-|-|
| a to m | Plots a course to the port with that first letter |
| Enter | Sails the next leg of the course |
| Space | Waits a day, or sails on |
| 1, 2, 3 | Writes a promise, an ask or a cancel. Fill each blank with a port's letter or ← →, and press Enter |
| r, ?, q | Lists your letters, shows the rules, quits |
| ← →, Space | Steps through the replay, or plays and pauses it |
| n, s | After the ending, starts a new deal or the same one |

For a first win, try deal 2. Press Enter to leave the rules, then `1`, `h` and Enter three times to promise Haven. Sail both legs with Enter, passing the days with Space, and wait there.

## What's proved
- Nobody reads a letter until it has landed and they're ashore at the port on its envelope. On that morning they get it, and until then it stays in the post. No letter lands on the day that it's written, or sooner than its distance allows. The distances, and the handing of each new letter to the post, are only tested.
- The plan that a traveler goes by is the most recently written promise or ask that they know of, unless a later letter cancels it. The order of the letters makes no difference, given that nobody writes twice in a day, which is refused.
- Robin chooses to sail only by the first leg of the route to that plan, and never writes a different plan while able to keep it. Finding routes and arrival days is only tested, and so is the code that carries out Robin's choices.
- Boarding a ship spends one ticket of its line, and writing spends one card of its kind. A move that's refused spends nothing.

## What's only tested
- Robin doesn't peek. The code that chooses is given only Robin's own traveler and the date. A test also changes your tickets and moves, and checks that Robin does the same until a letter arrives.
- The screen gives nothing away. The compiler keeps Robin's traveler and the post private to the game, which hands them out only after the ending.
- When the game ends, what the replay says, and that every screen fits.
- The balance. Over 200 deals, a computer player in your seat wins under 5% by staying home, 20 to 50% by following Robin's letters in silence, and over 70% by writing too.

That Robin's own moves are legal is tested, and checked on every turn.
