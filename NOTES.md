# Notes

## Open questions about the spec
- **Do the partner's own letters count as plans?** We say yes. If the partner wrote a plan on day 5, and then reads one that you wrote on day 3, it keeps its own. Both travelers can then settle crossed letters by the same rule, which is to look at the dates.
- **Which is newer, of two letters written on the same day?** Yours.
- **What does a cancel call off?** Only the meeting that it names. An older plan doesn't come back.

## Rules that must always hold
1. Nobody reads a letter before it and they are in the same port.
2. A letter is never lost. It waits at its port, and its reader gets it on the first day that both are there.
3. My partner doesn't peek. It plans only from its own tickets and the letters that it has sent and received.
4. My partner goes by the most recently written plan, whatever order the letters came in.
5. Nobody sails without spending the right ticket, or writes without spending a card.
6. Until the game ends, the screen tells me nothing that my traveler couldn't know.
7. The ending tells the truth: we win just when we're in one port on one day, and the replay shows what each of us believed on that day, with no hindsight.
