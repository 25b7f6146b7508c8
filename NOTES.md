# Notes

## Open questions about the spec
- **Do the partner's own letters count as plans?** We say yes. If the partner wrote a plan on day 5, and then reads one that you wrote on day 3, it keeps its own. Both travelers can then settle crossed letters by the same rule, which is to look at the dates. The cost is that when your letters arrive can decide which plan wins. In deal 36, ask for Fulmar on day 1 and promise Haven on day 2, both by day 14. Fog holds up the promise until Robin has turned down Fulmar and asked for Gannet, so Robin ignores it. The alternative is that Robin follows your latest plan whenever it arrives, and breaks any that it has mailed since.
- **Must every deal be winnable?** We say no. Robin may spend tickets before any letter could arrive, and so lose the only port that you both reach. Deal 101 is lost that way, whatever you do. A search of simple strategies found no win in 22 of the first 3,000 deals. The alternative is to deal those again, which changes the hands that their numbers give.
- **Which is newer, of two letters written on the same day?** Yours.
- **What does a cancel call off?** Only the meeting that it names. An older plan doesn't come back.
- **Should a plotted course outlast a look at something else?** Today it's cleared when you open a letter, the list of letters or the rules, discard a letter, or mail one that isn't a promise you can keep. You then press the port's letter again. The alternative is to keep it, but then one Enter too many could put a letter away and sail.

## Rules that must always hold
1. Nobody reads a letter before it and they are in the same port.
2. A letter is never lost. It waits at its port, and its reader gets it on the first day that both are there.
3. My partner doesn't peek. It plans only from its own tickets and the letters that it has sent and received.
4. My partner goes by the most recently written plan, whatever order the letters came in.
5. Nobody sails without spending the right ticket, or writes without spending a card.
6. Until the game ends, the screen tells me nothing that my traveler couldn't know.
7. The ending tells the truth: we win just when we're in one port on one day, and the replay shows what each of us believed on that day, with no hindsight.

## Other rules that a player would notice
- Each traveler starts with three tickets, three promises, two asks and two cancels, and draws one more ticket on day 12. Cards aren't replaced.
- The opening hands always reach some port in common, and never the other's home. In about three deals of four, you can't keep Robin's first proposal. Weather, or Robin's first moves, can still spoil a deal.
- A storm adds 1 or 2 days to three voyages in ten, and you're told as you leave port.
- Mail covers three days of sailing in one, and takes at least a day. Fog adds 1 or 2 days to four letters in ten, and nobody is told.
- A traveler mails at most one letter a day, only in port, and may sail on the same day. You may promise a meeting that you can't keep.
- A cancel always names the plan that stands in your own letters.
- Travelers meet, and collect letters, in the morning. Passing at sea doesn't count, and any port or day will do, whatever was planned. The game is lost if they're apart on the morning of day 17.
- Robin mails to the meeting's port if your latest letter is a promise, to its postmark if it's another card, and to your home if there's none.
- Robin answers an ask with a promise, and doesn't answer a promise. If the tickets would get there late, Robin promises a later day, even if the meeting's day has gone by. If they don't reach it by day 17, or Robin has no promise left, Robin cancels and proposes again the next day. Once the meeting's day has come, Robin skips the cancel. Each of those needs the card, and with no cards Robin still heads for the newest plan if the tickets reach it.
- After asking, Robin waits for the answer as long as the trip allows, and then goes anyway. Robin waits at a meeting through its day, and then proposes another.
- Robin's first proposal is about halfway. Later ones are as near to you as the tickets allow, and avoid ports that have fallen through.
- Nothing is saved, so q asks first from your first letter or day's end until the game is over. Ctrl-C doesn't ask.
