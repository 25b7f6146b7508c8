# Notes

## Open questions about the spec
None.

## Rules that must always hold
1. Nobody reads a letter before it and they are in the same port.
2. However often a letter is sent on, it's never lost, altered or read twice. Its reader gets it on the first day that they're at the port where it lies now.
3. My partner doesn't peek. It plans only from its own tickets and the letters that it has sent and received.
4. My partner goes by the most recently written plan, whatever order the letters came in.
5. Nobody sails without spending the right ticket, or writes without spending a card.
6. Until the ending is shown, the screen tells me nothing that my traveler couldn't know, with no exception.
7. The ending tells the truth: we win just when we're in one port on one day, and the replay shows what each of us believed on that day, with no hindsight.
8. A letter moves on only by an address that its own reader left at that port, and always does while that address stands, on the day that it lands, unless the game has ended.
9. During play, forwarding tells neither of us anything about the other that isn't in a letter we've read.
10. The list of letters and the form never disagree about whether Robin could reach a port, or when.
11. My letters tell Robin nothing of my tickets, and what Robin's letters tell of Robin's changes no sailing, meeting or delivery.
12. Robin never proposes a port that isn't near enough, as README.md defines that.
13. Every letter that the replay says I read was opened on my screen that day.

## Other rules that a player would notice
- Each traveler starts with three tickets, three promises, two asks and two cancels, and draws one more ticket on day 12. Cards aren't replaced.
- The opening hands always reach some port in common, and never the other's home. In about three deals of four, you can't keep Robin's first proposal.
- A storm adds 1 or 2 days to three voyages in ten, and you're told as you leave port.
- Mail covers three days of sailing in one, and takes at least a day. Fog adds 1 or 2 days to four letters in ten, and nobody is told.
- A traveler mails at most one letter a day, only in port, and may sail on the same day. You may promise a meeting that you can't keep.
- Robin's own letters count as plans, and yours is the newer of two written on the same day. So a later plan of Robin's overrules a letter of yours that's still in the post.
- A cancel always names the plan that stands in your own letters. It calls off only that meeting, and an older plan doesn't come back.
- Whoever sails leaves an address at the port that they leave, for free. It's the port where that ship lands, unless you've chosen another for that sailing. Choosing the port that you're in leaves none. An address can't be changed, and lapses on the morning that its traveler lands there again, before any letter is sent on.
- `p` starts on the port where your mail would go, or with no course or choice on the port that you're in. The choice outlasts days of waiting, a new course and a sailing that's refused, and no key goes back to the usual address. At sea, `p` is refused.
- A letter that's sent on takes as long as one that its writer mailed between those ports that day, in the writer's fog. Nothing is sent on on the morning that the game ends.
- A letter that you open names up to three ports that sent it on, and counts any more. The list of letters gives your standing addresses, oldest first. During play, ✉ shows only a letter's first trip, as it would go with no fog.
- Each of Robin's letters tells where Robin can go: its postmark, and every port that the tickets in hand reach from there, however long the trip. That's as Robin writes, before any sailing that day. You go by the most recently written one that you've read, whatever order they came in. It doesn't follow Robin between letters, so it can be out of date.
- The list of letters names all of those ports, alphabetically, under your addresses. The form of a promise or an ask says whether the meeting's port is one of them, which is only advice. Both give the day that Robin wrote that letter, as in "On day 1, Robin could reach Kestrel." A cancel's form says nothing of it. Until you've read a letter, the list and the form say that you don't know yet.
- The replay gives each address on the day that it's left, each letter that's sent on, and the date of each one read. It says that your letters are crossing just on the days when each of you has one on its way from one port to a different one, whether mailed or sent on. Its charts shrink on a day with too much to tell.
- A plotted course outlasts the list of letters, the rules, a discarded letter and the choice of an address. Collecting or mailing a letter clears it, but a promise that you can keep plots its port.
- Travelers meet, and collect letters, in the morning. Passing at sea doesn't count, and any port or day will do, whatever was planned. The game is lost if they're apart on the morning of day 17. Won or lost, the last morning's letters are opened like any others, and the ending follows when you put the last away.
- Robin mails to the meeting's port if your latest letter is a promise, to its postmark if it's another card, and to your home if there's none.
- Robin answers an ask with a promise, and doesn't answer a promise. If the tickets would get there late, Robin promises a later day, even if the meeting's day has gone by. If they don't reach it by day 17, or Robin has no promise left, Robin cancels and proposes again the next day. Answers and cancels don't depend on what's near enough. Once the meeting's day has come, Robin skips the cancel. Each of those needs the card, and with no cards Robin still heads for the newest plan if the tickets reach it.
- After asking, Robin waits for the answer as long as the trip allows, and then goes anyway. Robin waits at a meeting through its day, and then proposes again. Robin needn't wait after landing late.
- Robin proposes among the ports that are near enough, and that the tickets reach by day 17. The first proposal is about halfway. Later ones are as near to you as they can be, and take a port that has fallen through only if there's no other. With no such port at all, Robin proposes nothing that day, and acts as if out of cards.
- A port has fallen through if Robin has read your cancel of a meeting there, or has promised or asked for one there whose day has gone by. Missing a meeting that only you wrote of doesn't count.
- Nothing is saved, so q asks first from your first letter or day's end until the ending is shown. A course or a choice of address alone doesn't count, and Ctrl-C doesn't ask.
