# Notes

## Open questions about the spec
None.

## Rules that must always hold
1. Nobody reads a letter before it and they are in the same port. Its reader gets it on the first morning that they are.
2. However often a letter is sent on, it's never lost, altered or read twice.
3. A letter is sent on only by an address that its own reader left at that port. While that address stands, it always is, on the day that it lands, unless the game has ended that morning.
4. Robin doesn't peek, and plans only from Robin's own tickets and the letters that Robin has sent and received. Your letters tell nothing of your tickets, and forwarding tells Robin nothing of you that isn't in a letter.
5. Robin goes by the most recently written plan, whoever wrote it and whatever order the letters came in.
6. Robin proposes only a port that's *near enough*: someone waiting where Robin mails the letter could read it and get there by day 17, with any tickets, and with no fog or storm.
7. Nobody sails without spending the right ticket, or writes without spending a card.
8. Until the ending is shown, the screen tells you nothing that your traveler couldn't know, and forwarding tells you nothing of Robin that isn't in a letter you've read.
9. The list of letters and the form never disagree about whether Robin could reach a port, or when.
10. The ending tells the truth. You win just when you and Robin are in one port on one day. The replay shows what each of you believed each day, with no hindsight, and every letter that it says you read was opened on your screen that day.

## Other rules that a player would notice

### The deal and the weather
- Each traveler starts with three tickets, three promises, two asks and two cancels, and draws one more ticket on day 12. Cards aren't replaced.
- The opening hands always reach some port in common, and never the other's home. In about three deals of four, you can't keep Robin's first proposal.
- A storm adds 1 or 2 days to three voyages in ten, and you're told as you leave port.
- Mail covers three days of sailing in one, rounded up, and takes at least a day. Fog adds 1 or 2 days to four letters in ten, and nobody is told. A letter that's sent on takes as long as one that its writer mailed between those ports that day.

### Letters and plans
- A traveler mails at most one letter a day, only in port, and may sail on the same day. You may promise a meeting that you can't keep.
- Yours is the newer of two letters written on the same day. A later plan of Robin's overrules a plan or a cancel of yours that's still in the post.
- A cancel always names the plan that stands in its writer's letters. It calls off only that meeting, and an older plan doesn't come back.
- Travelers meet, and collect letters, in the morning. Passing at sea doesn't count, and any port or day will do, whatever was planned. The game is lost if you're apart on the morning of day 17.

### Addresses
- An address is free, can't be changed, and lapses on the morning that its traveler lands at its port again, before any letter is sent on. Robin's is always the port where the ship lands.
- `p` starts on the port where your mail would go, or with no course or choice on the port that you're in. The choice outlasts days of waiting, a new course and a sailing that's refused, and no key goes back to the usual address. At sea, `p` is refused.

### Robin
- Robin mails to the meeting's port if your latest letter is a promise, to its postmark if it's another card, and to your home if there's none.
- Robin answers an ask with a promise, and doesn't answer a promise. If the tickets would get there late, Robin promises a later day, even if the meeting's day has gone by. Neither promise is a proposal. If the tickets don't reach the port by day 17, or there's no promise left for putting it off, Robin cancels and proposes again the next day. Once the meeting's day has come, Robin skips the cancel.
- After asking, Robin waits for the answer as long as the trip allows, and then goes anyway. Robin waits at a meeting through its day, and then proposes again. Robin needn't wait after landing late.
- Robin proposes among the ports that are near enough, and that the tickets reach by day 17. The first proposal is about halfway. Later ones are as near to you as they can be, and take a port that has fallen through only if there's no other. A port has fallen through if Robin has read your cancel of a meeting there, or has promised or asked for one there whose day has gone by. Missing a meeting that only you wrote of doesn't count.
- With no card for a letter, or no port to propose, Robin writes nothing, and still heads for the newest plan if the tickets reach it.
- Each of Robin's letters tells where Robin can go: its postmark, and every port that the tickets in hand reach from there, however long the trip, before any sailing that day. You go by the most recently written one that you've read. The list of letters names all of its ports, alphabetically, under your addresses, and the form of a promise or an ask says whether the meeting's port is one of them, which is only advice. Both give that letter's day, or until you've read one, say that you don't know yet.

### The screen
- A letter that you open names up to three ports that sent it on, and counts any more. The list of letters gives your standing addresses, oldest first.
- During play, ✉ shows only a letter's first trip, as it would go with no fog.
- A plotted course outlasts the list of letters, the rules, a discarded letter and the choice of an address. Collecting or mailing a letter clears it, but a promise that you can keep plots its port.
- The replay gives each address on the day that it's left, each letter that's sent on, and the date of each one read. It says that your letters are crossing just on the days when each of you has one on its way from one port to a different one, whether mailed or sent on. Its charts shrink on a day with too much to tell.
- Nothing is saved, so `q` asks first from your first letter or day's end until the ending is shown. A course or a choice of address alone doesn't count, and Ctrl-C doesn't ask.
