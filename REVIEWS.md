# Reviews

## 2027-01-09, at 57bb628

I found two bugs, and neither breaks the brief's three rules. The page ran in Chromium with a software GPU, with no real GPU or phone.

**What I tried.** On the page: two days with a ridge, a scoop, a send, a turn of the wind and a lost GPU, whose entries balanced and whose left alone still caught 14,213,603 on Day 1. Also an earlier entry, New twice, sending twice, Escape with the focus off the sand, letting go of the dial outside it, 150 random steps, and eight sizes of phone. On the simulation alone: some 10,000 sends at six times of day, sending each beetle to a new ridge, 975 random scoops, and eight days each on a field that was all ridge or all hollow. Nothing panicked.

### Bugs, worst first

Both begin on the first dunes, paused as the page opens.

**1. On a short phone, the card covers the watched beetle.**
- **Input:** Watch the beetle at (79.4, 38.4), and hurry through 135 of the world's seconds, to 04:45 on Day 2. Make the window 375 by 553, and unpause for a second and a half, while the beetle walks south.
- **Right answer:** the beetle is in sight. The last ticket says that "on a phone it doesn't cover the beetle", and README.md that the card moves out of its way. Neither sets a least size.
- **What it did:** the card moved from the bottom to the top, 120 to 293 pixels down, and stayed there over about half of the beetle. At 320 by 454, it hides the whole of that beetle as it stands drinking on Day 1 with an excuse showing, and at 568 by 320 half of it. At 390 by 664 it kept clear.

**2. A hollow that was just widened loses its grass before older ground does.**
- **Input:** With Scoop, tap (76, 37). Drag from (5, 12) to (115, 12). Tap (76, 39), which widens the first hollow. Drag from (5, 62) to (115, 62). Run for 15 seconds.
- **Right answer:** the low ground that the second tap made has a tuft within 6 units. README.md says that "the newest scoops get them", and that they come "from the ground that was scooped longest ago". The north trench is older than that tap.
- **What it did:** the hollow was left bare, with the nearest tuft 11.9 units from (76, 39), while the north trench kept 10 tufts. It was the same a day later.

### For the owner to decide

- **A pinch can end the watching.** At 390 by 664, watch a beetle and pinch out to look for a crest. If the last finger slides by one pixel as it lifts, the card is gone, and the beetle has to be found again. With no slide, it stays. Only after Send has been pressed is the slide forgiven.
- **A tap on the card goes through to the sand, even when Send hasn't been pressed.** At 390 by 664, a tap on the card's words, 20 pixels above Send, raised the sand with Ridge chosen, which changed the catch and can't be undone. With Watch chosen, it ended the watching.
- **A walker can be sent to a far worse spot than the one it's heading for,** since its goal doesn't count as "staying". As the page opens, the beetle at (102.1, 41.3) expects to gain 28,554 drops. Sent to (102, 40), it goes for 3,783, and ten seconds later holds 8,821 drops instead of 14,487. README.md gives this rule, but also says that "you can't lead it to a bad stance in stages".
- **A beetle that's sent at midnight counts on fog that hasn't come,** as README.md says. At 00:00 on Day 2, the one at (95.4, 11.9) set out for (86, 7), expecting 10,887 drops in the 13 seconds that it plans for. It caught 165 in that time, and its water fell from 7,018 to 3,621.
- **An excuse can turn up a day late.** Send the beetle at (79.4, 38.4) to (74.9, 36.9), and pan away before unpausing. Watch it again at 04:45 on Day 2. Under "Walking to a better stance", the card says "It didn't go, as the spot is taken by another beetle."
- **The open journal hides the watched beetle,** as README.md says it may. At 375 by 553 and 664 by 390, it does so even before it has an entry.
