# Reviews

## 2027-01-09, at 57bb628

I found two bugs, and neither breaks the brief's three rules. The page ran in Chromium with a software GPU, with no real GPU or phone.

**What I tried.** On the page: two days with a ridge, a scoop, a send, a turn of the wind and a lost GPU, whose entries balanced and whose left alone still caught 14,213,603 on Day 1. Also an earlier entry, New twice, sending twice, Escape with the focus off the sand, letting go of the dial outside it, 150 random steps, and eight sizes of phone. On the simulation alone: some 10,000 sends at six times of day, sending each beetle to a new ridge, 975 random scoops, and eight days each on a field that was all ridge or all hollow. Nothing panicked.

### Bugs, worst first

Both begin on the first dunes, paused as the page opens.

**1. On a short phone, the card covers the watched beetle.**
- **Input:** Watch the beetle at (79.4, 38.4), and hurry through 135 of the world's seconds, to 04:45 on Day 2. Make the window 375 by 553, and unpause for a second and a half, while the beetle walks south.
- **Right answer:** the beetle is in sight. The last ticket says that "on a phone it doesn't cover the beetle", and README.md that the card moves out of its way. Neither sets a least size.
- **What it did:** the card moved from the bottom to the top, 120 to 293 pixels down, and stayed there over about half of the beetle. At 320 by 454, it hides the whole of that beetle as it stands drinking on Day 1 with an excuse showing, and at 568 by 320 half of it. At 390 by 664 it kept clear.

**2. A hollow that was just widened loses its grass before older ground does.**
- **Input:** With Scoop, tap (76, 37). Drag from (5, 12) to (115, 12). Tap (76, 39), which widens the first hollow. Drag from (5, 62) to (115, 62). Run for 15 seconds.
- **Right answer:** the low ground that the second tap made has a tuft within 6 units. README.md says that "the newest scoops get them", and that they come "from the ground that was scooped longest ago". The north trench is older than that tap.
- **What it did:** the hollow was left bare, with the nearest tuft 11.9 units from (76, 39), while the north trench kept 10 tufts. It was the same a day later.

### For the owner to decide

- **A pinch can end the watching.** At 390 by 664, watch a beetle and pinch out to look for a crest. If the last finger slides by one pixel as it lifts, the card is gone, and the beetle has to be found again. With no slide, it stays. Only after Send has been pressed is the slide forgiven.
- **A tap on the card goes through to the sand, even when Send hasn't been pressed.** At 390 by 664, a tap on the card's words, 20 pixels above Send, raised the sand with Ridge chosen, which changed the catch and can't be undone. With Watch chosen, it ended the watching.
- **A walker can be sent to a far worse spot than the one it's heading for,** since its goal doesn't count as "staying". As the page opens, the beetle at (102.1, 41.3) expects to gain 28,554 drops. Sent to (102, 40), it goes for 3,783, and ten seconds later holds 8,821 drops instead of 14,487. README.md gives this rule, but also says that "you can't lead it to a bad stance in stages".
- **A beetle that's sent at midnight counts on fog that hasn't come,** as README.md says. At 00:00 on Day 2, the one at (95.4, 11.9) set out for (86, 7), expecting 10,887 drops in the 13 seconds that it plans for. It caught 165 in that time, and its water fell from 7,018 to 3,621.
- **An excuse can turn up a day late.** Send the beetle at (79.4, 38.4) to (74.9, 36.9), and pan away before unpausing. Watch it again at 04:45 on Day 2. Under "Walking to a better stance", the card says "It didn't go, as the spot is taken by another beetle."
- **The open journal hides the watched beetle,** as README.md says it may. At 375 by 553 and 664 by 390, it does so even before it has an entry.

## 2027-01-09, a second look, at 877db69

I found two more bugs, and neither breaks the brief's three rules. The page ran in Chromium with a software GPU, with no real GPU or phone. The code hasn't changed since the review above, and I didn't retry its findings.

**What I tried.** On the page: tools while the camera follows a walker, beetles at the field's edges, taps that slip, 30 sets of new dunes, and a window of 1 by 1. Of what README.md calls untested, the wheel away from the middle, a death that cancels Send, and the words for a walk that's too long or stopped short all worked. In a copy of the page that checked every step, 9,000 steps with 60 drags and 28 sends lost no drop, had no trip cost its whole gain, and had no beetle drink and feed at once. On the simulation alone: how far chance moves the verdict, on 33 sets of dunes and for up to 200 days, and some 115,000 trips, of which about 1 in 600 stopped short. Nothing panicked.

### Bugs, worst first

Both begin on the first dunes, paused as the page opens, in a window of 390 by 664.

**1. While a walker is watched, the Wind tool turns the wind the wrong way.**
- **Input:** Watch the beetle at (96.3, 18.1), and let the camera close in. Choose Wind, and press Hurry. Half a second later, drag a finger 100 pixels straight left, taking half a second.
- **Right answer:** "Wind from E". The tool's help says "Drag the way that you want the wind to blow", and that's what this drag gives when paused, or with no beetle watched.
- **What it did:** "Wind from S", which is 101 degrees off, and along the crests instead of across them. A drag down and to the left gave "Wind from SW", the very opposite of what was asked. At the ordinary pace, the drag to the left was 22 degrees off, and one up and to the left gave "Wind from S" for SE.

**2. The toolbar hides a watched beetle that's near the south edge.**
- **Input:** Zoom out, and watch the beetle at (67.9, 73), which is drinking. Let the camera close in.
- **Right answer:** the beetle is in sight. README.md says that Watch "follows a beetle, and shows the stances that it weighs", and two tickets ask that a watched beetle stay uncovered at this size, though they name only the card and the journal's line.
- **What it did:** the camera put the beetle behind the Watch and Pause buttons, and only the rim of its ring showed. The same happened at 1280 by 720. In the north, the one at (56.8, 2) ended up behind the title, where it shows dimly. As the page opens, 21 of the 400 beetles are within 2.8 units of the south edge or 3.7 of the north.

### For the owner to decide

- **Luck can pass for help, for weeks on end.** README.md allows only that "one day" just past 5% may be luck. As the page opens, turn the wind by one press of the dial's Right arrow, and back half a second later. In the simulation, 47 of Days 111 to 160 were then "more than left alone", by up to 16%, against 4 if the turn lasted a whole second. Early days are much steadier, but a like nudge on other dunes (seed 105) made Day 11 "10% less".
- **A beetle that's sent just after the wind is turned judges by the old wind.** While paused, raise a ridge from (60, 25) to (100, 25), turn the wind to come from the north, and send the beetle at (74.9, 36.9) to (75, 25). Under a dial that says "Wind from N", the card says that "it expected to gain no water there". In the simulation, the same send a second later was accepted for a gain of 6,178.
- **After a refused second spot, the card doesn't say that the first trip stopped short.** Send the beetle at (95.3, 33.5) to (107, 33), and pause after half a second. Tap Ridge at (102, 33), send it to (74.9, 36.9), and unpause. It halts about 4 units short, while the card says "It kept its course". Without the second send, the card says that it stopped short.
- **A slip while picking Send's spot sculpts instead.** With Ridge chosen, a click that moved 6 pixels, or a touch that moved 12, raised sand that can't be put back, and sent nobody. README.md does say that a drag still does what the tool does.
- **Zoomed in, a fair drag with Wind does nothing.** At 1920 by 1080 and the closest zoom, 160 pixels left the wind as it was, and 180 turned it.
- **Closing the journal forgets the chosen day.** Choose Day 1 of two, close it and open it, and it shows Day 2.
- **At 568 by 320, the open journal covers Send,** and has room for only about five lines.
