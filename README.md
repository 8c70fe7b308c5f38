# Drinking the Fog

Drinking the Fog is a small desert to watch and to meddle with, in a browser that has WebGPU. Before each dawn, fog rolls over the dunes, and beetles climb to the crests and stand on their heads to catch it. Each dries the air behind it, so they jostle for open wind. At sunrise their rows dissolve into tracks that lead down to the seeds. At midnight, those that did well have young, and those that ran dry die. A day takes 130 seconds.

You can reshape the dunes, turn the wind, and send a beetle to a spot of your choosing. A journal then tells you whether the colony caught more water than it would have without you.

## Running it

Run this in the project's folder:

    stet run

1. Open http://127.0.0.1:8080, and press **Pause** within a few seconds. The dial says "Wind from W", so the fog is blowing across the crests.
2. Choose **Wind**, and drag straight down the sand. The dial now says "Wind from N", so the fog will blow along them.
3. Press **Hurry**. When the clock has passed midnight, in about half a minute, press **Pause** again.
4. Press **Journal**. Its verdict on Day 1 is "Caught 44% less than left alone", give or take a few points for how soon you paused and how straight you dragged. It always shows that left alone caught 14,213,603 drops.

## Using it

- **Ridge** and **Scoop** sculpt the sand as you drag. Grass takes root in a scooped hollow, and sheds seeds there.
- **Wind** makes the wind blow the way that you drag on the screen, whatever the camera is doing. The dial turns it too. Crests that lie across the wind catch the most fog. It veers a little each midnight.
- **Watch** follows the beetle that you tap, and shows the stances that it weighs. A card says what it has in mind, and has a key to the rings. While it drinks, the fog that it has drunk from is tinted gold for as long as that's short of water. A drag with Watch pans the view, and ends the watching.
- **Send,** on the card, points out a spot for that beetle to walk to.
- **Journal** opens and closes the journal, and the world and the tools go on working.
- **Pause** and **Hurry** change the pace. **New** starts again on new dunes, in the opening view and with an empty journal.

Scroll or pinch to zoom, out as far as the whole field in any window. A pinch doesn't end the watching, even if its last finger slides. A tap or a drag that begins on the card does nothing to the sand, the wind or the watching, but a drag from the sand goes on under it.

With a keyboard, Tab to the sand. The arrows move a cursor, which works under the card too, and they drag the tool while Shift is held. Enter taps, + and − zoom, and 0 goes back to the opening zoom. The arrows also turn the dial, and choose the journal's day.

### Sending a beetle

Press Send, and your next tap on the sand, or Enter at the cursor, picks the spot and does nothing else. Meanwhile the sand has the keyboard's focus, and you can see and tap through the card. You can zoom first, and a drag that begins on the sand still uses the tool. To cancel, press Escape or Send again, or end the watching. A tap beyond where beetles go means the nearest spot where they do. A spot stands until you pick another, even if you stop watching.

The beetle weighs your spot in the world's next step, whatever it's doing. It goes only if the spot is free, it holds the water for the walk, and [the walk pays](#the-beetles). Once there, it chooses for itself again.

One that doesn't go carries on exactly as it would have. Its card says why: the spot is taken, it's too late for today's fog, the beetle is full, the walk is longer than its patience, it would gain nothing or too little, or it's too dry. The card also says if the trip halts short of your spot. Those words stay for 8 seconds at any pace, and don't fade while the world is paused.

### Reading the journal

A day ends with its midnight's deaths and births, and Day 1 includes the 18 seconds before the page opens. Each of the last 30 days has an entry.

- **Water** is counted in whole drops: held at the start, caught, spent walking to stances and to seeds, taken by the night, and held at the end. What the dead held counts as taken by the night. What a parent gives its young is neither caught nor lost.
- **Beetles** are counted at the start, born, died and at the end. The hungry had the water for young at midnight, but not the food.
- **Left alone** is exactly what would have happened on these dunes if you had never sculpted, turned the wind or sent a beetle. It's never drawn, but the entry has its catch and its final colony.
- **The verdict** gives the difference between your catch and left alone's as a share of left alone's, rounded to a whole percent with halves up. Under 5%, before rounding, is "about the same as left alone". If left alone caught nothing, there's no verdict.

The journal also shows today's catch and walking so far. It charts your catch and colony against left alone, on scales that are labeled at both ends. It turns to each new entry unless you've chosen an earlier one, a choice that closing it forgets. While it's closed, one line gives the last day's verdict, births and deaths.

Pausing, hurrying, watching and a slow machine change no entry. For that reason the beetles feel each stroke at once, though you see its sand pour for 0.6 seconds.

### When the watched beetle may be covered

The page makes two promises about a beetle that's anywhere on the field, standing or walking at the ordinary pace. Both need the journal to be closed, and both hold with the window either way round.

- **In a window of 320 by 454 or more, nothing covers it once the camera has closed in.** The view goes past the field's edge to have it in the middle, steps aside if a panel or a line of text is in the way, and zooms out if there's no room between them.
- **In a window of 390 by 664 or more, the card never covers it,** at any zoom and from the moment that you tap it.

Otherwise the page does what it can, and puts the beetle in whatever gap is left, if there is one. While the view is closing in, it won't jump by more than a beetle's width to clear the card. When it shows the whole field it keeps all of it, even if another panel or a line of help then covers the beetle.

If the view can't clear the card, the card moves from under the title to under the dial, or above the toolbar in a narrow window. It never moves onto the title, the dial or the toolbar, and the other panels keep still. It stays there until it's in the way again. It goes back under the title if you watch another beetle, the journal opens over it, or the window no longer has room for it.

## Its limits

### The desert

- **Chance moves a day's catch by about 5%,** and luck can go well past that for many days. After one half-second nudge of the wind, 47 of Days 111 to 160 were "more than left alone", by up to 16%. Early days are much steadier, though such a nudge has made a Day 11 "10% less".
- **Only thirst kills.** A beetle that finds no seeds just has no young.
- **About 1 trip in 200 halts short of its goal,** before the walk costs its whole gain or more water than the beetle has. A few each morning stop beside another beetle.
- **A sent beetle plans as it always does,** for the next 12 to 36 seconds and as if the fog had come. So it turns down a far crest that would pay over the whole morning. Just after midnight it may set out early, wait, and be the drier for it. Just after you turn the wind it judges by the old one, since the air takes a moment to follow the dial.
- **At most 28 of the field's 56 tufts move to scooped ground,** which is enough for about ten short strokes. Ground that a scoop makes low enough gets a tuft within 6 units, or about six beetles' lengths, and that's grown in 12 seconds. None roots within 2 units of the field's edge, where no beetle goes.
- **The newest scoops get the grass.** Tufts come from wherever the natural grass is thickest, and once 28 have, from the ground that has gone longest without being scooped or widened. A stroke renews every tuft within 6 units of the ground that it makes low enough for grass, and no others. Ground whose tuft a ridge has buried keeps its age.
- **The field holds 1,500 seeds at most,** so a new hollow fills only as the beetles eat seeds elsewhere.
- **From your first change on, two deserts are run,** so each step takes twice the work.

### The page

- **A reload or New discards your dunes and the journal,** without asking.
- **Small windows are crowded.** On a phone, the open journal covers about half of the sand. At 568 by 320 it covers Send, and has room for about five lines. At 320 by 454, or on a phone that's on its side, the lines of help run over the card, and under the dial they can hide the last line of its key.
- **A pinch begins when its second finger lands.** Until then the first is using the tool, though a pan of up to 50 pixels gives the watched beetle back. A pinch with a finger on Send does nothing, and a finger on the toolbar, the dial or the journal is no part of one.
- **A slip while you pick Send's spot is a drag.** A click on the sand that moves 6 pixels, or a touch that moves 12, uses the tool and sends nobody.
- **A drag with Wind has to cover 1.5 units of the field,** or it does nothing. At the closest zoom in a window of 1920 by 1080, that's about 170 pixels.
- **The card tells only of the last spot that you picked.** If a walker refuses a second spot and its first trip then stops short, the card says only that it kept its course. If you stop watching before you've seen an excuse, it shows when you next watch that beetle, even a day later.
- **The gold streak is up to 11 units long,** and shorter for a beetle that has just arrived. Fog comes in parcels a unit wide, so the streak's edge can be a third of a unit outside the fog that was dried.

## What is proved

`stet prove` proves the rules in this section. They rest on some things that are only tested, which the next section lists.

### The beetles

These hold in every step of the world. Sculpting and turning the wind change no beetle, and sending one only tells it of the spot.

- **Every drop that a beetle collects is removed from the passing fog.** Each parcel of fog loses exactly what the beetles under it gain. Each drop that the sea has sent is in the fog, in a beetle or evaporated.
- **A beetle moves to another stance only if the gain it expects exceeds the water spent walking,** even if you send it.
  - The gain is what it expects to catch by going, less what it would catch by staying. It counts only until the beetle is full, runs out of patience or gives up on the thinning fog. Staying is worth nothing to one that's buried or after seeds.
  - It sets out only if the gain exceeds the cost that it foresees, the place looks free, and a straight walk would get there before it gives up on the fog.
  - What it really spends stays below that gain, even if you raise a ridge in its way. That's checked at every stride, and the trip is cut short if need be.
  - Only being sent changes a walker's goal, and it's then judged on its whole walk, so the water that it has already spent still counts. Staying is worth the better of where it is and the stance that it left. The place that it was heading for doesn't count, so you may send it to a worse spot than it had chosen.
  - It comes to a stance only by such a trip, and nothing shifts it while it stands. It leaves only by another trip, or once it's full or gives up on the fog.
  - The walk to the seeds costs water too, but it isn't a move between stances, so it needs no gain.
- **A sent beetle answers in the next step.** It sets out for that very spot, or has an excuse. It refuses only a spot that looks taken, isn't worth the whole walk, or costs more water than it holds. Its excuse and the figures in it are true by its own forecast. Weighing a spot and refusing it changes nothing.
- **A beetle can't drink and feed at the same time.** It gains water only on its head and food only while feeding, and never both in one step.
- **At midnight, first the dry beetles die.** The night takes a third of each old beetle's water, and 3,000 drops more. Those left with none die, until only 80 old beetles are left. If some must be spared, they're those that held the most water before the night took any.
- **Then each beetle that did well has one young,** until the colony is 600. Doing well is being full of food and holding over 48,000 drops. If there isn't room for all the young, those that held the most water have theirs. A parent gives its young a third of its water, and the night takes its share of what the parent has left.
- **At midnight, a tie goes to the beetle born first,** however the beetles are listed.

### The journal

- **Every entry counts what really happened.** Each drop that a beetle gains or spends is counted under what it was doing, and the catch is just what the fog lost to the beetles. Midnight adds the water that it really took, and the beetles that were really born, died or went hungry.
- **Every entry balances, to the drop and to the beetle.** It begins where the day before ended, and ends with what the colony really had. The last 30 are kept, and none is ever changed.
- **Nothing that you do changes left alone.** It takes a step whenever your world does, and until you do something, the two are the same. Each entry pairs the same day of both.
- **Both worlds get the same veer of the wind.** Time moves the dial only at midnight, from wherever it points, by an amount that depends only on which dunes you have and the date.
- **The verdict** has the right direction, limit and rounding.
- **A chart's scale** holds the least and greatest values that it's given, and spans at least a fifth of its top. It's no wider than that needs, apart from rounding its ends.

### The grass, the view and the card

- **The field always has 56 tufts,** and room for 1,500 seeds. When scooped ground has to give up a tuft, it's the one with the earliest stroke on record.
- **A place that the view picks for the watched beetle is clear of the panels' boxes** that it was given.
- **By those boxes, the card makes way only for a beetle that it covers,** and only to a place that's off the beetle. It stays only if every other place has no room, is on the beetle, or overlaps the one that it's in. Any place but its own under the title is off the title, the dial and the toolbar.

## What is only tested

`stet test` runs the tests, which takes over 20 minutes, as those of the page use Chromium with a software GPU. It hasn't been run on a real GPU or a real phone.

- **That the beetles do anything at all,** since one that never stirred would keep the rules above. Tests show that they drink, move and feed, that each takes the best stance that it weighs and really arrives, and that rows form and break up.
- **The fog and the wind.** That covers which parcel is over a place, that a dry streak is left downwind and marked in the right place, that the wind blows the way the dial points, and that it veers at all.
- **A beetle's forecasts** of the flow at a place, of the thinning fog and of a walk's cost. They're compared with the truth only for a lone beetle. In the deepest lee, rounding to whole drops can leave it with none of the few that it expected.
- **The jostling.** A beetle knows where its neighbors really are, never sets out for a place that another holds or is heading for, and swerves around those in its way.
- **The length and price of a stride.** The proofs say only that no move is free.
- **Births.** A beetle's id tells which was born first, and no two young share a parent. The proofs say only that as many beetles give up water as there are young. That no beetle is born with negative patience is checked as the program runs.
- **Sending.** A tap sends the watched beetle to the right spot and does nothing else. The card gives the right words for long enough, and says that a trip stopped short only if it did. A beetle that refuses carries on as it would have.
- **The sand.** That covers sculpting, tracks, seeds, that grass comes to scooped ground, and the record of when that ground was scooped.
- **The page's figures.** Each is shown under the right label and charted, the verdict gets the right two catches and the right words, and New starts afresh. The 18 seconds before the page opens are ordinary steps, and the pace and the frame rate change no entry.
- **The picture, the pointer, the keys and the camera.** That covers the example above, that the wind follows a drag, that a pinch or a press on the card does no harm, and that a watched beetle is in sight. It includes measuring the panels' boxes, and that the card always has a free place.

Nothing tests the small shadows, Watch's dotted lines, the wheel away from the middle of the window, the words for a day with no verdict, or that the card is measured in the very frame in which its words change.

## The code

Everything is in site/src.

- **desert/** is the simulation. Start with world.stet, and then trial.stet. The proved rules are spelled out in turn.stet, midnight.stet and audit.stet, which are kept apart from the code that they check.
- **picture/** draws it. Start with painter.stet.
- **The files at the top** are the page. Start with app.stet. tools.stet says what each tool does, and sight.stet keeps the watched beetle in sight.
- **testing/** has the helpers that the page's tests share, and desert/fixtures.tests has the simulation's.

The page uses Stet's icons and extra/gestures, and leaves out its other parts. The starter's look is for documents and forms. extra/zoomable would only stretch the canvas. widgets/dialog is modal, so as the journal it would stop the tools. An entry is a few figures and not rows for extra/data_table, and a plain select chooses among 30 days better than widgets/tabs would. An excuse belongs to one beetle, so it isn't one of widgets/toasts. Every button has a label, so none needs widgets/tooltips. The keys steer whichever control has the focus, which widgets/shortcuts doesn't do. Stet has no part for charts.
