# Drinking the Fog

A dune field from above, in a browser that has WebGPU. Before each dawn, fog rolls in, and beetles climb to the crests and stand on their heads to catch it. Each dries the air behind it, so they jostle for open wind. At sunrise the glittering rows dissolve into tracks that lead down to the seeds. At midnight, those that did well have young and those that ran dry die. A day takes 130 seconds.

    stet run    # serves it at http://127.0.0.1:8080

- **Ridge** and **Scoop** sculpt the sand as you drag. Grass takes root in a scooped hollow, and sheds seeds there.
- **Wind**, or the dial, turns the wind. It blows the way that you dragged on the screen, whatever the camera is doing. Crests that lie across it catch the most fog. Each midnight it also veers a little, from wherever it points, by an amount that nothing you do can change.
- **Watch** follows a beetle, and shows the stances that it weighs. While it drinks, its own dry streak is tinted gold, along the fog that it has drunk from and that's still short of water. Its card has a key to the rings. A tap or drag that begins on the card does nothing to the sand, the wind or the watching, but a drag from the sand goes on under it, and the keyboard's cursor works there too.
- **Once the camera has closed in, no panel or line of text covers the watched beetle,** anywhere on the field, standing or walking at the ordinary pace. The view goes past the field's edge to have it in the middle, moves aside if a panel is in the way there, and zooms out if there's no room between them.
- **The card never covers the watched beetle,** at any zoom and from the moment that you tap it, standing or walking at the ordinary pace. That holds from 390 by 664 up, either way round, with the journal closed.
  - The view steps aside first. While it's still closing in, it won't jump by more than a beetle's width to clear the card, and when it has the whole field it loses none of it.
  - If that isn't enough, the card moves from under the title to under the dial, or above the toolbar in a narrow window. It never moves onto the title, the dial or the toolbar. The other panels keep still.
  - It stays there until it's in the way again, or you watch another beetle. It also goes back under the title if the journal opens over it, or the window no longer has room for it.
- **Send,** on Watch's card, points out a spot for that beetle to walk to.
- **Journal** opens and closes a panel that says whether your changes helped. The world and the tools go on working.
- Scroll or pinch to zoom, out as far as the whole field in any window. A pinch doesn't end the watching, even if its last finger slides, but a fresh drag with Watch pans and does.
- You can also pause, hurry, or start again on new dunes, in the opening view and with an empty journal.
- With a keyboard, Tab to the sand. Arrows move a cursor, and drag the tool while Shift is held. Enter taps, + and − zoom, and 0 goes back to the opening zoom. Arrows also turn the dial, and choose the journal's day.

## Sending a beetle

Press Send, and your next tap on the sand, or Enter at the cursor, picks the spot and does nothing else. Meanwhile the sand has the keyboard's focus, and you can see and tap through the card. You can zoom first, and a drag that begins on the sand still does what the tool does. Escape, Send again, or the end of the watching cancels. A tap beyond where beetles go means the nearest spot where they do. Once picked, a spot stands even if you stop watching, until you pick another.

The beetle weighs the spot in the world's next step, whether it's drinking, walking, feeding or buried. **It goes only if the gain it expects exceeds the water spent walking.** That's the brief's rule, and it outranks your wish. The spot also has to be free, and the beetle has to hold the water for the walk. Once there, it chooses for itself again.

- **A walker is judged on its whole walk.** The water that it has spent since it set out still counts, and the gain is over the stance that it left or the place that it has reached, whichever is better. So the whole walk has to pay, however many stages it has. The place that it was heading for doesn't count, so you may send it to a worse spot than it had chosen.
- **One that doesn't go carries on exactly as it would have.** Its card says why: the spot is taken, it's too late for today's fog, the beetle is full, the walk is longer than its patience, it would gain nothing or too little, or it's too dry. The card also says so if the trip halts short of your spot. That stays for 8 seconds at any pace, and doesn't fade while the world is paused.

## The journal

A day ends with its midnight's deaths and births, and Day 1 includes the 18 seconds before the page opens. Each finished day has an entry, which never changes.

- **Water,** in exact drops: held at the start, caught, spent walking to stances and to seeds, taken by the night, and held at the end. What the dead held counts as taken by the night. What a parent gives its young is neither caught nor lost.
- **Beetles:** at the start, born, died and at the end. The hungry had the water for young at midnight, but not the food.
- **Left alone** is exactly what would have happened on these dunes if you had never sculpted, turned the wind or sent a beetle. It's never drawn on the field. The entry has its catch and its final colony.
- **The verdict** compares your catch with left alone's, as a share of left alone's, rounded to a whole percent with halves up. If left alone caught nothing, there's none.

The journal also shows today's catch and walking so far, and charts your catch and colony against left alone. Each chart's scale is fitted to its values and labeled at both ends, and spans at least a fifth of its top value. While it's closed, one line gives the last day's verdict, births and deaths. The journal turns to each new entry, unless you've chosen an earlier one.

Pausing, hurrying, watching and a slow machine change no entry. For that reason the beetles feel each stroke at once, though you see its sand pour for 0.6 seconds.

## Its limits

- **Chance moves a day's catch by about 5%,** so a difference of under 5%, before rounding, is "about the same as left alone". Luck can go well past that, and last for many days. After one half-second nudge of the wind, 47 of Days 111 to 160 were "more than left alone", by up to 16%. Early days are much steadier, though such a nudge has made a Day 11 "10% less".
- **The journal keeps the last 30 days.** On a phone it covers about half of the sand while it's open, and the camera puts a watched beetle in whatever gap is left, if there is one. At 568 by 320 it covers Send, and has room for about five lines. Closing it forgets the day that you chose.
- **The smallest window in which a watched beetle stays in sight is 320 by 454,** either way round, with the journal closed. Nothing smaller is promised. In a window that small, or on a phone that's on its side, the lines of help run over the card. Under the dial, they can hide the last line of its key.
- **Zoomed out to the whole field, the view keeps all of it,** even if a line of help or a panel other than the card then has to cover the watched beetle. The card may cover it too, at that zoom or while the camera closes in, if the journal is open or the window is under 390 by 664, as it may then have nowhere to go.
- **A pinch begins when its second finger lands.** Until then the first is using the tool, though a pan of up to 50 pixels gives the watched beetle back. A pinch with a finger on Send does nothing, and a finger on the toolbar, the dial or the journal is no part of one.
- **From your first change on, two deserts are run,** so each step takes twice the work.
- **A streak is marked for up to 11 units,** and a beetle that has just arrived has a shorter one. Fog comes in parcels a unit wide, so the band's edge can be a third of a unit outside the fog that was dried.
- **A trip that stops paying halts where it is,** before the walk costs its whole gain or more water than the beetle has. That ends about 1 trip in 200, and a few each morning stop beside another beetle.
- **A sent beetle plans as it always does,** for the next 12 to 36 seconds and as if the fog had come. So it turns down a far crest that would pay over the whole morning, and just after midnight it may set out early and wait.
- **A beetle that's sent just after the wind is turned judges by the old wind,** since the air takes a moment to follow the dial.
- **The card tells only of the last spot that you picked.** If a walker refuses a second spot and its first trip then stops short, the card says only that it kept its course. And if you stop watching before you've seen an excuse, it shows when you next watch that beetle, even a day later.
- **A slip while you pick Send's spot is a drag.** A click on the sand that moves 6 pixels, or a touch that moves 12, uses the tool and sends nobody.
- **A drag with Wind has to cover 1.5 units of the field,** or it does nothing. At the closest zoom in a window of 1920 by 1080, that's about 170 pixels.
- **Only thirst kills.** A beetle that finds no seeds just has no young.
- **At most 28 of the field's 56 tufts move to scooped ground, and the newest scoops get them.** Ground that a scoop makes low enough gets a tuft within 6 units (about six beetles' lengths), which is grown in 12 seconds. So there's enough for about ten short strokes. The tufts come from wherever the natural grass is thickest, and once 28 have, from the ground that has gone longest without being scooped or widened. A stroke that makes more ground low enough for grass renews every tuft within 6 units of that ground. A scoop that makes none renews nothing, and ground whose tuft a ridge has buried keeps its age. None roots within 2 units of the field's edge, where no beetle goes.
- **The field holds 1,500 seeds at most,** so a new hollow fills only as the beetles eat seeds elsewhere.
- **A reload or New discards sculpted dunes and the journal,** without asking.

## Its rules

Water is counted in whole drops. The rules below are proved, apart from the gaps under "Where the proofs stop".

### The beetles

These hold in every step of the world. Sculpting and turning the wind change no beetle, and sending one only tells it of the spot. turn.stet and midnight.stet spell the rules out.

- **Every drop that a beetle collects is removed from the passing fog.** Each parcel of fog loses exactly what the beetles under it gain. No drop is made or lost: each one that the sea has sent is in the fog, in a beetle or evaporated.
- **A beetle moves to another stance only if the gain it expects exceeds the water spent walking.** That holds for a sent beetle too.
  - The gain is what it expects to catch by going, less what it would catch by staying. It counts only until the beetle is full, runs out of patience or gives up on the thinning fog.
  - Staying is worth nothing to a beetle that's buried or after seeds. To a walker, it's the better of where it is and the stance that it left, so the place that it was heading for doesn't count.
  - It sets out only if the gain exceeds the cost that it foresees, the place looks free, and a straight walk would get there before it gives up on the fog.
  - What it really spends stays below that gain, even if you raise a ridge in its way. That's checked at every stride, and the trip is cut short if need be.
  - Only being sent changes a walker's goal, and the new gain has to cover what it has already spent as well.
  - It comes to a stance only by such a trip, and nothing shifts it while it stands. It leaves only by another trip, or once it's full or gives up on the fog.
- **A sent beetle answers in the next step.** It sets out for that very spot, or has an excuse. It refuses only a spot that looks taken, isn't worth the whole walk, or costs more water than it holds. Its excuse is true by its own forecast, and so are the figures in it.
- **It can't drink and feed at the same time.** It gains water only on its head and food only while feeding, and never both in one step.
- **At midnight, first the dry beetles die.** The night takes a third of each old beetle's water, and 3,000 drops more. Those left with none die, until only 80 old beetles are left. If some must be spared, they're those that held the most water before the night took any.
- **Then each beetle that did well has one young,** until the colony is 600. Doing well is being full of food and holding over 48,000 drops. If there isn't room for all the young, those that held the most water have theirs. A parent gives its young a third of its water, and the night takes its share of what the parent has left.
- **At midnight, a tie goes to the beetle born first.** So who dies and who has young never depends on how the beetles are listed.

### The journal's figures

audit.stet, trial.stet, verdict.stet and scale.stet spell these out.

- **Every entry counts what really happened.** Each drop that a beetle gains or spends is counted under what it was doing, and the catch is just what the fog lost to the beetles. Midnight adds the water that it really took, and the beetles that were really born, died or went hungry.
- **Every entry balances, to the drop and to the beetle, and begins where the day before ended.** What it ends with is what the colony really had. The last 30 are kept, and none is ever changed.
- **Nothing that you do changes left alone.** It starts as the same world as yours, takes a step whenever yours does, and is changed by nothing else. Until you do something, the two are the same. Each entry pairs the same day of both.
- **Both worlds get the same veer of the wind.** Time moves the dial only at midnight, by an amount that depends only on which dunes you have and the date.
- **The verdict** has the right direction, the 5% limit and the rounding given above.
- **A chart's scale** holds the least and greatest values that it's given, and spans at least a fifth of its top. It's no wider than that needs, apart from rounding its ends.

### Where the proofs stop

A beetle that never stirred would keep the brief's three rules. So it's only tested that beetles drink, move and feed, that each takes the best stance that it weighs and really arrives, and that rows form and break up. These are only tested too:

- **The fog and the wind.** Which parcel is passing over a place, that a dry streak is left downwind, that the wind blows the way the dial points, and that it veers at all. streak.tests compares the marked streaks with the fog on a field that has no beetles.
- **A beetle's forecasts.** The flow that it foresees at a place, how the fog will thin, and what a walk will cost. They're compared with the truth only for a lone beetle. In the deepest lee, rounding to whole drops can leave it with none of the few that it expected.
- **The jostling.** That a beetle knows where its neighbors really are, so that it never sets out for a place that another holds or is heading for, and that walkers swerve.
- **The length and price of a stride.** It's only proved that no move is free.
- **Births.** That a beetle's id tells which was born first, and that no two young share a parent. It's proved that as many beetles give up water as there are young.
- **Sending.** That a tap sends the watched beetle to the right spot and does nothing else, and that the card gives the right words for long enough. Also that a trip is said to have stopped short only if it did, and that a beetle that refuses carries on exactly as it would have. It's proved that weighing a spot and refusing it changes nothing.
- **The page.** That it shows each figure under the right label, charts it, gives the verdict the right two catches and the right words, and starts afresh on New. Also that the 18 seconds before it opens are ordinary steps, and that the pace and the frame rate change no entry.
- **The sand.** Sculpting, tracks and seeds, and that grass comes to scooped ground. It's only proved that the field always has 56 tufts and room for 1,500 seeds, and that when scooped ground has to give up a tuft, it's the one with the earliest stroke on record. Keeping that record is only tested.
- **The pointer and the camera.** That the wind follows a drag, that a press on the card or a pinch does no harm, and that a watched beetle is in sight. It's only proved that a place that the camera picks for the beetle is clear of the boxes that it was given, and that, by the boxes that it's given, the card makes way only for a beetle that it covers, goes to a place that's off the beetle, and stays over it only if every other place has no room, is on the beetle or overlaps the one that it's in. A place other than its own under the title is off the title, the dial and the toolbar. Measuring those boxes, and that there always is a free place, are only tested.

watching.tests checks what Watch tells of a standing beetle, and card.tests its headings, its rings and their key, the streak, and how it and the journal fit a phone. fingers.tests draws drags with Wind under a moving camera, presses on the card, and pinches. sight.tests finds a watched beetle in the picture, standing and walking, in windows from 320 by 454 to 2400 by 390. making_way.tests compares the card with the ring as the camera closes in and when it's right out, and berth.tests moves the card about in windows of many sizes. errand.tests sends beetles on the first dunes, and pesters whole colonies for a morning. sending.tests does it through the page, by mouse, keys and touch. journal.tests reads the journal and its charts over 32 days, and camera.tests zooms out in three shapes of window. app.tests and hand.tests try the picture and the controls in a tab with a software GPU, including pan, pinch, the wheel, and the tools while zoomed in. painter.tests reads back the glints and the trampled sand, and keys.tests does each tool's work from the keyboard. Nothing tests that the card is measured in the very frame in which its words change, nor the page's words for a day with no verdict, a walk that's too long or a trip that stopped short, nor the small shadows, Watch's dotted lines, the wheel away from the middle of the window, or that a beetle's death cancels Send. It hasn't been run on a real GPU.

That a beetle's patience isn't negative is checked at run time, as it's born.

The brief doesn't price the walk to the seeds. Here it costs water too, but isn't a move between stances, so it needs no gain.

## The code

In site/src, desert/ is the simulation (start with world.stet, and then trial.stet), picture/ draws it (start with painter.stet), and the rest is the page.

The page uses Stet's icons and extra/gestures. extra/zoomable would only stretch the canvas, so the page has a camera of its own. It leaves out the starter's look, which is for documents and forms, since its few panels float over the scene. It has no tooltips, as each button has a label and each tool a line of help. The journal isn't a widgets/dialog, which is modal and would stop the tools. An entry is a few labeled figures and not rows of records, so it doesn't use extra/data_table, and a plain select chooses among 30 days better than widgets/tabs would. An excuse is a line on the card and not one of widgets/toasts, since it belongs to one beetle. Stet has no part for charts. The page leaves out widgets/shortcuts, which is for commands to the whole page, since its keys steer whichever control has the focus.
