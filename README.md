# Birthday Cards to Neptune

You have a birthday card for a friend on Neptune, and a launcher that's too weak to get it there. So you throw a hundred thousand copies, each with its own date and speed, and watch the planets fold the fan into ribbons. A chart colors each launch by how near it came, and by whether it was early or late. Near ones are bright, and run from blue for very early, through green, gold on the day and red, to pink for very late. Far ones are dim blue, or dim violet if they passed a planet after leaving Earth. The key under the chart shows all of these.

- **Draw a loop on the chart,** or tap it, to spread the next batch across just those launches. Keep narrowing until some arrive on the day. The chart takes a second and a half to zoom in, and no new loop begins meanwhile.
- **Point at the chart** to see any card's route in the sky, and the postmarks on its envelope.
- **Choose a row of the list** to pursue one way of getting there. Cards that can't go that way turn gray, and from the birthday on, the ring marks the best that did.
- **Open the album,** by its button or `A`, for the envelopes that have arrived. Each throws its batch again, and a friend's name starts that birthday. A book marks the rows that are in it.
- **Press or drag the bar under the sky** to go to a date, or press its cake for the birthday. Once you Tab to the bar, the right and left arrows move the date by a day, Page Up and Page Down by 30, and Home and End go to its ends.
- With a keyboard, Tab to the chart. The arrows move its ring, in smaller steps with Shift, `C` circles the ringed card, and Escape lets go of it. The arrows move the sky too, once you Tab to that.
- Drag or zoom the sky, pause, hurry, widen again, or go on to the next of five birthdays. `?` lists the keys.
- Or only watch. A postmaster does the circling until you draw on the chart or choose a row.

It's written in Stet, and needs a browser that has WebGPU. For a slow GPU, `/?cards=10000` throws smaller batches.

    stet run      # serves it at http://127.0.0.1:8080
    stet prove    # proves the claims
    stet test     # takes some twenty minutes, since the page's tests use a GPU in software
    stet test --scripts    # also runs test/, which needs Python
    stet build && SITE=site/tmp/site slow/emptied_drawn.sh    # takes minutes

## The rules
The solar system is a storybook one. Its planets are closer, larger and heavier than ours, and go round in circles.

1. **Every card is flying, delivered, crashed or lost, and the counts total the batch.**
   - It's *delivered* if it reaches Neptune on the birthday.
   - It has *crashed* if it reaches Neptune on another day, or hits another planet or the Sun. The chart colors a crash on Neptune as early or late, since it's a near miss.
   - It's *lost* if it leaves the solar system, is still out 120 days after the birthday, or gets an eighth postmark, which covers the address.
   - Otherwise it's *flying*, which includes waiting on the launcher for its date.
2. **No card changes course except by gravity,** which is the Sun's and all eight planets'.
3. **A card's postmarks list exactly the planets that it passed closely, in order.** Closely means inside the planet's dashed ring. A planet's move in a day is taken as straight, so a card that grazes the very edge of a ring or a planet may go either way. The first is always Earth's.
4. **A loop spreads a whole batch evenly across all the launches that it goes round, and across no others, however many times it goes round them.**
   - It's closed by a straight line from where the pointer lifts to where it went down. The pointer may leave the chart, and then only what it goes round on the chart counts.
   - A launch is inside if the loop goes round it, once or many times, clockwise or anticlockwise. A part that's circled twice is spread no more thickly than a part that's circled once.
   - But rounds in opposite directions about the same launch cancel, one for one. So going round and coming all the way back circles nothing.
   - The batch is thrown at evenly spaced times, called columns, and a full one has 400. So a spike that fits between two of them gets no cards. Times are whole seconds, so in a loop that's only minutes wide, some seconds get a column more than others.
   - A stroke that stays within a fiftieth of the chart of where it began is a tap, and stands for a small circle.
   - A loop with almost nothing in it is refused, and the flight goes on. That's one that's under 120 seconds wide or 200 mm/s high, or a sliver such as an exactly straight stroke leaves: one that holds fewer launches than four times the sum of its width and its height, in those units.
5. **An envelope never shows a card as thrown before its launch date.** Until the page shows that date, it begins "To be thrown", has no postmark, and says "Waiting on the launcher."
6. **Every card is in exactly one row of the list, the one that its envelope gives. The rows total the batch, and their deliveries total the delivered count.**
   - A card's *itinerary* is the planets of its postmarks so far, in order, with repeats. The list is for the same date as the counts.
   - Cards that aren't yet thrown have the first row, "Waiting on the launcher", which can't be chosen. The rest go by most delivered, then those that include Neptune, then most cards, then the planets' names.
7. **Choosing an itinerary changes no card's launch, flight or fate, and no count.**
   - Its cards stay lit, in the sky and on the chart. So do flying cards whose postmarks so far are its beginning, including those that wait. All others are dimmed. A loop still spreads over everything that it goes round, lit or dim.
   - From the birthday on, unless you point at a card, the ring and envelope follow its best card. If it has none, they follow the batch's best.
   - Choosing a row, or letting go of one, ends your pointing, as Escape does. The arrows then start from the ringed card.
   - The choice lasts through loops, Widen and Throw again, and its row stays listed, even with 0 cards. Choosing it again lets go, and so does starting a birthday, by Next birthday or by any friend's name.
   - Choosing turns the postmaster off, and turning him on clears the choice.
8. **The album gains only real deliveries, never holds a friend's itinerary twice, and loses nothing until you empty it.**
   - Once the chart has shown a delivery while the postmaster is off, each of that flight's delivering itineraries that's new for its friend gets an entry, with the envelope of a card that was delivered that way. Later deliveries never replace it.
   - That holds whatever you press next, and however slowly the GPU answers. So the entries may come after you've started another flight, or gone back before the birthday. Late news never puts another flight's counts, list or envelope on the page.
   - Emptying gives up every delivery that this tab has shown so far, even if the postmaster was on or its counts haven't come. The album regains none of them, wherever the bar takes the flight, until you throw it again. A flight that hasn't yet reached its birthday still adds its own.
   - Opening an entry throws its batch again from the same loops, at the page's present batch size, with its itinerary chosen. Widen goes back through those loops. If rule 4 refuses one of them at this size, you get the throw before it, and are told.
   - The album survives a reload, and tabs share it. If what was saved is damaged, or the browser won't save, the game goes on and says so once.
9. **The date never goes outside the bar's ends, and using the bar leaves the friend, the throw's number, the chart's launches and the chosen itinerary as they were.**
   - The bar runs from the season's first day to 120 days after the birthday. A press goes to the nearest whole day, and a drag follows the pointer even off the bar, as far as either end.
   - The cake goes to the birthday itself. A press on it only becomes a drag once it has moved 6 pixels to one side, so that an unsteady finger doesn't miss the day.
   - The days don't run on while you hold the bar. Afterward they go on at the pace that they had, or stay paused.
   - Forward or back, the sky, chart, counts, list and envelope become those of that date. The last three lag until the GPU has answered, but no delivery is ever shown before the birthday.
   - The postmaster stays on or off. He does nothing while you hold the bar, and any use of it rubs out a loop that he has begun, and starts his wait again.
10. **In any window from 320 by 568, or 568 by 320, upward, the bar is at least 200 pixels long,** by touch or mouse. No button covers another, or the bar, its handle or its cake, and nothing scrolls sideways.
11. **Each command's key acts once for each press, however long it's held,** and so does Enter on a button. The arrows, Page Up and Page Down repeat.

## Limits
- A loop that's only minutes wide keeps its uneven seconds. At the fifth tap, 400 columns fall on 273 seconds, so nearly half of those get twice the cards, and a quarter of the batch repeats another card's launch.
- A stroke that only looks straight is accepted, since Widen undoes it. A pointer moves by whole pixels, so at most slopes even a ruled stroke encloses some specks, and the whole batch goes there.
- Loops are kept only in the album, Widen has no redo, and a loop that's begun during the zoom is ignored.
- A finger can't point at a card, since any touch on the chart begins a loop. A keyboard can circle any card, but only with a tap's circle.
- Leaving the page or losing the GPU can drop a delivery that has been shown, if the GPU hasn't yet said which cards arrived. Nothing else does, short of emptying the album.
- An entry opens at the present batch size, so it may deliver nothing.
- Next birthday keeps nothing that was shown only with the postmaster on.
- After a loop, the last throw's faded picture shows until the new cards have something to tell.
- While there's no GPU, the last counts stay.
- Emptying gives up only this tab's deliveries. Another tab can still add those that it has shown and not yet kept.
- If two tabs first deliver by the same itinerary for the same friend at the very same moment, the album keeps the later one's envelope.
- Cards can't fly backward, so a flight's first step back flies them again from the launcher, which a slow GPU will show as a pause. It leaves a snapshot on the GPU every 128 days, and later steps start from those. That's up to 13 more copies of the batch, until the next throw.

## What's proved
The proofs are about calls that return, and they trust the browser and its GPU.

**Fates, postmarks and counts** (rules 1 and 3)
- Given what a card met on a day, its fate changes just as rule 1 says. Once it isn't flying, its fate and postmarks never change (envelope.stet).
- Given what it met, a flying card gets a postmark exactly when it's close to a planet that it wasn't close to the day before. That goes after the others, and none is ever removed (envelope.stet).
- Given the cards' fates, each card is counted once, under its own fate, so the counts total the batch (bundles.stet, tally.stet, batch.stet).
- Going forward, the GPU is asked to fly just the days that are still owed, so none is skipped or flown twice. It's given the planets' places for those days (batch.stet, errand.stet).
- A new flight has no counts or envelope, and ignores any that come back for another flight (flight.stet, world.stet).

**Loops** (rule 4)
- A loop that's accepted gives a batch of the same size as the last, for the same birthday. Every launch in it is inside the loop (throw.stet, patch.stet).
- The columns are evenly spaced across the loop. In each, any stretch of circled speeds gets its fair share of the cards, to within one, however often it's circled. Even a launch on the loop's line gets at most one card too many from a column (bounds.stet, patch.stet, strip.stet).
- A loop is refused just when rule 4 says, with its area measured along the columns (throw.stet).
- A loop's batch stays on the chart that it was drawn on. No batch has a card that's thrown out of season, or outside the launcher's speeds (throw.stet).
- Closing a loop throws that loop's batch. If it's refused, the loop is rubbed out and nothing else changes (world.stet).

Turning the pointer's path into the loop is only tested. Speeds are whole millimeters a second, so the proofs let a launch that's less than 1 mm/s from the loop's line count as either inside or outside.

**Envelopes** (rule 5)
- Given a date before its card's launch date, an envelope is worded as rule 5 says. Given any other, it begins "Thrown", has all of the card's postmarks, and ends with the card's fate, and with what it hit if it crashed. It never says "Delivered" of a card that wasn't (face.stet).

**The list and choosing** (rules 6 and 7)
- An itinerary has just the planets of a card's postmarks, in order. Cards that went the same way have the same one (itinerary.stet).
- Given each card's itinerary and fate, each itinerary in the batch has one row, with the true number of its cards, and there are no others. The rows total the batch, and their deliveries total the delivered cards (census.stet).
- Sorting the rows drops and repeats none, and adds only an empty row for a chosen itinerary that has no cards (census.stet).
- A card counts as lit just when rule 7 says (itinerary.stet).
- The act of choosing, or of letting go, ends any pointing. From the birthday on, it puts the ring on the card that the chosen row has as its best. It leaves the rest of the flight, and its pace, just as they were. Nothing is ever chosen while the postmaster is on (world.stet).

**The album** (rule 8)
- Once the world is told that a flight's birthday has been drawn, the album is owed that flight if the postmaster is off, or is turned off while that flight is still at the birthday or later. Nothing becomes owed while he's on. What's owed stays so, with its own throw, whatever else is done, until the GPU has answered or the album is emptied. It's then offered just once (world.stet, mailbag.stet).
- Of the cards that the GPU picks out for a flight, each delivered one is offered to the album, and no other. Its entry has that card's launch and postmarks, and that flight's friend and loops. Their coming changes nothing else in the world, however late it is (entry.stet, mailbag.stet, world.stet).
- Given the entries that were saved, the album has each friend's itineraries once, and leaves none out. An entry counts as new just when that friend has none for its itinerary (album.stet).
- Opening an entry chooses its itinerary, and throws a batch of the present size for its friend. That throw has just the entry's loops, unless it stops short of one (world.stet, throw.stet). It's only tested that it stops short just when a loop is too thin.
- "Empty the album" only goes ahead once you've confirmed. It first gives up every flight whose birthday the world has been told was drawn, and none of those is ever offered again (app.stet, world.stet).

The page always shows the album from its saved entries, and saving is only tested. So it isn't proved that a new entry is kept, or that an old one is never lost or replaced, even before a reload.

**The bar** (rule 9)
- The date is never outside the bar's ends. Before the birthday, the counts have no delivery (flight.stet). Both rest on checks that are made as it runs, as told below.
- Going to a day sets the date to it, or to the nearer end if it's off the bar. The friend, the throw's number, its launches, the choice and the pace stay as they were, and the postmaster stays on or off (world.stet).
- While the bar is held, the days don't run on, and the postmaster throws nothing. Letting go leaves the date and the pace as they were (world.stet).

It's only tested that the pointer or a key gives the right day, that the days run on afterward, that going back puts the cards as they were, and that going back before the birthday takes away a delivered envelope.

### Proved of the source, but not promised in a browser
This code has floats and runs on the GPU, which may regroup its formulas. So these proofs catch a slip in the code, but aren't a promise about what a GPU does with it.
- A card begins as flying, with Earth's postmark alone. A day's flight leaves it untouched if it's waiting or has met its fate (card.stet).
- Otherwise its velocity changes by a day's gravity and nothing else, and its envelope records what it met on the way. Working out the gravity, and what it met, is only tested. No card is delivered on another day, or flies on more than 120 days past the birthday (card.stet).
- Given some days, a card is flown through each of them once, in order, with the planets where they are that day (batch.stet).
- Given a day, a card's itinerary is the planets of its postmarks, or is "Waiting on the launcher" before its launch date (itinerary.stet).

## What's checked as it runs
No proof covers what's read back from a GPU. So each time that counts arrive, the page checks that they total the batch, and that the list's rows and their deliveries add up to them. It panics if they don't. It's proved that it holds no counts or rows which haven't passed that check (flight.stet). It also ignores any counts that have a delivery while the date is before the birthday.

Nor does a proof cover the pace of the days. Each frame checks that it doesn't run backward, and the proof that the date stays on the bar rests on that.

## What's only tested
- That the gravity of rule 2 is right, against Newton's law written out again, in all five seasons and from the moment of the launch. Gravity is applied once a day.
- Finding what a card met on a day, against a plain search of its path for its postmarks, their dates and its fate. Also how near it came to Neptune.
- The GPU's loops that have floats, since a proof can't follow them. They throw each card, hand it its days, read off its fate, copy each bundle's counts beside its best card, note its itinerary, and pick out the arrivals.
- That the page flies the batch to the date that it shows, gives an envelope that date, and shows the counts under the right names.
- Pressing, dragging and letting go of the bar, its cake, keys and handle, and the date that it gives a screen reader. That the postmaster's wait starts again, and that going back gives the same cards, counts, list and envelope as going forward did.
- The order of the list, each row's own number of deliveries, its best card, and that the ring goes on following that. That a row keeps the focus, how long a choice lasts, and that later flights and loops take no notice of it.
- That the page tells the world of each frame that it draws, and asks the GPU for that flight's arrivals. The scripts in test/ and slow/ try this in Chromium, with the GPU's answers held back.
- That each delivering itinerary has a card among the arrivals, that the page adds them to the album and says so, and the words on a kept envelope.
- Saving the album, through a reload, with two tabs, with damaged records and with full storage. That an opened entry delivers as before, and that Widen goes back through its loops.
- That the chart, five rows and an envelope with up to six postmarks fit together at 1280 by 760 and 1100 by 720, and that nothing scrolls sideways at 390 by 800.
- Rule 10, by touch and by mouse, in 272 windows from 320 to 1,401 pixels wide.
- Rule 11, for every command.
- The dates, speeds, distances and days early or late on an envelope.
- Cutting a loop off at the chart's edge, turning the pointer's places into launches, a tap into a circle, going back by Widen, and when the chart is ready for a loop.
- Pointing at the chart, and moving the sky, by pointer or by keyboard.
- That an exactly straight stroke is refused, that a line which is drawn back again gets no cards, and the exact batches of a tap and a few single rounds.
- That the launcher is too weak by itself, and that narrowing reaches each of the five birthdays.
- The picture and the page's text. Tests look for the Sun, orbits, planets, rings, specks, envelopes, embers, a route, the party, and the chart's tiles and key. They also check that its tiles leave no cracks, and which tiles, specks and envelopes are dimmed.

It has only been run on a GPU in software, so its frame rate on a real one is unmeasured. The line of a followed card's route is worked out again on the CPU. A GPU that rounds differently could part from it after several close flybys, but the postmarks and counts are always read from the GPU's own cards.

## The code
It's all in site/src, apart from the scripts in test/ and slow/.

| Part | Files |
|-|-|
| The rules | planets, launch, card, envelope, tally, patch, side, strip, bounds, errand, throw, itinerary, census, entry, album, mailbag, and the lemmas in proofs/ |
| The game | world, flight, lasso, postmaster, route, camera, and director, which aims the camera and paces the days |
| On the GPU | stage, batch, bundles, dots, chart and tile, and scene with its backdrop, globe, spray, inks, paper, trail and party |
| The page | app, game, shelf, which saves the album, controls, advice, face, words, and the files that end in _view |

The page uses Stet's look, icons, dialog, toasts, tooltips, shortcuts and storage, and extra/data_table, extra/gestures, extra/undo and extra/zoomable's buttons. It leaves out `Zoomable` itself, which is for a picture with edges, and extra/panes, since the chart has a fixed shape and the window's size settles the desk's width. The bar is written by hand: widgets/range_slider has two thumbs, and the browser's own slider neither takes a press on the cake nor pages by 30 days. The list draws all of its rows, and not just those in view as the table would, so that one which moves out of sight keeps the focus.
