# Birthday Cards to Neptune

This is a game about finding a way across the solar system. You have a birthday card for a friend on Neptune, and a launcher that's too weak to get it there. So you throw a hundred thousand copies, each with its own date and speed, and watch the planets fold the fan into ribbons. A chart shows how near each launch came. You circle a promising patch and throw again, until some cards arrive on the day.

## Deliver your first card
The game is written in Stet, and needs a browser that has WebGPU. Start it with `stet run`, and then:

1. Open http://127.0.0.1:8080/?cards=10000, and switch off "Postmaster aims", so that the aiming is yours.
2. Click the right end of the bar under the sky, to skip to the end of the flight. The page says "None arrived on the day", and a small ring on the chart marks the card that came nearest.
3. With the pointer off the chart, press `C`. That circles the ringed card, and throws a new batch from inside the circle.
4. Do steps 2 and 3 again, and then step 2 once more.

On Throw 3, about 21 cards are delivered, and Despina writes "You remembered! They're all on the mantelpiece." Press `A` to see two of their envelopes in the album.

A batch has 100,000 cards unless `?cards=` asks for fewer, down to 1,000, which suits a slow GPU.

## How to play
- **Read the chart** by the key under it. Near launches are bright, and run from blue for very early, through green, gold on the day and red, to pink for very late. Far ones are dim blue, or dim violet if they passed a planet after leaving Earth.
- **Draw a loop on the chart,** or tap it, to narrow the next batch. Widen goes back a loop.
- **Point at the chart** to see any card's route in the sky, and the postmarks on its envelope.
- **Choose a row of the list** to pursue one way of getting there.
- **Press or drag the bar** to go to a date, or press its cake for the birthday.
- **Open the album** for the envelopes that have arrived. Each throws its batch again, and a friend's name starts that birthday. A book marks the list's rows that are in the album.
- **Or only watch.** The postmaster does the circling until you draw on the chart or choose a row.

You can also drag or zoom the sky, pause, hurry, or go on to the next of five birthdays, and `?` lists the keys. Once you Tab to the sky, the arrows move it. On the chart they move the ring, in smaller steps with Shift, and Escape lets go. On the bar, right and left move by a day, Page Up and Page Down by 30, and Home and End go to its ends.

## The rules, and how each is checked
The solar system is a storybook one. Its planets are closer, larger and heavier than ours, and go round in circles. Under each rule is what we know of it:
- *Proved* holds for every input, in calls that return. It trusts the browser and its GPU.
- *Proved of the source* is for code that has floats and runs on the GPU, which may regroup its formulas. It catches a slip in the code, but isn't promised in a browser.
- *Checked* means that the page checks it each time as it runs.
- *Only tested* means that no proof covers it. No proof covers what the page draws, or what it reads back from a GPU.

### 1. Every card is flying, delivered, crashed or lost, and the counts total the batch
- It's *delivered* if it reaches Neptune on the birthday.
- It has *crashed* if it reaches Neptune on another day, or hits another planet or the Sun. The chart colors a crash on Neptune as early or late, since it's a near miss.
- It's *lost* if it leaves the solar system, is still out 120 days after the birthday, or gets an eighth postmark, which covers the address.
- Otherwise it's *flying*, which includes waiting on the launcher for its date.

**Proved.** Given what a card met on a day, its fate changes just as this says, and once it isn't flying, its fate and postmarks never change. Given the fates, each card is counted once, under its own. A new flight starts with no counts, list or envelope, and ignores any that come for another flight.

**Proved of the source.** A card begins as flying. None is delivered on another day, or flies on more than 120 days past the birthday.

**Checked.** The page panics if the GPU's counts don't total the batch. It's proved to hold no counts that haven't passed that check.

**Only tested** are the GPU's reading of each card's fate, its copying of the counts, and the names that the page shows them under.

### 2. No card changes course except by gravity
Gravity is the Sun's and all eight planets', and is applied once a day.

**Proved.** Going forward, the GPU is asked to fly just the days that are still owed, and is given the planets' places for them.

**Proved of the source.** A card is flown through each of those days once, in order, under that day's planets. If it's waiting or has met its fate, it's left alone. Otherwise its velocity changes by a day's gravity and nothing else.

**Only tested** are the GPU's loops that throw each card and hand it its days, and that the batch is flown to the date on show. Gravity itself is tested against Newton's law written out again, in all five seasons and from the moment of launch. Tests also find that the launcher is too weak by itself, and that narrowing reaches every birthday.

### 3. A card's postmarks list exactly the planets that it passed closely, in order
Closely means inside the planet's dashed ring, and the first postmark is always Earth's. A planet's move in a day is taken as straight, so a card that grazes the very edge of a ring or a planet may go either way.

**Proved.** Given what it met, a flying card gets a postmark just when it's close to a planet that it wasn't close to the day before. That goes after the others, and none is ever removed.

**Proved of the source.** A card begins with Earth's postmark alone, and its envelope records what it met each day.

**Only tested** is finding what it met, and how near it came to Neptune. The tests compare those with a plain search of its path.

### 4. A loop spreads a whole batch evenly across all the launches that it goes round, and no others
- A straight line closes it, from where the pointer lifts to where it went down. The pointer may leave the chart, and then only what it goes round on the chart counts.
- It may go round a launch once or many times, either way, and the batch is no thicker there. But rounds in opposite directions cancel, one for one, so going round and coming all the way back circles nothing.
- A stroke that stays within a fiftieth of the chart of where it began is a tap, and stands for a small circle.
- The batch is thrown at evenly spaced times, called columns, and a full one has 400. So a spike that fits between two of them gets no cards.
- Times are whole seconds, so a loop that's only minutes wide is uneven. At the fifth tap, 400 columns fall on 273 seconds, so nearly half of those get twice the cards, and a quarter of the batch repeats another card's launch.
- A loop is refused, and the flight goes on, if it's under 120 seconds wide or 200 mm/s high. So is a sliver that holds fewer launches than four times the sum of its width and height, in those units, such as an exactly straight stroke leaves.
- A stroke that only looks straight is accepted, since Widen undoes it. A pointer moves by whole pixels, so at most slopes even a ruled stroke encloses some specks, and the whole batch goes there.
- The chart takes a second and a half to zoom in, and ignores a loop that's begun meanwhile. The last throw's faded picture then shows until the new cards have something to tell.

**Proved.** Closing a loop throws a batch of the same size for the same birthday, wholly inside the loop and on its chart. No card is thrown out of season or outside the launcher's speeds. The columns are evenly spaced, and in each, any stretch of circled speeds gets its fair share of the cards, to within one. A loop is refused just when this rule says, with its area measured along the columns, and then it's rubbed out and nothing else changes. The proofs let a launch within 1 mm/s of the loop's line count as inside or outside, and it gets at most one card too many from a column.

**Only tested** are turning the pointer's path or a tap into a loop, cutting it off at the chart's edge, the wait for the zoom, and Widen. So it's only tested that a straight stroke is refused, and that a line which is drawn back again gets no cards.

### 5. An envelope never shows a card as thrown before its launch date
Until the page shows that date, it begins "To be thrown", has no postmark, and says "Waiting on the launcher."

**Proved.** Given an earlier date, it's worded so. Given any other, it begins "Thrown", has all of the card's postmarks, and ends with its fate, and with what it hit if it crashed. It never says "Delivered" of a card that wasn't.

**Only tested** are that it's given the page's date, and the dates, speeds, distances and days early or late that are written on it.

### 6. Every card is in exactly one row of the list, and the rows add up to the counts
- A card's row is its *itinerary*: the planets of its envelope's postmarks so far, in order, with repeats. The list is for the same date as the counts.
- Cards that aren't yet thrown have the first row, "Waiting on the launcher", which can't be chosen. The rest go by most delivered, then those that include Neptune, then most cards, then the planets' names.

**Proved.** An itinerary has just the planets of the postmarks, and cards that went the same way have the same one. Given each card's itinerary and fate, each itinerary in the batch has one row with the true number of its cards, and there are no others. The rows total the batch, and their deliveries total the delivered cards. Sorting drops and repeats no row, and adds only an empty one for a chosen itinerary.

**Proved of the source.** A card has its postmarks' itinerary from its launch date on, and is waiting before that.

**Checked.** The list and the counts are worked out separately, and the page panics if they don't agree. It's proved to hold no rows that haven't passed that check.

**Only tested** are the GPU's noting of each itinerary, the rows' order, each row's own deliveries and best card, and that a row keeps the focus.

### 7. Choosing an itinerary changes no card's launch, flight or fate, and no count
- Its cards stay lit, in the sky and on the chart. So do flying cards whose postmarks so far are its beginning, including those that wait. All others are dimmed, but a loop still spreads over lit and dim alike.
- From the birthday on, unless you point at a card, the ring and envelope follow its best card. If it has none, they follow the batch's best.
- Choosing a row, or letting go of one, ends your pointing, as Escape does. The arrows then start from the ringed card.
- The choice lasts through loops, Widen and Throw again, and its row stays listed, even with 0 cards. Choosing it again lets go, and so does starting a birthday, by Next birthday or by any friend's name.
- Choosing turns the postmaster off, and turning him on clears the choice.

**Proved.** A card counts as lit just when this says. Choosing or letting go ends any pointing, and from the birthday on puts the ring on the card that the chosen row has as its best. The rest of the flight and its pace stay as they were. Nothing is ever chosen while the postmaster is on.

**Only tested** are that the ring goes on following that card, how long a choice lasts, that later flights and loops take no notice of it, and which cards are drawn dimmed.

### 8. The album gains only real deliveries, never holds a friend's itinerary twice, and loses nothing until you empty it
- Once the chart has shown a delivery while the postmaster is off, each of that flight's delivering itineraries that's new for its friend gets an entry, with the envelope of a card that was delivered that way. Later deliveries never replace it. Next birthday keeps nothing that was shown only with him on.
- That holds whatever you press next, and however slowly the GPU answers, so the entries may come after you've started another flight or gone back. But leaving the page or losing the GPU can drop a delivery for which the GPU hasn't yet answered.
- Emptying gives up every delivery that this tab has shown, even if the postmaster was on or its counts haven't come. The album regains none of them, wherever the bar takes the flight, until you throw it again. A flight that hasn't yet reached its birthday still adds its own, and another tab can still add those that it has shown and not yet kept.
- Opening an entry throws its batch again from the same loops, with its itinerary chosen, and Widen goes back through them. It uses the present batch size, so it may deliver nothing. If rule 4 refuses a loop at that size, you get the throw before it, and are told.
- The album survives a reload, and tabs share it. If two tabs add the same entry at the very same moment, it keeps the later one's envelope. If what was saved is damaged, or the browser won't save, the game goes on and says so once.

**Proved.** Once a flight's birthday is noted as drawn, the album is owed that flight if the postmaster is off, or is turned off while it's still at the birthday or later. Nothing becomes owed while he's on. What's owed stays so, with its own throw, until it's given up, or the GPU has answered and it's offered to the album, just once. Each delivered card in that answer is offered, and no other, with its own launch and postmarks and its flight's friend and loops. A late answer changes nothing else.

Given the saved entries, the album has each friend's itineraries once and leaves none out, and an entry counts as new just when it isn't there. Opening an entry chooses its itinerary, and throws a batch of the present size for its friend, with just its loops unless it stops short. The album is only emptied once you've confirmed. That first gives up every flight whose birthday was noted as drawn, and none of those is offered again.

**Only tested** are that the page notes each frame and asks the GPU, that the answer has a card for each delivering itinerary, and that the page adds the entries and says so. Saving is only tested too, so it isn't proved that a new entry is kept, or that an old one is never lost or replaced, even before a reload. The same goes for a kept envelope's words, and that an opened entry delivers as before, stops short only at a thin loop, and can be widened.

### 9. The date stays on the bar, and using the bar leaves the friend, the throw and the choice as they were
- The bar runs from the season's first day to 120 days after the birthday. A press goes to the nearest whole day, and a drag follows the pointer even off the bar, as far as either end.
- The cake goes to the birthday itself. A press on it only becomes a drag once it has moved 6 pixels to one side, so that an unsteady finger doesn't miss the day.
- The days don't run on while you hold the bar. Afterward they go on at the pace that they had, or stay paused.
- Forward or back, the sky, chart, counts, list and envelope become those of that date. The last three lag until the GPU has answered, and stay as they were while there's no GPU. But no delivery is ever shown before the birthday.
- The postmaster stays on or off. He does nothing while you hold the bar, and any use of it rubs out a loop that he has begun, and starts his wait again.

**Proved.** Going to a day sets the date to it, or to the nearer end. The friend, the throw's number and launches, the choice, the pace and whether the postmaster is on all stay as they were. While the bar is held, the days don't run on and he throws nothing, and letting go leaves the date and the pace alone.

**Checked.** Each frame checks that the days don't run backward, and counts that have a delivery before the birthday are ignored. Given those checks, it's proved that the date never leaves the bar, and that the counts have no delivery before the birthday.

**Only tested** are the day that a pointer or a key gives, the date that a screen reader hears, that the days run on afterward, and that the postmaster waits again. So is going back, which has to give the same cards, counts, list and envelope as going forward did.

### 10. In any window from 320 by 568, or 568 by 320, upward, the bar is at least 200 pixels long
No button covers another, or the bar, its handle or its cake, and nothing scrolls sideways.

**Only tested,** by touch and by mouse, in 272 windows from 320 to 1,401 pixels wide. Tests also find that the chart, five rows and an envelope with six postmarks fit together at 1280 by 760 and 1100 by 720.

### 11. Each command's key acts once for each press, however long it's held
So does Enter on a button. The arrows, Page Up and Page Down repeat.

**Only tested,** for every command.

## Other limits
- The picture, pointing at the chart and moving the sky are only tested. The game has only been run on a GPU in software, so its frame rate on a real one is unmeasured.
- Loops are kept only in the album, and Widen has no redo.
- A finger can't point at a card, since any touch on the chart begins a loop. A keyboard can circle any card, but only with a tap's circle.
- Cards can't fly backward, so a flight's first step back flies them again from the launcher, which a slow GPU shows as a pause. That leaves a snapshot every 128 days for later steps, which is up to 13 more copies of the batch on the GPU, until the next throw.
- A followed card's route is worked out again on the CPU, so a GPU that rounds differently could part from it after several close flybys. The postmarks and counts always come from the GPU's own cards.

## Working on the code

    stet prove             # proves the claims
    stet test              # takes some twenty minutes, since its GPU is in software
    stet test --scripts    # also runs test/, which needs Python 3.10 or later
    stet build && SITE=site/tmp/site slow/emptied_drawn.sh    # takes minutes

The program is in site/src, and each claim is beside the code that it's about. The layouts for each size of window are listed near the end of site/style.css.

| Part | Files |
|-|-|
| Cards (rules 1 to 3, and 5) | planets, launch, errand, card, envelope, tally, face |
| Loops (rule 4) | lasso, patch, side, strip, bounds, throw, and the lemmas in proofs/ |
| The list (rules 6 and 7) | itinerary, itinerary_list |
| The album (rule 8) | mailbag, entry, album, and shelf, which saves it |
| The game, with no GPU | world, flight, postmaster, route, camera, and director, which aims the camera and paces the days |
| Flying and counting on the GPU | stage, batch, counts, bundles, card_notes |
| Drawing | dots, chart, tile, and scene with its backdrop, globe, spray, inks, paper, trail and party |
| The page | app, state, frames, readback, game, which has the player's commands, controls, advice, words, and the files that end in _view |

To follow a delivery to the album, start at the top of mailbag.stet. The loop in frames.stet notes that the birthday was drawn, which makes a parcel. readback.stet fills that from the GPU, and state.stet hands it to shelf.stet once it's ready.

A file's tests are beside it, in a .tests file of the same name. app.tests tries the game as a whole, and layout.tests tries the sizes of window. Tests of the page share the helpers in player.tests, and tests of the rules share those in reports.tests. The scripts in test/ and slow/ drive Chromium while they hold back the GPU's answers, which a page test can't do.

The page uses Stet's look, icons, dialog, toasts, tooltips, shortcuts and storage, and extra/data_table, extra/gestures, extra/undo and extra/zoomable's buttons. It leaves out `Zoomable` itself, which is for a picture with edges, and extra/panes, since the chart has a fixed shape and the window's size settles the desk's width. The bar is written by hand: widgets/range_slider has two thumbs, and the browser's own slider neither takes a press on the cake nor pages by 30 days. The list draws all of its rows, and not just those in view as the table would, so that one which moves out of sight keeps the focus.
