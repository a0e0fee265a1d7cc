# Birthday Cards to Neptune

You have a birthday card for a friend on Neptune, and a launcher that's too weak to get it there. So you throw a hundred thousand copies, each with its own date and speed, and watch the planets fold the fan into ribbons. A chart colors each launch by how near it came, and by whether it was early or late. Near ones are bright, and run from blue for very early, through green, gold on the day and red, to pink for very late. Far ones are dim blue, or dim violet if they passed a planet after leaving Earth. The key under the chart shows all of these.

- **Draw a loop on the chart,** or tap it, to spread the next batch across just those launches. Keep narrowing until some arrive on the day.
- **Point at the chart** to see any card's route in the sky, and the postmarks on its envelope.
- Drag or zoom the sky, pause, hurry, widen again, or go on to the next of five birthdays. `?` lists the keys.
- Or only watch. A postmaster does the circling until you draw on the chart.

It's written in Stet, and needs a browser that has WebGPU. For a slow GPU, `/?cards=10000` throws smaller batches.

    stet run      # serves it at http://127.0.0.1:8080
    stet prove    # proves the claims
    stet test     # takes some minutes, since the page's tests use a GPU in software

## The rules
The solar system is a storybook one. Its planets are closer, larger and heavier than ours, and go round in circles.

1. **Every card is flying, delivered, crashed or lost, and the counts total the batch.**
   - It's *delivered* if it reaches Neptune on the birthday.
   - It has *crashed* if it reaches Neptune on another day, or hits another planet or the Sun. The chart colors a crash on Neptune as early or late, since it's a near miss.
   - It's *lost* if it leaves the solar system, is still out 120 days after the birthday, or gets an eighth postmark, which covers the address.
   - Otherwise it's *flying*, which includes waiting on the launcher for its date.
2. **No card changes course except by gravity,** which is the Sun's and all eight planets'.
3. **A card's postmarks list exactly the planets that it passed closely, in order.** Closely means inside the planet's dashed ring. The first is always Earth's.
4. **A loop spreads a whole batch evenly across all the launches that it goes round, and across no others, however many times it goes round them.**
   - It's closed by a straight line from where the pointer lifts to where it went down.
   - A launch is inside if the loop goes round it, once or many times, clockwise or anticlockwise. A part that's circled twice is spread no more thickly than a part that's circled once.
   - But rounds in opposite directions about the same launch cancel, one for one. So going round and coming all the way back circles nothing.
   - A loop with almost nothing in it is refused, and the flight goes on.
5. **An envelope never shows a card as thrown before its launch date.** Until the page shows that date, it begins "To be thrown", has no postmark, and says "Waiting on the launcher."

## What's proved
- Given what a card met on a day, its fate changes just as rule 1 says. Once it isn't flying, its fate and postmarks never change (envelope.stet).
- Given the same, a flying card gets a postmark exactly when it's close to a planet that it wasn't close to the day before. That goes after the others, and none is ever removed (envelope.stet).
- Given a date before its card's launch date, an envelope is worded as rule 5 says. Given any other, it begins "Thrown" and has all of the card's postmarks (face.stet). That it's given the date on the page is only tested.
- Counting a list of fates gives the true number of each, and those total the list. Adding up such counts loses nothing (tally.stet).
- A loop that's accepted gives a batch of the same size as the last, and goes round each of its launches (patch.stet, throw.stet).
- The loop is cut into upright strips, along which the batch is dealt. At whatever launch time it's cut, each launch that the loop goes round is in exactly one strip, however often it's circled, and no other launch is in any (patch.stet).

Speeds are whole millimeters a second, so those last two leave out a launch that's less than 1 mm/s from the loop's line.

The proofs are about calls that return, and they trust the browser and its GPU.

## What's only tested
- Rule 2, against Newton's law written out again. Gravity is applied once a day.
- Finding what a card met on a day, against a plain search of its path, and how near it came to Neptune.
- That the GPU's bundles cover the batch, and that the page shows their counts.
- Turning the pointer's path into a loop, picking the times and dealing along the strips evenly, and refusing only a loop with almost nothing in it.
- That a line which is drawn back again gets no cards, and the exact batches of a tap and a few single rounds.
- That the launcher is too weak by itself, and that narrowing reaches each of the five birthdays.
- The picture and the page's text. Tests look for the Sun, orbits, planets, rings, specks, envelopes, embers, a route, the party, and the chart's tiles and key.

It has only been run on a GPU in software, so its frame rate on a real one is unmeasured. The line of a followed card's route is worked out again on the CPU. A GPU that rounds differently could part from it after several close flybys, but the postmarks and counts are always read from the GPU's own cards.

## The code
It's all in site/src.

| Part | Files |
|-|-|
| The rules | planets, launch, card, envelope, tally, patch, side, bounds, errand, throw |
| The game | world, flight, lasso, postmaster, route, camera, and director, which aims the camera and paces the days |
| On the GPU | stage, batch, dots, chart and tile, and scene with its backdrop, globe, spray, inks, paper, trail and party |
| The page | app, game, controls, advice, face, words, and the files that end in _view |

The page uses Stet's look, icons, dialog, toasts, tooltips and shortcuts, and extra/gestures, extra/undo and extra/zoomable's buttons. It leaves out `Zoomable` itself, which is for a picture with edges, and extra/panes, since the chart has a fixed shape and the window's size settles the desk's width.
