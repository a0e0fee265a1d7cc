# Reviews

## 8 Jan 2027, of d465c76

I tried the page in Chromium, with a GPU in software, at 1,000 to 100,000 cards. These all went as README.md says:
- Going forward and back to 14 dates in Thalassa's season, among them both ends, the birthday and each side of several snapshots, and then losing the GPU. Each date showed the same counts, list and envelope every time.
- The postmaster through all five birthdays, and narrowing until a loop is refused.
- A loop that leaves the chart and then a figure of eight, kept in the album, reloaded and thrown again.
- Opening a dialog in the middle of a loop, by mouse and by finger, keys inside a dialog, and 150 random steps.

I also tried 15 sizes of window, which found the one bug. I didn't try a real GPU, a screen reader, or two tabs saving at the same moment.

### Bug: on a small phone that's held sideways, the bar has no length
- **Input.** With a touch screen, open `/` at 667 by 375 or 640 by 360. Pause, and try to tap the middle of the bar.
- **Right answer.** There's a bar under the sky, and its middle is 10 Aug 2028. Rule 9 has it run from the season's first day to 120 days after the birthday, and the ticket lets her press anywhere on it by finger. Neither leaves out any size of screen.
- **What it did.** The bar is 0 pixels long. At 667 by 375, its handle is half hidden behind the sky's + button. At both sizes, 19 taps a pixel apart across it all left the date at 9 Mar 2027, and "Follow the cards" appeared.
- **Other sizes.** At 683 by 650 and 700 by 400, a tap gives only 9 Mar 2027 or 12 Jan 2030. The bar is 41 pixels long at 740 by 360, and 45 on an upright tablet of 744 by 1133, so a pixel is over three weeks. With a mouse it's about 4 pixels long at 667 by 375, and 20 at 683 by 650, which is half of a small laptop's screen.

### For the owner to decide
1. **May an emptied album fill again in the same flight?** Rule 8 says that it stays empty, but also that a delivery is kept whenever the postmaster is off. At `/?cards=10000`, do the ticket's case 4, and then Throw again. Pause, turn the postmaster on, press the cake, empty the album, and turn him off. Both entries come back at once.
2. **Should an entry open at the batch size that delivered it?** Larissa's first throw delivers one card of 100,000, by E J N. Open that entry at `/?cards=10000`, and the flight ends with "None arrived on the day", with no word on why.
3. **Should Next birthday keep a delivery that's on show while the postmaster is on?** Do case 4 at `/?cards=10000`, but turn him on before the cake. It shows 16 delivered. Press `N`, and the album is empty, and the player's two loops can't be had back.
4. **Should the chart explain its picture of the last throw?** After circling delivered cards, press Home. With every card on the launcher, the chart still shows the last throw's gold, and its deliveries in pale gray. Rule 9 says that the chart is that of the date, and the key only has gray for dimmed cards.
5. **Should choosing a row let go of a card that the arrows pointed at?** On the birthday, move the ring with the chart's arrows, and then click the row E J S N. The ring and envelope stay on a card that went by E J S U N. Only Escape on the chart, or the pointer passing over it, lets go.

## 8 Jan 2027, of 5d0c7f7

The code is as it was at the last review, so that one's bug and questions still stand. This time I mostly ran the built site in a plain Chromium, in real time, with a GPU in software. These all went as README.md says:
- Killing the browser's GPU process, freezing a tab while another delivers, and leaving the page and coming Back.
- Two tabs that deliver by the same itineraries a moment apart, and one that empties the album while the other has it open. Also clearing the site's data in mid-game, and storage that's denied from the start.
- Slow clicks on a row whose count is changing, a right click in the middle of a loop, and dragging with all the text selected. Also the order of Tab, a pinch whose fingers meet, and one finger on the chart with another on the bar.
- A scribble of 6,000 points at 100,000 cards, which took under a second, and ten odd values of `?cards=`. Memory stayed level through 36 rounds of circling and going back.
- The gap that README.md names between a route and the GPU's card. At 10,000 cards, I took the 25 with the most postmarks from each friend's first throw, and their envelopes all agreed with their routes.

I didn't try a real GPU, another browser or a screen reader.

### Bug: on a slow GPU, a delivery that the chart has shown can miss the album
- **Input.** With a GPU in software, open `/?cards=10000` at 1100 by 720. Do the ticket's case 4, which turns the postmaster off, and let the chart finish zooming before you press the cake. As soon as the white tiles appear, press `N`, and then open the album.
- **Right answer.** The album has Despina's E J S N and E J S U N. Rule 8 gives an entry "when the page shows a delivery and the postmaster is off", and the chart's key calls a white tile "delivered". Rule 9 lets the counts, list and envelope lag, but doesn't let a delivery be dropped.
- **What it did.** The album was empty, with no word of it, and Widen can't go back to the two loops once the next birthday has begun. That was so in all four tries, one of them at 100,000 cards. Each time a screenshot had the white tiles, while the counts still said 0 delivered. Waiting for the counts gives both entries.
- **How likely.** It's a small bug. The tiles were ahead of the counts by up to 1.7 seconds at 10,000 cards, and by 4.6 at 100,000. A quick GPU should leave too little time to press anything.

### For the owner to decide
1. **Should a key that's held down act again and again?** Each repeat of `P` turns Pause on or off, so a long press may end either way. Each repeat of `N` goes on by another birthday.
2. **Should the counts be blank while there's no GPU?** After the GPU process was killed a second time, Chromium gave the page no other, and it said "This page needs a browser that has WebGPU." The bar still moved the date, so 24 Nov 2027 was shown beside the counts of 27 Apr 2029.
