# Reviews

## 8 January 2027, of b25c1cd

Two small bugs, both in the page. I found none in the rules.

### Bugs

1. **On a touch screen, the line about a cut pushes a button out of sight at 390 by 800.**
   - Input: on a phone of that size with a touch screen (`add_touch_screen()` in a test), play `crowded_year()` from basement/inspector.tests, open Basement and choose BIG BEN.
   - Right answer: all of the panel's buttons are in sight. The ticket asks for that on a phone, and README.md promised it for this very size and line.
   - What it did: the window's edge cuts off the lower half of the button "MOTHER's link", 10 of its 21 pixels, until you scroll. It fits in a window of the same size with no touch screen.
2. **Escape doesn't put the chosen part down once you've used a button.**
   - Input: in a new year at 1280 by 720, click DOT, click "Switch off" and press Escape.
   - Right answer: the panel goes back to "Choose a machine or a cable". README.md says that you put a part down "with a click on the wall or with Escape".
   - What it did: DOT stays chosen. The same happens after "Next week", and after choosing a part by its button in the panel or in a ticket. Escape does work straight after a click on the part in the drawing.

### For the owner to decide

These are as README.md describes them, but a player could be hurt.

- **Should a helper count for a job that's only ever due in their busy month?** Trace cable 18, unplug it on 6 December and have tea with Miss Marlow. Stan takes on the heater, which is only needed in November, when he's busy. So it can never run, yet her note is "Noticed in time". Likewise, if he took it on in January and the cable is back in, cable 18 says "Would stop nothing today." on 25 October. Unplug it then, and the heater fails nine days later. The line is right by the ticket's "as it stands today", but gives no hint.
- **Is a scroll acceptable on a short phone?** README.md allows one, and the ticket doesn't. On 4 January at 390 by 664 with a touch screen, the line pushes BIG BEN's last socket button out of sight. At 375 by 553, "Switch off" shows but the line is cut off, so you can cut without having read it.
- **Should a harmless cut on an untraced cable be called harmless?** The ticket says that a harmless cut reads "Would stop nothing today." On 4 January TELEX says "Might stop: whatever is on untraced cable 7.", since the truth would make tracing free.

### What I tried

All of it was on the page, and all but the full storage was in Chromium.

- Forty random years, against a model of my own that I wrote after reading the code. The line for all 48 parts at two dates in each year (3,840 in all) matched word for word, and all 480 people got the right kind of note on the card. Every ticket and every page of Staff then opened without an error.
- Double taps on tea, tracing, rerouting, "Wait for mail", "Back downstairs" and "Clock in", at several sizes. On a short phone the Reroute menu covers "Wait for mail" or "Trace upstairs", but no second tap within half a second got through.
- The panel from 360 by 640 to 1280 by 720, and a click on every machine and every cable's number.
- Full storage: the page says that it couldn't save, and a reload gives the last saved move. A log of 2,000 entries loads in under a second.
- I didn't try two tabs or a damaged save beyond reading their tests.

## 8 January 2027, a second review, of 0b8afa1

Two small bugs, both in the story's words. I found none in the rules or in saving. The code hasn't changed since the review above, so its bugs still stand.

### Bugs

1. **The card blames you for a cut that you never made.**
   - Input: unplug cable 2 on 4 January, and have tea with Bea on 11 January, when Stan takes on the oven timer. The timer fails again on 1 November, since he's busy. Plug the cable back in on 8 November, and wait for the card.
   - Right answer: "Cut off 2 times", with words that agree with the log. The log has one disconnection all year, and both complaints trace to it.
   - What it did: the count is right, but Bea writes "Every time I got used to the oven timer, you pulled the plug again."
2. **The panel tells of a meeting that the card says never happened.**
   - Input: unplug cable 15 on 4 January, plug it back in on 11 January and read its panel on 18 January. Trace nothing, have no tea, and wait for the card.
   - Right answer: the panel may say whose cable it is, since Colin has complained, but not that you went up and met him. The log has no trip, and the card turns on whom you met.
   - What it did: the panel says "You establish this at one o'clock exactly, from a foot away. Colin helps you down." Colin then writes "We never did meet". After a year of only waiting, the panel says the same, and his note is "You never met".

### For the owner to decide

- **Should Reroute warn of a machine that's running but no use?** Trace cable 4, unplug CAXTON's link, and reroute cable 4 to CAXTON. The menu offers a plain "To CAXTON", though it gives a reason beside a machine that's off or full. The payslips fail on 28 January, before your two weeks are up.
- **Should a damaged save be mentioned?** If the save is cut short or has one unknown name in it, the page opens a new year without a word, and saves over it at once. The old text is kept in storage under "year.unread", but nothing tells the player.
- **Should a phone say why a button is refused?** Unplug cable 6, reroute cable 4 to DOT and choose cable 6. "Plug back in" is grey, and neither a tap nor a long press says that DOT is full. The reason is only in a tooltip, which takes a mouse or a keyboard.
- **Should a double click on "Switch on" count once?** README.md promises that only for controls that spend time. This one switches the machine on and off again, so a mend is undone. "Plug back in" does the same or not, depending on whether the button moves after the first click.
- **Must the game play on a phone held sideways?** At 844 by 340 the drawing fills the window, and choosing a part shows none of the panel until you scroll. Once you've zoomed in, a swipe on the drawing no longer scrolls.
- **Should a zoomed drawing follow the keyboard?** After three presses of "Zoom in", Tab goes to 35 parts that are wholly outside the frame, and the drawing doesn't bring them into view.

### What I tried

- 1,500 random years through the rules and the story's words, with 61,506 teas and 8,070 promises. Each tea found a way or made a promise for just the jobs known to be broken, and the card's promises were those that the teas told of. A notice curled for every open silence and never without one, and every complaint had its ticket.

The rest was on the released page, in Chromium.

- Two tabs: moves in turn, a move under the other's open menu or question, a frozen tab, and leaving and coming back. Also six damaged or odd saves, and blocked storage, which the page does report.
- The keyboard: Enter held down on tea and on "Wait for mail", where the focus goes after each trip, and backing out of "Start the year again". A trip's report survived a double tap or click at eight sizes.
- The log's search, and scrolling to every one of 256 entries. Every link could still be clicked in forty randomly rewired basements.
- Dark mode, and windows of 320 by 568, 844 by 340 and 1024 by 700.
