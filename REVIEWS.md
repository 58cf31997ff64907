# Reviews

## 8 January 2027, of b25c1cd

Two small bugs, both in the page. I found none in the rules.

### Bugs

1. **On a touch screen, the line about a cut pushes a button out of sight at 390 by 800.**
   - Input: on a phone of that size with a touch screen (`add_touch_screen()` in a test), play `crowded_year()` from basement/inspector.tests, open Basement and choose BIG BEN.
   - Right answer: all of the panel's buttons are in sight. The ticket asks for that on a phone, and README.md promised it for this very size and line.
   - What it did: the window's edge cuts off the lower half of the button "MOTHER's link", 10 of its 21 pixels, until you scroll. It fits in a window of the same size with no touch screen.
2. **Escape doesn't put the chosen part down once you've used a button.**
   - Input: in a new year at 1280 by 720, click DOT, click "Switch off" and press Escape.
   - Right answer: the panel goes back to "Choose a machine or a cable". README.md says that you put a part down "with a click on the wall or with Escape".
   - What it did: DOT stays chosen. The same happens after "Next week", and after choosing a part by its button in the panel or in a ticket. Escape does work straight after a click on the part in the drawing.

### For the owner to decide

These are as README.md describes them, but a player could be hurt.

- **Should a helper count for a job that's only ever due in their busy month?** Trace cable 18, unplug it on 6 December and have tea with Miss Marlow. Stan takes on the heater, which is only needed in November, when he's busy. So it can never run, yet her note is "Noticed in time". Likewise, if he took it on in January and the cable is back in, cable 18 says "Would stop nothing today." on 25 October. Unplug it then, and the heater fails nine days later. The line is right by the ticket's "as it stands today", but gives no hint.
- **Is a scroll acceptable on a short phone?** README.md allows one, and the ticket doesn't. On 4 January at 390 by 664 with a touch screen, the line pushes BIG BEN's last socket button out of sight. At 375 by 553, "Switch off" shows but the line is cut off, so you can cut without having read it.
- **Should a harmless cut on an untraced cable be called harmless?** The ticket says that a harmless cut reads "Would stop nothing today." On 4 January TELEX says "Might stop: whatever is on untraced cable 7.", since the truth would make tracing free.

### What I tried

All of it was on the page, and all but the full storage was in Chromium.

- Forty random years, against a model of my own that I wrote after reading the code. The line for all 48 parts at two dates in each year (3,840 in all) matched word for word, and all 480 people got the right kind of note on the card. Every ticket and every page of Staff then opened without an error.
- Double taps on tea, tracing, rerouting, "Wait for mail", "Back downstairs" and "Clock in", at several sizes. On a short phone the Reroute menu covers "Wait for mail" or "Trace upstairs", but no second tap within half a second got through.
- The panel from 360 by 640 to 1280 by 720, and a click on every machine and every cable's number.
- Full storage: the page says that it couldn't save, and a reload gives the last saved move. A log of 2,000 entries loads in under a second.
- I didn't try two tabs or a damaged save beyond reading their tests.
