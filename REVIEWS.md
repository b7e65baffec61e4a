# Reviews

## 2027-01-08, after "Go back five seconds"

Two small bugs, both presses that are lost. Nothing broke a rule of SPEC.md or a "must hold" of the ticket, and nothing panicked.

### Bugs

**1. A click on the floor is lost if the right button hasn't come up yet.**

- Input: with a mouse, open Friday. Point at the floor five meters below her. Press the right button to flip, press the left before the right is let go, and then let both go. An overlap of 30 ms is enough.
- Right answer: she flips and walks there. README.md gives a right-click for flipping and a press for walking, and the two work together in the other order.
- What happened: she flipped, but no dot appeared, and she was still on her starting place 1.5 seconds later. Keeping the left button down and dragging doesn't move her either. A second click, by itself, works. The ticket says that a second lost on each leg costs most of the bookings.

**2. Pause and Mute ignore a tap while another finger is steering.**

- Input: on a touch screen of 390 by 800, open Friday. Keep one finger on the floor, and tap Pause with another. Do the same with Mute.
- Right answer: the game pauses, or is muted. README.md says to press those buttons, and the badge and the back arrow, which is between them, both take a second finger.
- What happened: the clock ran on and the sound stayed on, even after both fingers were lifted. Each button works when it's the only thing touched.

### For the owner to decide

- **A finish that's undone keeps its score,** as README.md says. On Friday, touch nothing for 72 seconds, flip, and press the Mirror Stage's microphone. Go back as soon as it's reached, and walk away. The closing screen says "1 of 6 microphones, 6.1 s to spare", and then "Your best" says "2 of 6 microphones, 9.2 s to spare". The ticket only says that the score is saved as usual.
- **A walking key that's held through a pause stops working** until it's pressed again. Hold the down arrow, and press Escape twice: she stands still while the clock runs. A test asks for this, but README.md doesn't say it, and the same key does survive going back.
- **One damaged score hides them all.** With one bad entry in the browser's record, a sound score for Friday shows as "Not played yet", and the next finish starts a new record. The old text is kept in the browser's storage, but the page doesn't offer it. The damage was made by hand.

### What was tried

- The built page, in Chromium, with keys, a mouse and two fingers: going back at the start, at 12 and 140 seconds, several times at once, with none left, and after the last microphone. Also held keys and buttons, a drag off the canvas, turning the phone in play, and leaving the page and returning.
- Two tabs that finish different days together, which kept both scores, and storage that's cut short, full or blocked.
- Booking 21 from its opening to its closing screen, in seven windows from 320 by 568 to 1366 by 625. The ticket's three blemishes didn't show.
- All three days and thirty bookings, in tests that aren't committed, with random flips, rewinds and presses at the walls' corners. Each ended the same as a new day played from the moves that were left. The number in the ballroom was right at every tick, and no guest was five seconds late.
- The trick, 1,200 times over the thirty bookings, with delays of up to a second. It always missed as many as README.md's table says. In 120 more games, with delays of up to 1.2 seconds, it won none, but once missed only 3 of booking 29's microphones, where the table has 4.
- Not tried: a real phone, another browser, a screen reader, or listening to the sound.
