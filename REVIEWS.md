# Reviews

## 2027-01-08, after "Go back five seconds"

Two small bugs, both presses that are lost. Nothing broke a rule of SPEC.md or a "must hold" of the ticket, and nothing panicked.

### Bugs

**1. A click on the floor is lost if the right button hasn't come up yet.**

- Input: with a mouse, open Friday. Point at the floor five meters below her. Press the right button to flip, press the left before the right is let go, and then let both go. An overlap of 30 ms is enough.
- Right answer: she flips and walks there. README.md gives a right-click for flipping and a press for walking, and the two work together in the other order.
- What happened: she flipped, but no dot appeared, and she was still on her starting place 1.5 seconds later. Keeping the left button down and dragging doesn't move her either. A second click, by itself, works. The ticket says that a second lost on each leg costs most of the bookings.

**2. Pause and Mute ignore a tap while another finger is steering.**

- Input: on a touch screen of 390 by 800, open Friday. Keep one finger on the floor, and tap Pause with another. Do the same with Mute.
- Right answer: the game pauses, or is muted. README.md says to press those buttons, and the badge and the back arrow, which is between them, both take a second finger.
- What happened: the clock ran on and the sound stayed on, even after both fingers were lifted. Each button works when it's the only thing touched.

### For the owner to decide

- **A finish that's undone keeps its score,** as README.md says. On Friday, touch nothing for 72 seconds, flip, and press the Mirror Stage's microphone. Go back as soon as it's reached, and walk away. The closing screen says "1 of 6 microphones, 6.1 s to spare", and then "Your best" says "2 of 6 microphones, 9.2 s to spare". The ticket only says that the score is saved as usual.
- **A walking key that's held through a pause stops working** until it's pressed again. Hold the down arrow, and press Escape twice: she stands still while the clock runs. A test asks for this, but README.md doesn't say it, and the same key does survive going back.
- **One damaged score hides them all.** With one bad entry in the browser's record, a sound score for Friday shows as "Not played yet", and the next finish starts a new record. The old text is kept in the browser's storage, but the page doesn't offer it. The damage was made by hand.

### What was tried

- The built page, in Chromium, with keys, a mouse and two fingers: going back at the start, at 12 and 140 seconds, several times at once, with none left, and after the last microphone. Also held keys and buttons, a drag off the canvas, turning the phone in play, and leaving the page and returning.
- Two tabs that finish different days together, which kept both scores, and storage that's cut short, full or blocked.
- Booking 21 from its opening to its closing screen, in seven windows from 320 by 568 to 1366 by 625. The ticket's three blemishes didn't show.
- All three days and thirty bookings, in tests that aren't committed, with random flips, rewinds and presses at the walls' corners. Each ended the same as a new day played from the moves that were left. The number in the ballroom was right at every tick, and no guest was five seconds late.
- The trick, 1,200 times over the thirty bookings, with delays of up to a second. It always missed as many as README.md's table says. In 120 more games, with delays of up to 1.2 seconds, it won none, but once missed only 3 of booking 29's microphones, where the table has 4.
- Not tried: a real phone, another browser, a screen reader, or listening to the sound.

## 2027-01-08, a second look

Two more bugs, in the painting and in the closing screen's figures. Nothing broke a rule of SPEC.md or a "must hold" of the ticket, and nothing panicked. The code is the same as in the review above, so its findings are still open.

### Bugs

**1. After the browser resets its graphics, the walls and the guests are never painted again.**

- Input: use Chromium with GPU drawing on, which is its usual setting. Open Friday, and restart the GPU process, as a driver's reset would. Here that was the DevTools command `Browser.crashGpuProcess`, with the flags `--headless --enable-gpu --use-angle=swiftshader --enable-unsafe-swiftshader --ignore-gpu-blocklist --enable-gpu-rasterization`. It's the same in play and while paused.
- Right answer: the room is painted again, since the browser gives the canvas back and the day goes on.
- What happened: the floor, the walls, the partitions and all 320 guests vanished, while the clock ran on. No frame was wiped, so the streams smeared into a solid band, and old notices and copies of her stayed up. It can't be played like that. "Start over" didn't mend it, and nor did "Choose a day" and "Open the doors". Resizing the window did. On the closing screen, the diagram goes blank until another leg is chosen.

**2. The closing screen says that she walked when she never did.**

- Input: open Sunday, and touch nothing until the closing screen.
- Right answer: "walked 0 m". No key or place was pressed, so the crowd carried her all the way.
- What happened: "you rode 88 m, walked 27 m and made 0 flips". Untouched, Friday says "walked 8 m", Saturday 19 m and booking 21 20 m. The score isn't affected.

### For the owner to decide

- **The trick wins 13 bookings if the player also flips when told to.** Play it as README.md gives it, and twice a second, flip if the line under the badge says "Wrong way!" or "Stuck in small talk". In a test, that won bookings 2, 3, 4, 6, 7, 10, 11, 13, 19, 20, 22, 27 and 28. The rule about the plain trick holds, but README.md also says that "you have to look for the stream that's going your way", and this player never looks.
- **A remark can cover the countdown or a notice.** On Friday, flip, and hold the mouse down two meters below the Rose Stage's microphone. At 29 seconds, "Pick a card!" covers the number in the ring. On booking 21, untouched, "How are your hives?" covers part of "To Mirror Stage" at 60 seconds.
- **A window that's upright or short lists only the next talk.** README.md says that the run sheet has "each talk to come", with no exception. This goes for a desktop window of 950 by 960 as well as a phone.
- **A double tap on "Open the doors" flips the badge,** at 390 by 800, where the badge appears under the finger. The day then begins as a Magician.
- **In high-contrast mode, the chosen booking isn't highlighted.** With a dark theme its mark can't be seen either. The text below still names it.

### What was tried

- The built page, in Chromium: Space on every control in play, a held Enter, double clicks and taps, pausing in the middle of a drag, and an arrow key held down among the bookings.
- Addresses with odd queries, and Back, Forward and a reload, also from the pause dialog.
- Mute with the browser's real audio, in two tabs, and with storage full or blocked. A muted game started no tone.
- Every leg of booking 24's diagram, in seven windows that include two nearly square ones and a tablet's. Also saving a picture and leaving at once, large text, a window zoomed to 200%, and high contrast.
- Choosing a booking 90 times, and starting and leaving one 15 times. Memory didn't grow, and no extra painting was left running.
- The 33 programs: no two tracks share a venue at once, no talk's sign is taken by a later session, and no two microphones in a row are at the same stage.
- Every booking with her making for each of the four doorways and a spot in the ballroom, in either badge, in a test that isn't committed. No guest was still over eight meters from their venue ten seconds into a session.
- Not tried: a real phone or graphics card, another browser, a screen reader, or listening to the sound.
