# Two Badges, One Ballroom

The beekeepers and the magicians have booked the same room, and you're the coordinator. Reach every microphone before its talk starts. You're too slow to do that on foot, so ride the crowds: people sweep along anyone who wears their badge, and step aside for a stranger. Colleagues who are standing still will hold you up with small talk.

There are three days and a season of thirty bookings, with 320 to 480 guests, and none takes over two and a half minutes. A day ends with a diagram of its flows and your route, which you can look at leg by leg, or save as a picture. A booking's closing screen says which it was. Your browser keeps your best score for each day and each booking.

| To | Keys | Mouse or finger |
|-|-|-|
| Walk | Arrows or WASD | Press where you want to go, or drag |
| Flip your badge | Space | Press the badge, or right-click the floor |
| Go back five seconds | Backspace | Press the back arrow, beside Pause |
| Pause | Escape | Press the pause button |
| Mute | Tab to the speaker, then Enter | Press the speaker, on the opening screen, beside the clock or in the pause dialog |

It's a web page written in Stet, and Stet's pages are experimental. It has only been tried in Chromium.

    stet run --watch       # serves the page, and needs Node 22.15 or later
    stet test --scripts    # needs Chromium, and takes about a quarter of an hour
    stet prove
    stet release           # writes the site to site/dist

## Going back

Three times in a day or a booking, you can go back five seconds. The clock, the coordinator, her badge, the guests and the run sheet are put back as they were then. Play goes straight on, with no sound and no penalty, and the closing diagram leaves out whatever was undone.

Going back stops at the start of the day, or at the moment when the latest microphone was reached or missed, if that's less than five seconds ago. The verdict stands, and doesn't sound again.

The place that you last pressed is forgotten, and a walking key that's held keeps working. The button shows how many uses are left. "Start over" and "Play again" give three again.

## The season

"Season" has thirty bookings, which are played like days, and are the same on every visit. One trick nearly wins the three days: when a microphone becomes the next, wear its talk's badge, press it once, and wait. By itself it wins no booking.

| Bookings | Guests | Microphones | The trick misses at least |
|-|-|-|-|
| 1 to 10 | 320 | 6 | 2 |
| 11 to 20 | 400 | 8 | 3 |
| 21 to 30 | 480 | 10 | 4 |

All thirty are open from the start. Each keeps its own best score, which marks it as played, won or an ovation. Par is 85% of what the automatic player spares, to the nearest second. While a booking is chosen, the address ends like `#booking=17`, and going to that address shows its opening screen.

To help you read the room, on the three days too:

- A notice at a venue says where its guests are about to go, from three seconds before the first sets off until the last does.
- A venue's sign always has its name, beside the title of its session.
- The run sheet has the time and the stage of each talk to come, where the window has room for them.

## The rules that it keeps

The game moves in ticks, thirty to a second. What's said here of a day holds for a booking too.

All the proofs leave out the same three things, which are only tested: that keys, presses and the passing time are handed to the game as they should be, that the page shows and paints what the game has worked out, and that the game never stops with an error.

**Nobody walks through a partition, whatever is pressed.**

- Proved: the hotel's walls and the day's partitions stay put all day, and each has some thickness. Nobody, including the coordinator, stands in one or touches one during a step. The same goes for the places that are worked out for drawing people between two ticks, and for the guests' trails in the closing diagram.
- Checked as a day starts: if a partition is on someone's opening spot, the day stops with an error.
- Going back isn't a walk. Everyone is put straight back, and nobody is drawn on the way.
- Only tested: that there's a way round the walls to every venue, from each half-meter square of each day's floor and of the season's eight layouts.

**Going back invents nothing.**

- Proved: going back puts the day just as it was five seconds earlier, or at its start or its latest verdict if that's more recent, even when it's done several times in a row. That covers the clock, everyone's place and speed, her badge, and the record for the closing diagram.
- Only tested: that the same moves from there give the same day, that her destination is forgotten, and that a held key keeps working.
- Checked by the compiler: going back makes no sound of its own. The seconds that are played again have their usual sounds, so a countdown may beep straight away.
- Only tested: that the verdict at which it stops doesn't sound again.
- Measured by hand, on booking 21: going back at 140 seconds takes under a twentieth of a second. Keeping the last fifteen seconds takes about 25 MB, and doesn't slow a frame.

**Nobody goes back more than three times in a day.**

- Proved: a day starts with three uses. Going back takes one, and is refused only when none is left. Nothing else changes their number or turns that day's clock back.
- Only tested: that each press of the key or the button is one use, however long it's held, that the key does nothing outside play, and that "Start over" and "Play again" give three again.

**A day in which the player never goes back plays and scores as it would without the button.**

- Proved: at each tick, the crowd moves the same way whatever has been kept for going back, and however many uses are left.
- Only tested: the scores of whole days.

**In an empty hotel, one press gets her to any place where she can stand, from any other.**

She walks straight if the line is open, and otherwise goes round the partitions and through the doorways. That takes at most a fifth longer than the shortest way, plus a second. If a stream carries her off, she goes on from where she is. A press never flips her badge or looks for a stream. A press on a wall or outside the hotel means the nearest place where she can stand, and her dot shows there. Dragging works the same way, and the keys only ever walk her the way that they point.

- Proved: her destination is inside the hotel and clear of every wall, and it's the very place that was pressed if she can stand there.
- Only tested: that she gets there. On each day's floor, and in each of the season's layouts, she's timed against a string that's pulled tight round the walls, between every two of the spots that hug a wall's corner or the middle of its face, and between places drawn at random. The same goes for lines that only just clear two of the corners.
- Only tested: that the destination is the nearest such place, that an open line is walked straight, that she keeps to one of two equal ways, and that she comes back from a stream. Page tests also press and drag, on an upright phone too, and look for her and her dot.
- Measured by hand: that a drag stays smooth. Finding the way takes about a quarter of a millisecond for each move of a finger.

**The numbers inside and outside the ballroom add up to the guest list.**

- Proved: each convention is split into tracks, and a track's opening session puts 80 guests on the list. Nobody joins or leaves it all day, and the two numbers add up to it. The number inside is the number who are between the ballroom's two ends. The coordinator is staff, and isn't counted.
- Only tested: that those ends are where the walls with the doorways stand, and that each track has one opening session.

**Each guest heads for a session on their own convention's schedule.**

- Proved: the session that a guest is bound for is always of their own convention and track, and nothing that she does changes it. They switch to a session at most 15 seconds before it starts, and with 7 seconds to go they're no longer bound for an earlier one.
- Only tested: that each program is in order of time, and that they walk there. Every guest gets to each of their sessions at most ten seconds late, on all three days, while she drifts, plays to win, blocks a doorway as a stranger, keeps flipping in one, or keeps stepping in front of one guest. The same goes for four corners on Friday, and for every booking while she drifts, plays to win or blocks one doorway. On trips that are drawn at random from the days and the bookings, a guest arrives within 17 seconds of being called, even if she's put back in their way at every tick.

**Guests react only to the badge that's showing.**

- Proved: a flip by itself changes nothing in the crowd. What the crowd does next depends only on how it is now, the way she's walking and the badge that's showing.
- Proved: every guest who's within two meters and can see her reads the badge. They take her for a colleague if it's their own convention's, and otherwise for a stranger. In that tick, the badge doesn't sway a guest who can't read it. There's no current unless a colleague can read it.
- Only tested: that guests don't remember an earlier badge, that they can see her across open floor, and that nothing but her own walking and the current moves her.
- Only tested: the reactions themselves. A stream carries a colleague, parts round a stranger, and changes from one to the other at a flip.

**A microphone counts only before its talk starts.**

- Proved: a day has a microphone for each talk in its program. They're settled one at a time, in order. The next is "reached" as soon as she's within 1.1 meters before its talk starts, and the time that's left is her time to spare. It's "missed" if the talk starts first.
- Only tested: where the microphones stand, and the formula for a distance.

**A verdict never changes, so the score that's saved is the one on the closing screen.**

- Proved: once a microphone is settled, nothing that's done in that day changes its verdict or its time to spare, including going back. After the last one, no verdict is added either.
- Only tested: that the closing screen and "Your best" show the score of those verdicts.

**Each day and each booking keeps its best score, and more microphones beat more spare time.**

- Proved: a score counts the microphones reached, and adds up their spare times, each to the nearest tenth of a second. A win takes them all, and an ovation takes par too. A new score replaces the best one only if it's better, and then always does. A booking's mark goes by its own best score, its own par and its own number of talks. The season begins on the first booking that isn't won, or on 1 if all are.
- Only tested: that a finished day's score does get saved, that the closing screen holds it to its own par, and that the browser keeps it, beside any scores from before the season. So are counting a booking's talks, and the season's total.

**A score counts only for the day or booking on which it was played.**

- Proved: what's being played always has the program and the partitions of the day or booking that it's named for. Its score can change that one's best, and no other's. A score is saved only once the last microphone is settled, and the demonstration on the opening screen saves none.
- Only tested: that the one that's chosen, by a button or by the address, is the one that's played and whose record is shown.

**Every booking can be won with an ovation, and the trick wins none.**

- Only tested, by playing all thirty: the automatic player flips at most twice a second, reaches every microphone with at least 1.5 seconds to spare, and gets an ovation. Par is 85% of her total. The trick misses as many as the table says, whether it's played at once or half a second late. The same trick takes 23 of the three days' 24 microphones.
- Only tested: each booking's size, that its last talk starts within 150 seconds, that both conventions give talks, that it has no title twice, and that its layout differs from the one before.
- Checked once, when the programs were chosen: the trick misses as many with 24 different timings of up to a second, some with the press a little off the microphone. It also loses with the opposite badge, and with one badge throughout.

**A notice names the place where those guests really go.**

- Proved: when each of a track's 80 guests sets off, their schedule changes from the venue that has the notice to the one that it names. The notice is their convention's, and is up from three seconds before the first sets off until the last does. There are no other notices, and they depend only on the program and the time, so a flip changes none.
- Only tested: that the guests walk there, and on the whole start within 30 degrees of the arrow, on every day and booking. So is that no venue has two notices at once.
- Only tested: the painting. Cards are clear of every ring, sign and other card, she's painted in front of them, and their letters are 12 pixels high at 390 by 800. Page tests read the color, the emblem and the number of lines of Friday's first four, and two of their arrows. No test reads the letters themselves.

**The closing diagram shows the day's flows, with her route on top.**

- Proved: the route that's recorded has her place and her badge after every tick.
- Only tested: the rest. Page tests finish all three days, and read pixels of the diagram and of the saved picture. On Saturday and Sunday they check each microphone's marker.

**If nothing steered her, she walked 0 m, and if no colleague moved her, she rode 0 m.**

While a key or a press is steering her, she's riding if a stream is moving her faster than she could walk, and is otherwise walking. When nothing is, whatever the crowd moves her is ridden, however slowly, and her own last steps are walked. The two figures add up to her route, for the day and for each leg, before each is rounded to a meter.

- Only tested: all of that, stride by stride, on ways of playing that are drawn at random among 80 guests. Page tests read the figures for Friday, Sunday and booking 21 untouched, and for a walk of twenty short taps.

**The numbers on a canvas agree with the run sheet.**

- Only tested, by reading digits from pixels: the seconds in the ring, at three moments on Friday, the number on every marker in Saturday's and Sunday's saved pictures, and four of Saturday's on the screen. The reader knows the digits of DejaVu Sans and Liberation Sans, and may misread another system font.

**After a graphics reset, the whole picture is painted again within a second of the canvas coming back.**

- Only tested, by the scripts in test/: they restart Chromium's GPU process in the demonstration, in play, in a pause and on the closing screen. Then they give the page a second's frames, and compare every pixel with a run that had no reset, allowing for the shading of edges. On each of those screens they also imitate the reset of one canvas at a time, including those that hold the floor and the guests.
- No real graphics card was tried. The scripts' GPU runs in software, so their second is on the page's clock. That GPU was timed by hand: after a restart it takes a second and a half to draw the room, under a second for a leg's diagram, and up to four for a whole day's, which takes it three with no reset.

**Pause and Mute work whatever else is being touched, once for each press.**

So do the pause dialog's buttons. Muting doesn't interrupt the steering, and a finger that was down before a pause presses nothing as it lifts.

- Only tested: a tap on Pause, Mute, "Resume", "Start over", the badge or the back arrow does what one click does, with up to three fingers landing and lifting in six orders. Mute and Pause are also tapped while another finger drags beside the floor, and "Choose a day" while one rests on it.

**On the floor, each mouse button does its own job, whichever is pressed or let go first.**

The right flips her badge once, and the left steers until it's let go.

- Only tested, by a script in test/: the left button with the right, and with the middle, in every order, and drags that end off the canvas.

**A muted game makes no sound.**

Mute is one setting, which the browser keeps. Using it neither starts nor resumes a day, and the focus begins on "Open the doors" and on "Resume". A tone that has already begun dies away, within half a second.

- Proved: no sound is sent to the speaker while Mute is on.
- Checked by the compiler: one function sends every sound, and only the speaker can use the browser's audio.
- Only tested: that each of the three buttons works that setting, and the rest of the above, apart from a tone's length. Tests listen in the speaker's place, to a muted day and to one with the sound on.

These are only tested too:

- A simple automatic player can win each day and meet its par. She loses each day and each booking if she never flips, or if the hotel is empty.
- The controls, the address, choosing a booking and going on to the next, and what the clock, the run sheet, the head count and the score say.
- On one of Saturday's signs, the venue's name keeps its width beside a talk's title.
- The countdown beeps with 3, 2 and 1 seconds left. The opening, a flip and each verdict have their tones, and nothing else sounds in half a minute of standing still.

No test hears what the browser makes of a tone, or reads the words of the signs and labels on a canvas. Choosing a booking was timed by hand, at about 0.2 seconds, and just under a second at worst with the processor slowed fourfold.

## Where the brief was silent

- Microphones are taken in the order of their talks, and each can be reached as soon as the one before is settled.
- A missed microphone doesn't end the day.
- A stranger can slow guests who are between sessions, but can't shut them in. In a doorway or a corner they squeeze past. She may hold one up for some seconds, but once they're running late they keep their pace, and only sidestep.
- A badge can't be read through a wall or a partition.
- A score is saved as soon as the last microphone is settled. Play runs on for two seconds after that, and going back begins those two seconds again.
- Going back always takes a use, even at the very start of a day or the very moment of a verdict. A finger or a mouse button that's still down on the floor steers again as soon as it moves.
- A press stops steering her once she's at its dot, even if it's still held, and opposite keys steer her nowhere. What the crowd moves her then is ridden.
- The buttons that leave the closing diagram wait a second, so that a last tap can't dismiss it.
- A day's program is the same each time, so it can be learned and scores can be compared.
- Choosing replaces the address, so Back doesn't step through every choice. Only `#booking=1` to `#booking=30`, spelled just so, name a booking.
- A booking that's finished with a miss counts as played. One that's left unfinished stays as it was.
- Notices show in the demonstration too. On the smallest phones their letters shrink below 12 pixels, so that two cards can't touch.
- On a phone or in a short window, the instructions move below the season, so that all thirty bookings are in view.
- On the narrowest phones the head count has a row of its own, below the three buttons.
- The game pauses when its window loses the focus.

## Limits

- A pause lets go of held keys. A walking key that's held through one has to be pressed again.
- One damaged score in the browser's storage hides them all, and the next finish starts a new record.
- During play, an upright or very short window lists only the next talk.
- A remark, such as "Pick a card!", can cover the ring's number or a notice.
- A double tap on "Open the doors" can flip the badge, which appears under the finger on an upright phone.
- The badge and the back arrow miss a tap while another finger is dragging beside the floor.
- High-contrast mode doesn't highlight the chosen booking. The text below the bookings still names it.
- The trick wins 13 of the 30 bookings if the player also flips whenever the line under the badge says to.

## The code

The game is in site/src. The scripts in test/ drive the built site in Chromium, for what a page test can't do.

The steering only proposes steps, in floating point. `floor.stet` and `walls.stet` decide where they end, in whole millimeters, so a change to the steering can't break a wall or a count.

| Part | Files |
|-|-|
| Rules with claims | `walls`, `floor`, `schedule`, `crowd`, `course`, `day`, `score`, `record_book`, `marks`, `notices` |
| How people move | `wayfinding`, `formations`, `steering`, `badge`, `understudy` |
| The hotel and its three days | `hotel`, `weekend` |
| The season | `season`, `layouts`, `bookings/`, and `occasion`, which is a day or a booking |
| Time and history, also with claims | `playback`, `journal` |
| The page's state | `game`, `address`, `controls`, `records`, `sound`, `speaker` |
| Views | `app`, `briefing`, `season_picker`, `desk`, `run_sheet`, `stage`, `closing`, `tap_button` |
| Drawing | `paint/` |

The bookings' programs were found by a one-off search, which added a talk at a time and simulated the automatic player and the trick. They're plain data now, and can be edited by hand. A change to the steering may unsettle them, and `season.tests` then says which.

The page uses Stet's look, icons, tabs, dialog and shortcuts. It leaves out these parts:

- **toasts**, since a verdict belongs where the player is looking, and a toast would cover floor that she may need to press. A notice has to stand at its venue, behind her.
- **data_table**, since the run sheet is a numbered list in a fixed order, with nothing to sort or filter.
- **tooltips**, since one that's showing takes Escape, which has to pause the game. The only buttons without words are the usual pause, mute and back arrow, and the season's marks have a key.
- **undo**, since it keeps a whole copy for each step, and has a redo. A day's journal only grows, so `playback` keeps the rest and cuts the journal back.
- **list_keys**, since the bookings are radio buttons, which have their own arrow keys.
