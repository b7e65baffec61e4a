# Two Badges, One Ballroom

The beekeepers and the magicians have booked the same ballroom. You play the coordinator, who must reach every microphone before its talk starts. She's too slow on foot, so she rides the crowds. People sweep along anyone who wears their badge, or hold her up with small talk if they're standing still. Flip the badge, and they step aside.

A day takes at most two and a half minutes. It closes on a diagram of the crowds' flows and her route, which you can view leg by leg or save as a picture.

## How to play

The game is a web page written in Stet, whose pages are experimental. With Node 22.15 or later, run `stet run` and open the address that it prints. Then try Friday's first microphone:

1. Press "Open the doors". She's in red, and wears a Beekeeper's badge.
2. Within three seconds, press the ring that's counting down at the Velvet Stage.
3. Wait. The beekeepers carry her there, with about six seconds to spare.

| To | Keys | Mouse or finger |
|-|-|-|
| Walk | Arrows or WASD | Press the floor, or drag |
| Flip the badge | Space | Press the badge, or right-click the floor |
| Go back five seconds | Backspace | Press the back arrow |
| Pause | Escape | Press the pause button |
| Mute | Tab to the speaker, then Enter | Press the speaker |

The run sheet gives each talk's time and stage, each venue's sign gives its name and session, and notices say where guests are about to go. Reaching every microphone is a win. A win that spares the day's target time, its par, is an ovation.

After Friday, Saturday and Sunday comes a season of thirty bookings, which play like days and are all open from the start. Every program is the same on each visit.

## The rules, and what's proved

The game moves in ticks, thirty to a second, and "day" includes a booking. No proof covers how input and time reach the game, what the page shows, or that it never stops with an error. Those are only tested. The first five rules are SPEC.md's.

**Nobody walks through a partition.** It's proved that walls have some thickness and stay put, and that nobody touches one in a step, between ticks or in a guest's trail on the diagram. A day stops with an error if a partition is on someone's opening spot. That there's a way round to every venue is only tested.

**The numbers inside and outside the ballroom add up to the guest list.** This is proved, as is that the number inside counts those between the ballroom's ends. So is that each track of a convention puts 80 guests on the list with its opening session, and that the list never changes. She isn't counted. It's only tested that those ends match the walls, and that each track opens once.

**Each guest heads for a session on their own convention's schedule.** It's proved that the session is their own track's, whatever she does, and that they switch to it between 15 and 7 seconds before it starts. It's only tested that programs are in order of time, and that guests arrive at most ten seconds late. A stranger can slow them, but they squeeze past, and keep their pace once they're late.

**Guests react only to the badge that's showing.** It's proved that a flip alone changes nothing in the crowd, whose next tick depends only on its state, her heading and her badge. So is that just those within two meters, with no wall between, read the badge, that they take their own convention's for a colleague's, and that there's no current without such a colleague. It's only tested how they react, that they see across open floor and remember no badge, and that only her walking and the current move her.

**The diagram shows the day's flows, with her route on top.** It's proved that her place and badge are recorded at every tick. The rest is only tested.

**A microphone counts only before its talk starts.** It's proved that each talk's microphone is settled in order. It's reached once she's within 1.1 meters, with the time left as her spare time, or missed if the talk starts first, and play goes on. It's also proved that this verdict never changes, and that none is added after the last. The microphones' places and the formula for distance are only tested.

**She can go back five seconds, three times a day, but not past the start or the latest verdict.**

- It's proved that the clock, the crowd, her badge and the diagram's record return to just what they were, even several times in a row. Going back always takes a use, even with nothing to undo, and is refused only when none is left. Nothing else changes the uses or turns the clock back, and the crowd moves the same however many are left.
- The compiler checks that going back makes no sound, though replayed seconds have theirs.
- It's only tested that play goes straight on, that the score has no penalty, that nobody is drawn on the way back, that the same moves give the same day, and that no verdict sounds again. So is that her destination is forgotten, though a held key keeps working and a held finger steers once it moves. The same goes for the button showing the uses left, a held Backspace taking only one, the key doing nothing outside play, and a fresh start giving three again.

**Each day keeps its own best score, in which more microphones beat more spare time.** It's proved that a score counts the microphones reached and adds their spare times, each to a tenth of a second, and that it replaces the best just when it's better. What makes a win and an ovation is proved too. So is that a day has its own program and partitions, and changes no other's record, and that an unfinished day or the opening screen's demonstration saves nothing. It's only tested that the chosen day is the one played, that its score is saved at the last verdict and kept beside older ones, and that the screens show that score against the right par.

**A finished booking is marked as won or an ovation, or as played if it had a miss.** It's proved that the mark follows its own best score, par and number of talks, and that the season opens on the first booking not won, or on 1 if all are. Counting the talks and the season's total are only tested.

**One press takes her to any place in an empty hotel.** It's proved that her destination is clear floor, and is the place pressed if she can stand there. It's only tested that it's otherwise the nearest such place, where her dot shows, and that she arrives in at most a fifth longer than the shortest way takes, plus a second. So is that she walks an open line straight, keeps to one of two equal ways, and carries on after a stream takes her off. A press or a drag never flips her badge or seeks a stream, and keys only walk her the way they point.

**A notice names where its guests really go.** It's proved that notices match the schedule and nothing else, and stand from three seconds before a track's first guest leaves until its last does. It's only tested that guests walk there and mostly start within 30 degrees of the arrow, and that no venue has two notices. So is that the cards clear the rings, the signs and each other, lie behind her, and have 12-pixel letters at 390 by 800.

**A muted game makes no sound.** It's proved that no sound is sent while Mute is on, and the compiler checks that there's no other way to make one. A tone that has begun dies away within half a second. It's only tested that Mute is one saved setting, on the opening screen, beside the clock and in the pause dialog, and that it neither starts nor resumes a day.

### Rules that are only tested

- **She walks 0 m if nothing steers her, and rides 0 m if no colleague moves her.** While steered, she rides if a stream moves her faster than she could walk, and otherwise walks. Unsteered, she walks only her own last steps. Opposite keys aren't steering, and nor is a press still held once she's at its dot. Before rounding, the two figures add up to her route, for the day and for each leg.
- **Every day can be won with an ovation.** An automatic player does it with 1.5 seconds in hand at each microphone, and at most two flips a second. A booking's par is 85% of her total, to the nearest second. She loses if she never flips, or if the hotel is empty.
- **The trick wins no booking.** The trick is to wear each talk's badge, press its microphone once, and wait. It takes 23 of the three days' 24 microphones. Played at once or half a second late, it misses at least 2, 3 and 4 in the first, second and third ten bookings.
- **The season grows.** Those tens have 320, 400 and 480 guests, and 6, 8 and 10 microphones. In each booking both conventions give talks, the last starts within 150 seconds, no title comes twice, and the layout differs from the one before.
- **A chosen booking has an address,** from `#booking=1` to `#booking=30`, spelled just so, which leads to its opening screen. Its closing screen names it, and a win leads on to the next.
- **Pause, Mute and the pause dialog's buttons act once for each press, whatever else is touched.** The badge and the back arrow take a second finger too. Muting doesn't interrupt steering, and a finger that was down before a pause presses nothing as it lifts.
- **Each mouse button does its own job on the floor, in any order.** The right flips once, and the left steers until it's let go.
- **The numbers on a canvas agree with the run sheet.**
- **After a graphics reset, the picture is whole within a second** of the canvas coming back, by the page's clock.
- **The countdown beeps at 3, 2 and 1 seconds.** The opening, a flip and each verdict have tones too, and nothing else does.
- **A day closes two seconds after its last verdict,** and going back begins those again. The buttons that leave the diagram wait one more second.
- **The focus begins on "Open the doors",** or in a pause on "Resume".

No test hears a real tone or its length, or reads the words on a canvas. The tests' reader of digits knows only DejaVu Sans and Liberation Sans. Only Chromium has been tried, and with no real graphics card.

### Smaller choices

The game pauses when its window loses the focus. Choosing a booking replaces the address, so Back doesn't step through every choice. Notices show in the demonstration too, and on the smallest phones their letters shrink so that cards can't touch. On a phone or in a short window the instructions move below the season, and on the narrowest phones the head count has its own row.

## Limits

- A walking key that's held through a pause has to be pressed again.
- One damaged score in the browser's storage hides them all, and the next finish starts a new record.
- During play, an upright or very short window lists only the next talk.
- A remark, such as "Pick a card!", can cover the ring's number or a notice.
- On an upright phone, a double tap on "Open the doors" can flip the badge.
- The badge and the back arrow miss a tap while another finger is dragging beside the floor.
- High-contrast mode doesn't highlight the chosen booking, though the text below names it.
- The trick wins 13 bookings if the player also flips whenever the line under the badge says to.

## Running the checks

    stet prove                            # proves the claims
    stet test --scripts                   # runs every test, in about a quarter of an hour
    stet test site/src/controls.tests     # runs one file's tests

The page tests and the scripts in test/ need Chromium. To run one script by itself, build the site first:

    stet build --dev
    SITE=site/tmp/site test/mouse-buttons.mjs

`stet release` writes the finished site to site/dist.

## The code

The game is in site/src, and the tests share `helpers.tests`. The steering only proposes steps. `floor` and `walls` decide where they end, so a change to it can't break a wall or a count. It may unsettle a booking, and `season.tests` then says which.

| Part | Files |
|-|-|
| Rules with claims | `walls`, `floor`, `schedule`, `crowd`, `course`, `day`, `score`, `record_book`, `marks`, `notices` |
| Time, also with claims | `playback`, `history`, `between_ticks`, `journal` |
| How people move | `wayfinding`, `formations`, `steering`, `badge`, `riding`, `understudy` |
| Days and bookings | `occasion`, `listing`, `weekend`, `season`, `bookings/`, `layouts`, `hotel` |
| Input | `keys`, `stage` and `buttons`, which lead to `game`, or to `controls` for steering |
| The page's state | `game`, `address`, `records`, `sound`, `speaker` |
| Views | `app`, `briefing`, `season_picker`, `desk`, `run_sheet`, `closing` |
| Drawing | `painting`, `orientation`, `paint/` |

The page uses Stet's look, icons, tabs, dialog and shortcuts. It leaves out toasts, which would cover the floor, and tooltips, which would take Escape. It needs no data_table, since the run sheet has a fixed order, and no list_keys, since the bookings are radio buttons. Stet's undo would keep a whole copy of each tick, where `history` only cuts the journal back.
