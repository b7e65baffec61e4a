# Two Badges, One Ballroom

The beekeepers and the magicians have booked the same room, and you're the coordinator. Reach every microphone before its talk starts. You're too slow to do that on foot, so ride the crowds: people sweep along anyone who wears their badge, and step aside for a stranger. Colleagues who are standing still will hold you up with small talk.

There are three days, with 320 to 480 guests, and each takes about two minutes or less. A day ends with a diagram of its flows and your route, which you can look at leg by leg, or save as a picture. Your browser keeps your best score for each day.

| To | Keys | Mouse or finger |
|-|-|-|
| Walk | Arrows or WASD | Press where you want to go, or drag |
| Flip your badge | Space | Press the badge, or right-click the floor |
| Pause | Escape | Press the pause button |

It's a web page written in Stet, and Stet's pages are experimental. It has only been tried in Chromium.

    stet run --watch    # serves the page, and needs Node 22.15 or later
    stet test           # the page tests need Chromium
    stet prove
    stet release        # writes the site to site/dist

## The rules that it keeps

The proofs are about calls that return. That the game never panics is only tested.

**Nobody walks through a partition.** It's proved that nobody, including the coordinator, starts in a wall, and that no point of anyone's step in any tick touches one. That people get round walls, and don't just stop at them, is only tested.

**The numbers inside and outside the ballroom add up to the guest list.** That's proved, and so is that the number inside is the number of guests who are standing between the ballroom's two ends, and that no guest appears or vanishes. The coordinator is staff, and isn't counted.

**Each guest heads for a session on their own convention's schedule.** It's proved that the session that a guest has chosen is always one of their own convention's, and that it depends only on the program, their ticket and the time. Walking there is only tested: on all three days, with the coordinator left to drift, every guest gets to each of their sessions at most ten seconds late.

**Guests react only to the badge that's showing.** It's proved that a flip by itself changes nothing in the crowd, and that the crowd's next state depends only on its present one, the way she's walking and the badge that's showing at that tick. What the reactions are is only tested: a stream carries a colleague, parts round a stranger, and changes from one to the other at a flip.

**A microphone counts only before its talk starts.** It's proved that the verdict is "reached" just when she's there before the starting tick, and "missed" from that tick on. Measuring whether she's there, and taking the microphones in order, are only tested.

**More microphones beat more spare time.** The comparison of two scores is proved. Adding a score up and saving it are only tested.

These are only tested too:

- A simple automatic player can win each day and meet its par. She loses each day if she never flips, or if the hotel is empty.
- What the page shows, and the controls. Page tests play whole days, and read back the clock, the run sheet, the head count, the score and pixels of both canvases.

No test listens to the sounds.

## Where the brief was silent

- Microphones are taken in the order of their talks, and each can be reached as soon as the one before is settled.
- A missed microphone doesn't end the day.
- A day's program is the same each time, so it can be learned and scores can be compared.
- The game pauses when its window loses the focus.

## The code

It's all in site/src. The steering only proposes steps, in floating point. `floor.stet` and `walls.stet` decide where they end, in whole millimeters, so a change to the steering can't break a wall or a count.

| Part | Files |
|-|-|
| Rules with claims | `walls`, `floor`, `schedule`, `crowd`, `day`, `score` |
| How people move | `wayfinding`, `formations`, `steering`, `badge`, `understudy` |
| The hotel and its three days | `hotel`, `weekend` |
| Time and history | `playback`, `journal` |
| The page's state | `game`, `controls`, `records`, `sound` |
| Views | `app`, `briefing`, `desk`, `run_sheet`, `stage`, `closing` |
| Drawing | `paint/` |

The page uses Stet's look, icons, tabs, dialog and shortcuts. It leaves out these parts:

- **toasts**, since a verdict belongs where the player is looking, and a toast would cover floor that she may need to press.
- **data_table**, since the run sheet is a numbered list in a fixed order, with nothing to sort or filter.
- **tooltips**, since the only buttons without words are the usual pause and mute.
