# Reviews

Bugs 1, 2, 4 and 5 below have since been fixed, and so has the click after an arrow key. The owner
chose to keep bug 3 and the other gaps, which README.md lists under "Its limits".

## 2027-01-08, at defe36f

Each bug was seen in the built site, in Chromium. Unless it says otherwise, the bowl is celadon
no. 4242 in a window of 1280 by 800, and cracks are numbered as the verdict shows them.

### Bugs, worst first

**1. Back can show a verdict for a search that she hasn't picked, or a search that ignores her.**
It takes one link, opened twice in one tab, with Chromium's back/forward cache on, as it is by default.
- Input: open the link, take the magnifier, take a hint and pick. Once the first crack shows, go to
  another page, and open the link again. Press Start over and "Search by eye", and tap 2,793. Go
  Back twice.
  - Right: her search by eye, with Junctions 1 and nothing marked. README.md says that a search lasts
    through Back and Forward, and that by eye nothing is marked until she picks.
  - Seen: the replay, with "Yours was crack no. 2,793", Misread 1 and the way back. Start over then
    erases that unpicked search without asking.
- Input: open the link, take the magnifier and tap 1,494. Go to another page, open the link again,
  and pick. Go Back twice.
  - Right: her verdict.
  - Seen: the search, with "Older!" and Junctions 1. Cracks light up, but a click on one, Hint and
    Step back all do nothing, and nothing says why. A reload brings the verdict.

**2. After a click on Step back, Enter takes off another junction while a crack is lit.**
- Input: guided, click 1,494, then 76, then Step back. Point at 76, which is ringed and lit, and
  press Enter.
- Right: her pin goes to 76, and Junctions is 2. TICKET.md says that the lit crack "is always the one
  that a click or Enter would then choose", and the panel says "Enter to choose". Pointing and then
  Enter does choose it if she hasn't just pressed that button.
- Seen: her pin goes back to the start, and Junctions is 0. Step back has no redo.
- With a crack lit, Enter also switches the sound after a click on Sound, zooms after Zoom in, and
  asks "Forget this search?" again after "Keep searching". After Zoom in, the arrow keys don't pan.

**3. At the edge of the lens, a click can choose a crack that she can't see.** This one is small.
- Input: guided, where the magnifier drops, point at (454, 361) in the window, which is about
  4 pixels inside the brass. Click.
- Right: no choice, or a ring and a light that show it first, which is what TICKET.md has them for.
- Seen: no ring, no light and no crack there. The click chooses 1,586, which lies outside the glass,
  and says "That one doesn't meet yours". It was so at 2 of 60 points round the edge.

### For the owner to decide

README.md names each of these gaps.
- **After an arrow key, a click can choose a crack that isn't lit, and cost a misreading.** Guided,
  point at 2,793, press Left and Right, and click without moving the mouse. Her own 1,717 is lit,
  but she gets "That one is younger" and Misread 1, for good. It's the same if she scrolls before
  the click. The ticket's first must-hold rules this out.
- **By eye, the light stops at every junction,** though the ticket has it stop only where its crack
  ends. That keeps it from telling age. But zoomed right out, it's often just a blot inside the
  ring, so she can't tell which crack she'll get, and that's one of the ticket's two reasons for it.
- **By eye, a tap can tell her which line runs through a T.** At the start, a tap on 1,717 beyond
  2,793 gives "Still the same crack", where a tap on another arm gives "Through a junction". With
  Step back, she can test any T of her own crack at no cost. The ticket for searching by eye asked
  both for those taps and that only the glaze should tell age. README.md names this gap as of today.

### Tried, with nothing wrong

- 5,100 bowls, cooled natively: celadon 50,000 to 53,999, ivory to 50,599 and sky to 50,499. All
  finished, the slowest in 1.4 s. No crack left its bowl, and every start had a way back.
- 30 random searches of up to 40 moves, of both kinds, on five bowls of all three wares, opened as
  saved searches. The verdict's thread, counts, marks and way back matched a separate model.
- Two different bowls through Back and Forward, Back while Start over is asking, and odd addresses.
- What a second tap would hit, after the welcome, the pick and both dialogs, in nine sizes of window.
- On three sizes of phone, a pinch down to one point, and the labels at all seven junctions of the way
  back on sky no. 3.

Not tried: other browsers, a real touch screen, and listening to the sound.

## 2027-01-08, a second look, at 3a66350

The code is the same, so the three bugs above still stand. This review looked elsewhere, again in
the built site in Chromium, with the same bowl, window and numbering. Both new bugs are small.

### Bugs, worst first

**4. A slowish double click counts as two, and the second falls on a crack that she never aimed at.**
- Input: in either search, click 1,494 at (851, 356) in the window. Then double-click 76 at
  (1020, 370), with 400 ms between the clicks and the mouse still. Windows and macOS take up to
  about 500 ms for a double click by default.
- Right: her pin is on 76, and Junctions is 2. README.md says "A double tap counts as one", and
  that's what happens with up to 320 ms between the clicks.
- Seen, with 360, 400 and 450 ms: the first click sets the lens gliding, and the second chooses 18,
  which has slid under the pointer. Her pin is on 18, and Junctions is 3. At (1060, 370), guided,
  her right answer ends in "That one doesn't meet yours".
- With reduced motion the lens jumps. There, after a click on 521, it went wrong at 13 of 18 points
  along 142 in the outer half of the lens.

**5. In a high-contrast theme, the Sound button can't be seen while the sound is on.**
- Input: open any bowl with `forced-colors: active`, as Windows' contrast themes set it. This was
  emulated, in both light and dark.
- Right: the button shows, as "Other bowls" does beside it. It's the page's only way to mute it.
- Seen: a blank. Its icon and border are white on white, or black on black. The sound starts on, so
  that's how she finds it. A click on the blank works, and the button shows while the sound is off.

### For the owner to decide

- **Pressing Enter too often on Step back can cost a misreading.** Guided, click 1,494 and 76 as in
  bug 4, then click Step back and press Enter three times, 180 ms apart. The first reaches the start
  and hands the keys to the bowl, the second shows the ring, and the third chooses 2,793 as it glides
  past. Misread is 1, for good. Enter did choose the ringed crack, but she was only stepping back.
- **With the browser zoomed far in, there's no bowl.** A window of 320 by 200, which is 1280 by 800
  at 400%, is all panel, and the canvas is 0 pixels wide. At 427 by 267, or 300%, it's 107 wide.

### Tried, with nothing wrong

- The proved rules, on the page's own JavaScript: 90 bowls of all three wares, with nos. 1 and
  99,999, read from its worker and checked by separate code. Every tip was on the rim or an older
  crack, only the first ran from rim to rim, no lines crossed, and every junction was a T within
  README.md's 27° and 45°. Stress wasn't worked out again.
- About 2,300 random clicks, keys, drags, emulated pinches, resizes, Backs and Forwards, with motion
  on. Nothing threw, and each of 53 reloads kept the message and the counts.
- A worker script that's missing, cut off or not a script, and firing a bowl while offline.
- Firing 15 sky chargers in a rush and going Back through them, and memory over 13 bowls in one tab.
- A second tap after Step back, Hint and "Start a new thread there", in 14 sizes of window.
- A drag let go over the panel, a second mouse button during a press, and the glaze after Start over
  in the middle of a replay.

Still not tried: other browsers, a real touch screen, and listening to the sound.
