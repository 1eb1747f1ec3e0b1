# Reviews

## 2027-01-09, at e228b3b

### Bugs, worst first
All were seen in Chromium at 1000 by 700.

1. **A link that's pasted over a page whose address has a query loses the pavement and all of Recent.**
   - Input: visit `/?from=mail`, as from a newsletter. Choose Still and a side of 12, press Up twice, and start over at 12, so that Recent has the 880 cubes. Copy link. Press Up, which gives 872 cubes, and paste that link into the address bar.
   - Right: the link's 864 opens, and Recent has the 872 and then the 880. README.md says that Recent has what an opening replaced, and that's what happens when the address has no query.
   - Seen: the page loads afresh, with no warning. The 864 opens, and Recent is empty. The 872 and the 880 can't be got back.
2. **A double click on Close, in the album or in Help, pours a cube on the pavement behind it.**
   - Input: at Still with a side of 12, reach Pinwheel and then Hexagon, and Mirror, which gives 872 cubes. Open Album or Help, and double-click Close.
   - Right: the dialog closes, and the pattern is as Mirror left it. Nobody who closes a dialog means to edit, and a double click on a card is already meant to count as one click.
   - Seen: there are 873 cubes, and (11, 6) has gone from 0 to 1, so the halves no longer match. There's no message, and the 872 isn't in Recent. A drawing that's saved next has the stray cube.
3. **A slowish double click on a card opens its pattern, and then pours a cube on it.**
   - Input: at Still with a side of 12, press Up and start over, so that Recent has 872 cubes. Open Album, and double-click that card with 0.42 or 0.48 seconds between the clicks. Half a second is a common system setting, and the second click was sent as a double click's.
   - Right: 872 cubes. README.md says that a double click on a card counts as one click, and that a pattern comes back exactly.
   - Seen: 873 cubes. With 0.35 seconds or less between the clicks, there are 872.

### For the owner to decide
Each of these was seen, and may be as you want it.
- **Mirror swaps the two wall colors.** The shapes match exactly, but a red diamond's twin is blue, on the screen and in the drawing. So a quilt that's cut from it isn't the same color on both sides. The thread and the rings aren't mirrored either.
- **A ridge of pins across a boiled heart all but rules Mirror out.** With a side of 24 and 18 pins from one stroke, it was refused ten times in ten. The pins on the right have to be pulled first. The ticket doesn't mention pins.
- **"Put it back" can lose the pattern for good.** With a full album, remove one, keep another, and press "Put it back" within its ten seconds. It says that the album is full, the offer goes, and the removed pattern is in neither the album nor Recent.
- **Opening the oldest of six in Recent takes it out of Recent,** if the pavement that it replaces is new. One boil then loses it. That follows from "the last six", but README.md says that opening one leaves it there.
- **A stream that the G key holds pours on behind Help,** where G can't stop it.

### What was tried, and held
- 150 mirrorings in the built page, against a model that was written apart from it. They had sides from 1 to 48, random piles and pins, and even and lopsided bites. Every height, pin, count and refusal agreed, and every link came back exactly.
- Four random sessions of 220 steps, which mixed Mirror with the hand, shapes, shakes, the tour, Keep, opening and starting over. No pinned stack changed, each mirroring lasted, and Recent and the album gave back what went in.
- The drawing of a mirrored heart of side 48, whose 6,336 diamonds each have a twin, and whose key counts them.
- Two tabs keeping and removing, killing the browser a second after a Keep or a removal, Back and Forward after a link, and losing the GPU after Mirror.
- A full album of nearly all side 48, which opens in under a second. Keys behind a dialog, Enter held on a bin, Help opened in mid-pour, and windows from 320 to 1000 wide.

Nothing ran on a real GPU, or in any browser but Chromium.

## 2027-01-09, at d7e7f12

This looked where the review above didn't: touch screens, the browser's own storage, odd addresses, held keys, the knobs and the tour. The code hasn't changed since, so its three bugs are still open. A double click outside the album, to close it, is another way into its second bug, and also turned the mirrored 872 into 873.

### Bugs, worst first
Both are small, and neither loses any work. They were seen in Chromium.

1. **On a touch screen, the panel needs scrolling at 1000 by 700.**
   - Input: open the page at 1000 by 700 on a touch screen, which is about a tablet on its side. The touch screen was emulated.
   - Right: all of the panel shows, as it does with a mouse. TICKET.md says that it "still needs no scrolling at 1000 by 700".
   - Seen: it's 754 high. Keep, Copy link and Save drawing are cut by the bottom edge, and Boundary, Tour and Help are out of sight.
2. **At an address with a doubled slash or a backslash, a link stays in the address, and pasting it again does nothing.**
   - Input: with a plain file server, visit the link of a fresh hexagon of side 12 as `//#…`, or as `/?from=a\b#…`. Press Up, which gives 872 cubes, and paste the same address again.
   - Right: the 864 opens, and Recent has the 872, as happens at `/#…`. README.md says that the pattern is taken off the address, "so the same link can be pasted again".
   - Seen: the pattern is never taken off. The second paste leaves the 872, with no message. From `//`, Copy link hands on the doubled slash, so its links do the same.

### For the owner to decide
Each of these was seen, and may be as you want it.
- **A click on the bare background pours cubes.** At Still with a side of 36, a click of a tenth of a second in the window's far corner added 16. That's where one clicks to bring a window forward, and it would spoil a mirrored pattern with no message.
- **Trying a shape can't be taken back.** At Still with a side of 12, Heart and then Hexagon turns 864 cubes into 899, and the 864 isn't put in Recent. README.md allows that, but the album's ticket said "One slip mustn't cost me my work."
- **Letting go of Shift before the arrow pours a handful.** While Shift and Up are held to move the cursor, one repeat of Up alone added 233 cubes at a side of 36.
- **P and T flip at every repeat of a held key,** where M, K, X and G don't. So a long press of P to pause can leave the pavement boiling.
- **A stream pours on if the page misses the button's release,** even as the mouse moves with no button down. At a side of 12 it added 117 cubes in three seconds. The browser's menu may cause that, since the pavement allows it, but the missed release was only simulated.
- **A browser that has no WebGPU still takes the pattern off the address.** So someone who's told "This page needs WebGPU" can't carry that address to another browser, though Copy link still works.
- **A knob that has only slid along an edge makes another pattern.** Keep a hexagon, slide the top knob two tiles down its edge, and Keep again. The album has two cards of the same pavement, and Hexagon is no longer lit.
- **On a phone, some words lie in the way.** At 390 by 844, the tour's "With few cubes" caption runs onto the rim and the tiles. At 667 by 375, two messages cover Mirror, Album and Keep, and the Close button of "Your link" is off the screen and can't be scrolled to. A tap outside does close it.

### What was tried, and held
- 24 random piles with random bites and sides from 1 to 48, against a model that was written apart from the program. All 52,519 tiles that were read from the screen agreed, as did every diamond and key of their drawings. The last drawing printed on one sheet of A4 or Letter.
- 177 drags of a knob by the mouse, of which pins stopped 8, and a boil or a shake of each of their 60 piles. Every height, pin and count was right.
- 2,495 samples of a boiling side of 3 with 10 cubes. They reached 63 of its 64 piles, about equally often.
- A storage that's really full, one that's blocked, spoiled ranks and a frozen tab. Closing, reloading or quitting just after a Keep, closing just after a removal, and killing the browser twice in a row. The album lost nothing.
- 18 odd texts after the `#`, such as broken escapes and 500,000 letters, and coming back from another page. None stopped the page.
- Double clicks and double taps on a bin as the album shrinks, taps outside a dialog, and "Put it back" among other messages.
- A whole round of the tour, a side of 48 with all 2,304 stacks pinned, and starting over 150 times.

Nothing ran on a real GPU or a real touch screen, or in any browser but Chromium. Between pictures, the GPU's drawing was skipped to save time.
