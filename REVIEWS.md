# Reviews

## 2027-01-09, at e228b3b

### Bugs, worst first
All were seen in Chromium at 1000 by 700.

1. **A link that's pasted over a page whose address has a query loses the pavement and all of Recent.**
   - Input: visit `/?from=mail`, as from a newsletter. Choose Still and a side of 12, press Up twice, and start over at 12, so that Recent has the 880 cubes. Copy link. Press Up, which gives 872 cubes, and paste that link into the address bar.
   - Right: the link's 864 opens, and Recent has the 872 and then the 880. README.md says that Recent has what an opening replaced, and that's what happens when the address has no query.
   - Seen: the page loads afresh, with no warning. The 864 opens, and Recent is empty. The 872 and the 880 can't be got back.
2. **A double click on Close, in the album or in Help, pours a cube on the pavement behind it.**
   - Input: at Still with a side of 12, reach Pinwheel and then Hexagon, and Mirror, which gives 872 cubes. Open Album or Help, and double-click Close.
   - Right: the dialog closes, and the pattern is as Mirror left it. Nobody who closes a dialog means to edit, and a double click on a card is already meant to count as one click.
   - Seen: there are 873 cubes, and (11, 6) has gone from 0 to 1, so the halves no longer match. There's no message, and the 872 isn't in Recent. A drawing that's saved next has the stray cube.
3. **A slowish double click on a card opens its pattern, and then pours a cube on it.**
   - Input: at Still with a side of 12, press Up and start over, so that Recent has 872 cubes. Open Album, and double-click that card with 0.42 or 0.48 seconds between the clicks. Half a second is a common system setting, and the second click was sent as a double click's.
   - Right: 872 cubes. README.md says that a double click on a card counts as one click, and that a pattern comes back exactly.
   - Seen: 873 cubes. With 0.35 seconds or less between the clicks, there are 872.

### For the owner to decide
Each of these was seen, and may be as you want it.
- **Mirror swaps the two wall colors.** The shapes match exactly, but a red diamond's twin is blue, on the screen and in the drawing. So a quilt that's cut from it isn't the same color on both sides. The thread and the rings aren't mirrored either.
- **A ridge of pins across a boiled heart all but rules Mirror out.** With a side of 24 and 18 pins from one stroke, it was refused ten times in ten. The pins on the right have to be pulled first. The ticket doesn't mention pins.
- **"Put it back" can lose the pattern for good.** With a full album, remove one, keep another, and press "Put it back" within its ten seconds. It says that the album is full, the offer goes, and the removed pattern is in neither the album nor Recent.
- **Opening the oldest of six in Recent takes it out of Recent,** if the pavement that it replaces is new. One boil then loses it. That follows from "the last six", but README.md says that opening one leaves it there.
- **A stream that the G key holds pours on behind Help,** where G can't stop it.

### What was tried, and held
- 150 mirrorings in the built page, against a model that was written apart from it. They had sides from 1 to 48, random piles and pins, and even and lopsided bites. Every height, pin, count and refusal agreed, and every link came back exactly.
- Four random sessions of 220 steps, which mixed Mirror with the hand, shapes, shakes, the tour, Keep, opening and starting over. No pinned stack changed, each mirroring lasted, and Recent and the album gave back what went in.
- The drawing of a mirrored heart of side 48, whose 6,336 diamonds each have a twin, and whose key counts them.
- Two tabs keeping and removing, killing the browser a second after a Keep or a removal, Back and Forward after a link, and losing the GPU after Mirror.
- A full album of nearly all side 48, which opens in under a second. Keys behind a dialog, Enter held on a bin, Help opened in mid-pour, and windows from 320 to 1000 wide.

Nothing ran on a real GPU, or in any browser but Chromium.
