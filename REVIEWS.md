# Reviews

## 2027-01-09, at bf0f9e0

I played the built page in Chromium, by mouse, touch and keys: double presses and held keys, two tabs,
Back, a reload in the middle of a roll, a killed browser, a save cut short, odd links, the heaviest
orders (judged in a quarter of a second), and a dozen screen sizes. I ran the game from before the
leaner bowls beside this one, and its save resumed as the ticket says. In throwaway tests, I checked the
bowls of days 1 to 2,999, and judged near copies of 30,000 passers-by's recipes. I found one bug.

### Bug: pairing takes the third star from an exact copy of a passer-by's strips

**Input.** Open `/?order=t26-44-10-44-210_t28-85-10-125-210_t28-191-10-121-210`, which is the order of
`passer_by.order(2671)`. Lay its three tomato strips exactly, at full length, in this order:

1. 26 wide, straight, at 44.
2. 28 wide, from 191 at the top to 121 at the bottom.
3. 28 wide, from 85 at the top to 125 at the bottom.

**The right answer** is three stars. The slices' overlaps are 100, 100 and 98%, and README.md says that
"neither pairing nor size takes three stars from an honest roll of a dish or a passer-by's order, with
each strip up to three steps out". The test of that rule adds "whichever way round it's laid", and what
it expects is false for this order.

**What it did.** A 100%, B 100% and C 91%, so two stars, with "Compare slice C with the dotted lines."
Laying the third strip before the second gives 100%.

It costs money in a day. For day 74's passer-by, lay these in order, written as in a link:
`t22-291-10-291-210_c36-261-10-205-210_t24-178-10-178-210_t54-88-10-156-210_t22-52-10-52-210`.
Each is within three steps of the recipe, and the overlaps are 98, 98 and 92%. It scored 91% and paid
3,000, where 4,000 is due. It's rare: laid exactly but from right to left, 62 of the first 30,000
passers-by's recipes lose the star this way. I saw none that did when laid in the recipe's own order.

### For the owner to decide

These are gaps that README.md names, as they turned out when tried.

- **A tab left open on the old game can lose its takings.** Keep the old game (906b6bb) open on day 2,
  open this one in a second tab, and lay a strip there. Then sell Big smile in the old tab. It shows
  takings of 4,000 and "Your changes couldn't be saved on this device.", and after a reload the takings
  are 0. The ticket says that nobody loses takings to this change. README.md said that the sales were
  kept, and I've corrected it. They're kept if the new tab hasn't saved the day, or after a rollback.
- **A killed browser takes back a sale.** Killed two seconds after a sale of 4,000, it came back with
  takings of 0 and that customer waiting, with no notice.
- **A damaged day starts afresh with no notice.** With its save cut short, day 3's 4,000 became 0.
- **The sixty-first order off the menu drops the oldest one's chapati,** also with no notice.
- **The cut stops at what the recipes need,** which is README.md's open question. Day 8 opens with 168 g
  of egg, where the ticket gives 164, and no bowl has anything to spare from day 16.
- **Which strip lies on top can cost two stars,** and passers-by order piles too. For
  `/?order=t26-72-10-72-210_c40-100-10-166-210_t28-230-10-166-210`, the exact strips get 73% if the
  cabbage is laid last. The customer only says to compare slice C with the dotted lines.
- **A day is too wide for some screens** other than the three that are promised. At 744 by 1133, part
  of the ? button is off the screen, and at 360 by 740 so is the end of "Cabbage". Outside a day, both fit.
