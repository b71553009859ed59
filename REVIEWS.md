# Reviews

## 2027-01-09, at bf0f9e0

I played the built page in Chromium, by mouse, touch and keys: double presses and held keys, two tabs,
Back, a reload in the middle of a roll, a killed browser, a save cut short, odd links, the heaviest
orders (judged in a quarter of a second), and a dozen screen sizes. I ran the game from before the
leaner bowls beside this one, and its save resumed as the ticket says. In throwaway tests, I checked the
bowls of days 1 to 2,999, and judged near copies of 30,000 passers-by's recipes. I found one bug.

### Bug: pairing takes the third star from an exact copy of a passer-by's strips

**Input.** Open `/?order=t26-44-10-44-210_t28-85-10-125-210_t28-191-10-121-210`, which is the order of
`passer_by.order(2671)`. Lay its three tomato strips exactly, at full length, in this order:

1. 26 wide, straight, at 44.
2. 28 wide, from 191 at the top to 121 at the bottom.
3. 28 wide, from 85 at the top to 125 at the bottom.

**The right answer** is three stars. The slices' overlaps are 100, 100 and 98%, and README.md says that
"neither pairing nor size takes three stars from an honest roll of a dish or a passer-by's order, with
each strip up to three steps out". The test of that rule adds "whichever way round it's laid", and what
it expects is false for this order.

**What it did.** A 100%, B 100% and C 91%, so two stars, with "Compare slice C with the dotted lines."
Laying the third strip before the second gives 100%.

It costs money in a day. For day 74's passer-by, lay these in order, written as in a link:
`t22-291-10-291-210_c36-261-10-205-210_t24-178-10-178-210_t54-88-10-156-210_t22-52-10-52-210`.
Each is within three steps of the recipe, and the overlaps are 98, 98 and 92%. It scored 91% and paid
3,000, where 4,000 is due. It's rare: laid exactly but from right to left, 62 of the first 30,000
passers-by's recipes lose the star this way. I saw none that did when laid in the recipe's own order.

### For the owner to decide

These are gaps that README.md names, as they turned out when tried.

- **A tab left open on the old game can lose its takings.** Keep the old game (906b6bb) open on day 2,
  open this one in a second tab, and lay a strip there. Then sell Big smile in the old tab. It shows
  takings of 4,000 and "Your changes couldn't be saved on this device.", and after a reload the takings
  are 0. The ticket says that nobody loses takings to this change. README.md said that the sales were
  kept, and I've corrected it. They're kept if the new tab hasn't saved the day, or after a rollback.
- **A killed browser takes back a sale.** Killed two seconds after a sale of 4,000, it came back with
  takings of 0 and that customer waiting, with no notice.
- **A damaged day starts afresh with no notice.** With its save cut short, day 3's 4,000 became 0.
- **The sixty-first order off the menu drops the oldest one's chapati,** also with no notice.
- **The cut stops at what the recipes need,** which is README.md's open question. Day 8 opens with 168 g
  of egg, where the ticket gives 164, and no bowl has anything to spare from day 16.
- **Which strip lies on top can cost two stars,** and passers-by order piles too. For
  `/?order=t26-72-10-72-210_c40-100-10-166-210_t28-230-10-166-210`, the exact strips get 73% if the
  cabbage is laid last. The customer only says to compare slice C with the dotted lines.
- **A day is too wide for some screens** other than the three that are promised. At 744 by 1133, part
  of the ? button is off the screen, and at 360 by 740 so is the end of "Cabbage". Outside a day, both fit.

## 2027-01-09, at 5087c13

I looked where the review above didn't, with the built page in Chromium: three fingers at random, every
dish on the three promised screens as touch screens, a graphics reset, a frozen tab, blocked storage,
keys under each dialog, double clicks on buttons that replace one another, links with extras or cut
short, and a menu with sixty heavy orders (it opens in under a second). In throwaway tests, I judged
32,000 near copies of dishes and passers-by, laid in the recipe's own order, and neither pairing nor
size cost any a star. I found three more bugs. The one above is still open.

### Bug: a second finger on a bowl freezes the bread, and its strip isn't saved

**Input.** On a touch screen at 390 by 800, in a day or outside one, drag an egg from its bowl onto the
bread. Before letting go, tap the same bowl with another finger. Lift both, try to slide the strip, and
then reload.

**The right answer** is one egg, which slides and is there after the reload, as it is without the tap.
README.md says that chapatis are kept, and the bread itself ignores a second finger.

**What it did.** The egg lay on the bread, but three drags in a row did nothing. After the reload the
chapati was bare, with no notice. Pressing Wider in place of reloading freed the bread and saved the
egg. If the second finger stays on the bowl while the first moves on, the one drag lays two eggs.

### Bug: on a touch screen at 1280 by 800, Roll it! is half off the screen

**Input.** Open `/` at 1280 by 800 with touch emulation on, so that `(pointer: coarse)` matches, as on a
tablet.

**The right answer.** README.md says that the order, the bread, the bowls and Roll it! show together at
1280 by 800, in a day or outside one. With a mouse they do.

**What it did.** Roll it! drops to a row of its own, and 21 of its 46 pixels are below the screen, which
cuts through its words. That's so for every dish, in a day and outside one, and it's 27 for Bananas. In
a day, Undo and Hint are cut off with it. So is the line that gives the pay, after a long remark: sell
day 2's Hibiscus one narrow egg. The page has to be scrolled to see them. The two phone sizes keep the
promise by touch, and so does the receipt at all three.

### Bug: the order goes blank when the browser's graphics restart

**Input.** With accelerated canvases, open `/?day` and lay a strip. Restart the graphics process, as a
driver's crash would. I used `Browser.crashGpuProcess` in the DevTools protocol, with Chromium's flags
`--use-angle=swiftshader --enable-unsafe-swiftshader --ignore-gpu-blocklist --enable-gpu-rasterization`.

**The right answer** is that the pictures come back once the browser has restored the canvases, which
it did. The game can't be played without seeing the order.

**What it did.** The ticket's three slices stayed blank, with no notice. Laying another strip brought
back the bread and that strip's bowl, but not the order, and nor did choosing the day from the menu
again. A reload did, and nothing was lost.

### For the owner to decide

- **A tall pile makes an order that couldn't really be rolled,** though SPEC.md says that every order
  can be. README.md calls the model a simple one. For a link of six `t160-86-10-86-210` joined by `_`,
  the bread never gets all the way round, and each slice is an open fan. With twelve it's a wedge of
  under a third of a turn. Cook's own can make these, but no dish or passer-by piles so high.
- **A dish's stars aren't saved until the five-second show ends.** Roll Big smile's own layout, and
  reload four seconds later: the total is still 0 of 36. The chapati is kept, so it can be rolled again.
  In a day, the sale is saved at once.
- **In a day, one slipped key is a final sale.** R rolls without asking, and lies between E and T, which
  lay egg and tomato. E and then R sold Big smile one egg, for 0.
