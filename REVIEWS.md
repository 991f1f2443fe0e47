# Reviews

## 2027-01-09, at 3386ea8

I found no wrong verdict, chart, jar or score. I found three bugs in what a small screen shows.

### What I tried

All of it was in the built site, in Chromium. "Touch" means an emulated touch screen, which a test
gets from `open_blank_tab()` and `add_touch_screen()`. I had no real phone.

- 88 random games of the three dishes, about 1,900 steps, across two tabs and with reloads. The
  dots, jars, warning, notebook, ranking, card and best scores all matched a separate model. That
  included 14 tastings taken back after a trip, and 22 "Use less" pairs checked by brute force.
- Double clicks and double taps where "Write it in ink" or a dish opens under the pointer. Neither
  goes through. I also tried Escape twice, Back, and letting go of a ring off the chart.
- A pudding of 26 tastings and 3 trips. The slowest click, taking a tasting back, took 0.4 seconds.
  The longest last line of a card is in view at 1280 by 800.
- Saves that are cut short or have false verdicts or trips, full storage, and the build from before
  "Take it back". Windows from 360 by 640 to 1536 by 730, dark mode and forced colors.

### Bugs, worst first

1. **On a phone held sideways, the menu gives up a search without showing its warning.**
   - Input: at 844 by 390 with touch, in a crumble that has two tastings, tap "Another recipe", and
     then "Plum Cobbler".
   - Right: "Choosing a dish gives up the search that you're on." is seen first, as it is upright.
     README.md says that the menu warns, and a search can't be got back.
   - Seen: the menu opens scrolled to its end, and shows only the three dishes and "Not now". It
     looks complete, but the heading and the whole warning are above its top edge. The tap erased
     both tastings. The warning is hidden at 667 by 375 too.
2. **How to play opens at its end, with the first rules out of sight.**
   - Input: at 390 by 844 with touch, tap "How to play".
   - Right: it starts with its heading and step 1, since a newcomer reads it from the top. A test
     also says that "the help is on one screen of a phone".
   - Seen: it's 204 pixels too tall, and opens scrolled by all of them. Its first words are "its
     place on the tray gives the other two". The heading and step 1, which says what Grandfather
     does, are hidden. It also opens at its end with a mouse at 1366 by 650, and with touch at 1280
     by 800.
3. **The kitchen's buttons don't fit at 390 by 844 on a touch screen.**
   - Input: at 390 by 844 with touch, start a pudding, and tap 1 sugar for the blue bowl.
   - Right: README.md says "The kitchen and all its buttons fit at 390 by 844", as the owner asked.
   - Seen: "Phone Aunt Ida", "Go to the shop" and "Write the card" run from 828 to 874 pixels down,
     so two thirds of that row is off the screen. Even on a first visit it ends at 851. With a mouse
     it ends at 828, and fits.

### For the owner to decide

README.md's limits name the first two. I tried each, and it could hurt a player.

- **A rollback forgets a tasting taken back.** I took one back, baked once in the build from before
  that button, and finished in today's. The button had returned, and the game set a best score of 4.
  That build also drops a game in which a trip has lost its tasting. A tab of it that's left open
  then turns to a new crumble without a word, though it couldn't save over the real game.
- **When storage is full, a reload undoes help and a take-back.** The page does say that it couldn't
  save. But Aunt Ida's pair is shown while the saved game has no note of it, and after a reload
  "Take it back" is there again.
- **A save that's cut short loses every best score,** even those that are still whole in it. The
  page mentions only the game.
- **Two slow taps can end a game.** At 390 by 844, scrolled down 200 pixels, "Write it in ink" opens
  under "Write the card". A second tap 0.25 seconds later does nothing, but at 0.4 seconds it inks
  the chart's first recipe. At 844 by 390, two such taps on "Another recipe" give up the search.
