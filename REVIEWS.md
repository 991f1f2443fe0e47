# Reviews

## 2027-01-09, at 3386ea8

I found no wrong verdict, chart, jar or score. I found three bugs in what a small screen shows.

### What I tried

All of it was in the built site, in Chromium. "Touch" means an emulated touch screen, which a test
gets from `open_blank_tab()` and `add_touch_screen()`. I had no real phone.

- 88 random games of the three dishes, about 1,900 steps, across two tabs and with reloads. The
  dots, jars, warning, notebook, ranking, card and best scores all matched a separate model. That
  included 14 tastings taken back after a trip, and 22 "Use less" pairs checked by brute force.
- Double clicks and double taps where "Write it in ink" or a dish opens under the pointer. Neither
  goes through. I also tried Escape twice, Back, and letting go of a ring off the chart.
- A pudding of 26 tastings and 3 trips. The slowest click, taking a tasting back, took 0.4 seconds.
  The longest last line of a card is in view at 1280 by 800.
- Saves that are cut short or have false verdicts or trips, full storage, and the build from before
  "Take it back". Windows from 360 by 640 to 1536 by 730, dark mode and forced colors.

### Bugs, worst first

1. **On a phone held sideways, the menu gives up a search without showing its warning.**
   - Input: at 844 by 390 with touch, in a crumble that has two tastings, tap "Another recipe", and
     then "Plum Cobbler".
   - Right: "Choosing a dish gives up the search that you're on." is seen first, as it is upright.
     README.md says that the menu warns, and a search can't be got back.
   - Seen: the menu opens scrolled to its end, and shows only the three dishes and "Not now". It
     looks complete, but the heading and the whole warning are above its top edge. The tap erased
     both tastings. The warning is hidden at 667 by 375 too.
2. **How to play opens at its end, with the first rules out of sight.**
   - Input: at 390 by 844 with touch, tap "How to play".
   - Right: it starts with its heading and step 1, since a newcomer reads it from the top. A test
     also says that "the help is on one screen of a phone".
   - Seen: it's 204 pixels too tall, and opens scrolled by all of them. Its first words are "its
     place on the tray gives the other two". The heading and step 1, which says what Grandfather
     does, are hidden. It also opens at its end with a mouse at 1366 by 650, and with touch at 1280
     by 800.
3. **The kitchen's buttons don't fit at 390 by 844 on a touch screen.**
   - Input: at 390 by 844 with touch, start a pudding, and tap 1 sugar for the blue bowl.
   - Right: README.md says "The kitchen and all its buttons fit at 390 by 844", as the owner asked.
   - Seen: "Phone Aunt Ida", "Go to the shop" and "Write the card" run from 828 to 874 pixels down,
     so two thirds of that row is off the screen. Even on a first visit it ends at 851. With a mouse
     it ends at 828, and fits.

### For the owner to decide

README.md's limits name the first two. I tried each, and it could hurt a player.

- **A rollback forgets a tasting taken back.** I took one back, baked once in the build from before
  that button, and finished in today's. The button had returned, and the game set a best score of 4.
  That build also drops a game in which a trip has lost its tasting. A tab of it that's left open
  then turns to a new crumble without a word, though it couldn't save over the real game.
- **When storage is full, a reload undoes help and a take-back.** The page does say that it couldn't
  save. But Aunt Ida's pair is shown while the saved game has no note of it, and after a reload
  "Take it back" is there again.
- **A save that's cut short loses every best score,** even those that are still whole in it. The
  page mentions only the game.
- **Two slow taps can end a game.** At 390 by 844, scrolled down 200 pixels, "Write it in ink" opens
  under "Write the card". A second tap 0.25 seconds later does nothing, but at 0.4 seconds it inks
  the chart's first recipe. At 844 by 390, two such taps on "Another recipe" give up the search.

## 2027-01-09, second review, at 99fa86b

I looked where the first review didn't: gestures on the chart, the keyboard, and the tab's own
life. I saw no wrong verdict, jar or score. I found four bugs, in which a bowl or the pencil gets an
amount that the player didn't choose. None changes the saved game until it's baked or inked. The
code is as it was at the first review, so its three bugs are still open.

### What I tried

All of it was in the built site, in Chromium, with this machine's fonts. Touch was emulated.
Amounts are in the jars' order, and blue comes first.

- Over 200 drags of a ring by finger, on five sizes of phone, and swipes, pinches, two
  fingers and taps on dots. With a mouse, drags after a ring had left the chart or text was selected.
- Mixing, baking and taking back by keyboard, and Enter and Space three times on eight buttons.
  Double clicks or taps on 11 buttons that close a dialog, at six sizes: none reached the page below.
- A frozen tab, leaving in mid-tasting and coming back, storage that's blocked, and storage that
  fills and is freed. Two tabs agreed to a take-back and to Aunt Ida in the same millisecond, 20
  times. One move was kept each time, and both tabs showed the same number of recipes.
- 227 presses of "Use less" in puddings, with up to three tastings. The slowest took 0.3 seconds.
- Windows from 320 to 1920 wide, and a 24-pixel default font. Nothing overflowed at the usual font,
  but for the review's labels at 320. At the large one, the notebook overflows at 390.

### Bugs, worst first

1. **On a phone, the chart jumps while a ring is dragged, so the ring lands on the wrong dot.**
   - Input: at 390 by 844 with touch, in a new crumble, scroll down 520 pixels, so that the forecast
     and the chart are both in view. Drag the red ring to the dot for 2,4,1,3, and rest the finger
     there, moving it by one pixel from side to side.
   - Right: the chart holds still, and the red bowl has 2,4,1,3. Dragging is one of README.md's two
     ways to mix, and a finger covers the dot that it's aiming at.
   - Seen: the chart jumps 23 pixels, down and up, at every move. The bowl flips between 2,4,1,3 and
     2,4,1,2, and keeps whichever came last. A drag to 1,4,4,2 gives 1,4,4,1. In a new pudding, a
     drag to 3,5,2,5 gives 3,5,2,2, and 13 of 14 drags to random dots missed or flipped. It happens
     at 360 by 800 and 375 by 667 too. I didn't see it at 412 by 915, or with a mouse.
2. **A swipe that scrolls the page can also change a bowl.**
   - Input: the same crumble and place. Put a finger 14 pixels below the red ring's middle, which is
     outside the ring, and swipe down 300 pixels to get back to the bowls.
   - Right: either the page scrolls and the bowls stay, or the ring follows the finger.
   - Seen: the page scrolls 285 pixels, and the red bowl goes from 1,1,1,2 to 1,1,1,4. "Bake both"
     would now ask another question, for more apples. From 18 pixels below, it only scrolls.
3. **The card opens with the keyboard on "1 flour", whatever is penciled, so a key changes it.**
   - Input: in a new crumble, pencil in 3,2,4,1, and close the card by Escape. Press Space twice on
     "Write the card".
   - Right: it has 3,2,4,1, since "a penciled card reopens as it was left".
   - Seen: it has 1,2,4,1, says "This could be hers", and keeps that when it's reopened. If it's
     opened by Enter instead, the right arrow takes the flour from 3 down to 2, and not up to 4.
4. **With a finger on each ring, the blue ring's finger moves the red bowl.**
   - Input: at 390 by 844 with touch, mix 2,2,2,2 against 3,3,3,3 in a crumble. Hold the blue ring,
     then the red, and move only the first finger, 80 pixels down.
   - Right: the red bowl stays at 3,3,3,3, since its finger hasn't moved.
   - Seen: blue stays at 2,2,2,2, and red becomes 2,3,2,1.

### For the owner to decide

- **A phone held sideways shows neither his verdict nor the cut.** README.md promises them only in
  an upright window. At 844 by 390, after "Bake both", Grandfather is above the screen and the chart
  is below it. If the phone is turned while the sheet is open, the sheet's chart shrinks to nothing.
- **A killed browser gives the take-back back.** You've accepted that it may lose a move. I took a
  tasting back, baked another pair, and killed Chromium. It reopened on the tasting that had been
  taken back, with the button unused and nothing said.
