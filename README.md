# Which Is More Like Hers

This is a puzzle that's played in a web page. Grandmother measured everything in handfuls and wrote
nothing down. You recover her recipe by baking two batches at a time, and hearing only which one
Grandfather finds closer to hers. Every batch comes out of a pantry that can run low.

## Starting it

The page is written in Stet, whose pages are experimental, and it has only been tried in Chromium.
You need Stet, and Node 22.15 or later. Run the first of these commands in this folder, and open
http://127.0.0.1:8080.

    stet run --watch                    # serves the page
    stet prove --thorough               # proves the claims
    stet test --thorough --scripts      # runs the tests, some of them in Chromium
    stet release                        # writes the site to site/dist

## How to play

1. **Mix** a blue bowl and a red bowl, by picking handfuls or by dragging their rings on the chart.
2. **Look at the chart.** Each dot is a recipe that could be hers, colored by what he'd say if it
   were. The forecast under the bowls counts the dots of each color.
3. **Bake both.** This is a *tasting*. His verdict cuts away the dots of the other colors, and both
   batches come out of the pantry's four jars.
4. **Write the card** when one dot is left, or sooner if you feel lucky. You pencil in a recipe, and
   then ink it. The page corrects it if need be, and ranks your tastings by how much they taught.

Your best score for a dish is the fewest tastings in which you've narrowed it down to one recipe.
"Use less" helps the pantry last, by finding the smallest batches that ask what yours do, and it
never costs you a score. Three other kinds of help do cost that game's score. Aunt Ida will suggest
a pair, a trip to the shop refills the jars, and "Take it back" undoes your latest tasting.

You begin with the crumble, and "Another recipe" starts a new game of any dish. The game and your
best scores are kept in the browser.

| Dish | Most handfuls of one thing | Possible recipes | Handfuls in a full jar |
|-|-|-|-|
| Apple Crumble | 4 | 256 | 20 |
| Plum Cobbler | 5 | 625 | 22 |
| Midwinter Pudding | 6 | 1,296 | 24 |

### A first tasting

Her recipe is chosen at random, but this works whichever it is. If you've played before, first press
"Another recipe" and choose the Apple Crumble.

1. Give the blue bowl 1 handful of everything. Give the red bowl 3 of flour, and 1 of everything
   else. The bowls differ only in their flour, so that's all that this tasting asks about.
2. The forecast now reads "Blue leaves 64", "A tie leaves 64" and "Red leaves 128".
3. Press "Bake both". The flour goes down to 16 handfuls and each other jar to 18, and he gives one
   of these three verdicts.

| If she used | He says | Recipes left on the chart |
|-|-|-|
| 1 handful of flour | "The blue one. That’s more like hers." | 64 |
| 2 handfuls | "I can’t choose. One’s as near as the other." | 64 |
| 3 or 4 handfuls | "The red one. That’s more like hers." | 128 |

## The rules

### Rules that must always hold

These come from the brief and from the owner, and they outrank the rest.

- Recipes are whole numbers of handfuls.
- Grandfather always picks the batch that's closer to one fixed recipe, and he admits a tie.
- The chart never rules out her recipe.
- No jar ever goes below zero or above its starting amount.
- No game gets Aunt Ida's help, makes a trip to the shop or has a tasting taken back unless the
  player agreed to it in that very game. A game with any of those never sets a best score.
- Nobody sees Aunt Ida's pair without her help being noted.
- A trip never changes her recipe, the verdicts or the chart.
- Taking a tasting back never changes her recipe or any other verdict.
- "Use less" never changes the color of any dot, and gives away nothing about her recipe.
- A penciled card is never inked except by "Write it in ink", and is never carried into another
  game.

### Tastings

- A batch has at least one handful of everything, and no more than the dish allows.
- Closer means the smaller straight-line distance over the four amounts. Being off by one in three
  things is closer than being off by two in one.
- A pair whose verdict is already certain isn't baked, so no tasting is wasted. Once no pair is left
  to bake, the page says to write the card.

### Making the pantry last

- "Use less" asks the same question for the fewest handfuls. Two pairs ask the same if every recipe
  on the chart gets the same verdict from both. Of the pairs that suit the dish and that the jars
  can fill, it takes the cheapest, and among equals the lowest, by blue's amounts and then red's. If
  none costs less than the bowls, it leaves them alone, even if the jars can't fill them.
- "Use less" is disabled while he tastes, or when his verdict is certain. What it says stays until
  the bowls or the jars change.
- The kitchen warns that the pantry may not last if a pair can be baked, and its largest forecast is
  more than 3 to the power of half of what the emptiest jar would have left, rounded down. It says
  to go easy on that jar, or on the first of several.

### Asking first

- The page asks before every trip to the shop, before a tasting is taken back, and before Aunt Ida
  helps for the first time in a game.
- Declining changes nothing, and a second press of the same key declines.
- A question closes unanswered if the game changes in another tab.

### Aunt Ida

- Her words are by the bowls for as long as those hold her pair unbaked. So they go if a bowl is
  changed, come back if it's put back, and go for good at his verdict.

### The shop

- A trip refills every jar, and does nothing to the bowls or the pencil. It's noted in the notebook
  and on the card.
- A game allows three trips. One is available while the card is unwritten, more than one recipe is
  left and some jar isn't full, but not while he tastes.
- While a trip is available, each notice that the pantry is short points to the shop. The warning
  that the pantry may not last never does.

### Taking a tasting back

- "Take it back" is on the notebook's latest tasting, once a game, while the card is unwritten. It's
  disabled while he tastes.
- It undoes that tasting and nothing else. The tasting leaves the notebook, its dots return to the
  chart, its handfuls go back into the jars, and the bowls hold its pair, unbaked.
- If a trip has been made since that tasting, the jars stay full. The trip is still spent, and stays
  in the notebook. So in such a game, one trip may come first, or straight after another.
- The card and the review don't count that tasting, but the card's last line ends "One tasting was
  taken back."

### The card and the review

- There's one card to a game, and it can't be given a recipe that's been ruled out.
- However the card is opened, it has the recipe that was penciled on it if that's still on the
  chart, and otherwise the chart's first. The keyboard starts on the first ingredient's penciled
  amount.
- The review ranks a tasting higher if it ruled out a larger *share* of the recipes that were left.
  It shows what each one cost, and what "Use less" would have given just before it was baked.
- A best score counts only a recipe that was narrowed down to one.

### Saved games and new ones

- The saved game has its tastings and trips, and notes any help or tasting taken back. A save from
  before the shop or "Take it back" is read as a game that hasn't used them.
- A saved game is dropped if it couldn't have been played, as when it has a trip that wasn't
  available, or overdrew a jar at any point.
- When the page opens, it owns up to a dropped game, or to a save that can't be read at all. That
  news stays until it's dismissed, a move is made or a dish is chosen. Dismissing saves nothing, so
  a reload before any move says it again. A dropped best score isn't mentioned.
- The menu warns before giving up a search that's under way. A search is under way from its first
  tasting until the card is written, even if that tasting is taken back.

### The screen

- At 390 by 844, with a mouse or a touch screen, the kitchen and all its buttons fit, whatever it's
  saying. Each button is at least 40 pixels high.
- At 1280 by 800, the kitchen and the chart fit side by side. The finished card stays card-sized
  beside a long review, with its last line in view.
- In an upright window that has the chart below the kitchen, baking opens a sheet with Grandfather
  and a copy of the chart, so that his verdict and the cut are seen together. One tap or swipe
  closes it.
- Changing a bowl never moves the chart on the screen, so a dragged ring lands on the dot that it's
  taken to. Words that change with the bowls always get the room that their longest needs.
- Every dialog opens with its beginning in view, and with any warning of what its buttons will cost,
  on a phone held either way or anything larger. The rest may have to be scrolled to.
- The "moved on in another tab" message keeps off the title.

## Limits

- A player can peek at her recipe, or forge a likely score, since both are in the browser's storage.
- A browser that's killed can lose its last minute of saves, and if two tabs save within a few
  milliseconds, one move can be lost.
- If the browser refuses a save, the game goes on, and a reload loses the moves that weren't saved.
  Aunt Ida's help, a trip to the shop and taking a tasting back are moves like any other.
- The pencil and unbaked bowls don't outlast a reload, or a move in another tab.
- A build from before the shop doesn't know of trips. It drops a game that needed one, and forgets
  one that wasn't needed, so that game could then set a best score.
- A build from before "Take it back" forgets that it was used, so that game could then use it again,
  or set a best score. It drops a game in which a trip has lost its tasting.
- A tasting that's taken back isn't kept, so a saved trip that came after it is taken on trust.
- On a phone, the news of a dropped game pushes the kitchen's buttons down until it's dismissed.
- A swipe that starts at a ring's very edge can scroll the page and change that bowl too.
- With a finger on each ring, both fingers move the ring that was touched last.
- A slow second tap presses any button that has opened under the first, such as a heap on the card,
  "Write it in ink" or a dish. A quick double tap doesn't.
- A phone held sideways shows neither his verdict nor the cut until it's scrolled.
- A save that's cut short loses every best score, and the page mentions only the game.

## What's proved

The proofs are about the rules, and not about what's drawn. "Where the proofs stop", below, has the
gaps that they all share.

These hold in every game, whether it was played or read from the browser's storage:

- **Every amount** is a whole number from 1 to 6, and no batch that was baked has more than the dish
  allows.
- **The pantry** starts full, and a tasting takes just what the two bowls hold. No jar is ever below
  zero or above its starting amount. It counts as bare just when it can't fill any two bowls.
- **A pair is baked** exactly when the card is unwritten, both batches suit the dish, the pantry has
  enough and the verdict is in doubt. A pair that's refused changes nothing, and the reason is the
  first of those four that fails.
- **Grandfather** picks the batch that's closer to her recipe, calls a tie just when they're equally
  close, and favors neither bowl.
- **The chart** has exactly the dish's recipes that fit every verdict so far, once each. Hers is
  always one of them, so if just one is left, it's hers. A recipe that's gone is put down to the
  first tasting that ruled it out.
- **Each of the dish's recipes has one dot.** It's marked as ruled out if it's off the chart, and
  otherwise with what he'd say if it were hers.
- **The forecast** counts the recipes that each verdict would leave. Every tasting makes the chart
  smaller, and leaves as many as were forecast.
- **"Use less"** finds the cheapest pair that suits the dish, that the jars can fill, and that gives
  every dot on the chart the same color as the bowls do. Among equals it takes the lowest amounts,
  blue's first. It finds none only if no such pair costs less than the bowls. The same holds for
  the pairs in the review.
- **The warning** that the pantry may not last is due exactly when its rule, above, says so. Its jar
  is the one that would be emptiest, or the first of several.
- **Aunt Ida's pair** can be baked, though it may not be the best. She has one whenever any pair can
  be baked, and the tasting counts as over just when none can.
- **A trip to the shop** is allowed exactly when the card is unwritten, there have been fewer than
  three, more than one recipe is left and some jar isn't full. It fills every jar, and leaves her
  recipe, the verdicts and the chart alone.
- **Taking a tasting back** is allowed exactly when the card is unwritten, there's a tasting, and
  none has been taken back before. Only the latest goes, and the chart is as it was before it. Her
  recipe, the other verdicts, any help and the trips stay. Each jar gets back just what the tasting
  took, or stays full if there's been a trip since.
- **The card** takes any recipe that's on the chart, and no other. Once it's written, nothing in
  that game changes. The game is won just when the card has her recipe.
- **The review** ranks each tasting once, with the chart's size before and after it. One that ruled
  out a larger share always comes first, and equal shares keep their order. Its percentage is that
  share, rounded down.
- **Only his verdicts give her secret away** until the card is written. The chart and its order, the
  pantry, the refusals, Aunt Ida, "Use less", the warning and the shop add nothing.

A *move* is baking a pair, taking Aunt Ida's help, going to the shop, taking a tasting back or
writing the card. These hold for every move:

- It's refused if the saved game is a different one from the game that it was meant for, as when
  another tab has played on. So is choosing a dish.
- It leaves the dish and her recipe alone, and never forgets her help, a trip or that a tasting was
  taken back. Earlier tastings stay as they were unless one is taken back, and only going to the
  shop adds a trip.
- A dish's best score changes just when the card is written with one recipe left, without her help,
  a trip or a tasting taken back, and in fewer tastings than any best so far. It's then that number
  of tastings. Choosing a dish keeps the best scores.
- A best score is at least 1, and no more tastings than that dish's pantry could supply.
- Neither a move nor reading a saved game can crash.

These hold for every control on the page:

- Only a move or a new game changes what's saved. Only a dish's button in the menu starts a new
  game, and only "Write it in ink" writes the card.
- None can ask for a blank save, which would wipe the best scores.
- Aunt Ida gives out a pair only after the move that notes her help. Her first help in a game needs
  a yes to a question that was opened for that very game.
- So does every trip to the shop, and so does taking a tasting back.
- "Use less" never changes the saved game, so it can't bake or cost a best score.

### Where the proofs stop

- **They stop at the screen.** Nothing is proved about what's drawn or said, or whether it's in
  view. It's only tested that each control asks for the right move, that a question says what it
  will cost, and that the rules' answers reach the bowls, the chart and the review.
- **They stop at saving.** It's only tested that the page hands the rules the saved game and the one
  on the screen, and saves just what they give back (`play.make` and `play.start`). Stet's storage,
  its yes-or-no dialog and its model of a page are assumed.
- **They know only the saved game.** If a save is lost, or an older build rewrites it, then her
  help, a trip or a tasting taken back can be forgotten, and that game can set a best score. If the
  saved game is erased or dropped, the page goes back to a new crumble.
- **They trust the player's own browser.** Her recipe is stored there, so anyone who wants to peek
  can. A game or a best score that's written there by hand is believed if it keeps the rules above.
- **They don't rule out running forever.** The review's ranking, the dots, Aunt Ida, "Use less" and
  the warning are proved not to crash, but that they finish is only tested.

## What's only tested

These are tested in the rules:

- The pantry is enough for a player who follows Aunt Ida from the start. A test follows her down
  every verdict, and she finds all 2,177 recipes, in at most 6, 7 or 8 tastings by the dish. A
  careless player can still run out.
- Any recipe of a dish can be chosen as hers.
- A search counts as under way just when its rule says so.
- The search behind "Use less" agrees with a plain one, and the pantry agrees with four plain jars.
  Both are proved as well.

All that the page draws and says is only tested, and so is all that its controls do:

- The dots, cuts, jars, notebook, card and distances show what the rules say, and so does the first
  tasting above. Each notice is given when it should be, and only the right ones point to the shop.
- After every event in every page test, the bowls and the pencil suit the dish, and Aunt Ida's words
  only show in a game that has her help noted.
- Each of the three questions says what it will cost. A second key press declines it, and a change
  in another tab closes it. A double click never agrees to a trip or to taking a tasting back.
- "Use less", the shop and "Take it back" are disabled when they should be, and "Use less" says how
  many handfuls it spared. Only the latest tasting can be taken back, and its pair goes back in the
  bowls. A trip leaves the bowls alone.
- The pencil is kept, and is never carried into another game, whether that's started here or in
  another tab. No key, double click or double tap changes it as the card opens.
- Changing a bowl leaves the chart still, and a ring lands where it's taken, in random games at
  widths from 360 to 1400. Nothing that's said under the bowls is longer than the room kept for it.
- The kitchen is in view at 390 by 844 with a mouse or a touch screen, and at 1280 by 800 with a
  mouse. Each dialog's beginning and warning are in view on screens from 568 by 320 up. The phone's
  sheet is measured only with a mouse. Touch is emulated, and no real phone has been tried. With
  wider fonts, the kitchen may need more height.

Saving is only tested too:

- A fair game is read back as it was. One is dropped, and owned up to, if it has a false verdict, a
  wasted tasting, too large a batch, a jar that was ever overdrawn, a forbidden trip or a ruled-out
  card.
- The game and each best score are kept even if another of them can't be read. Her recipe is chosen
  afresh if the saved game goes.
- Two tabs share one game, and one that has fallen behind says so and catches up.

The animations have no tests. Nor has the speed of "Use less", which was timed by hand in Chromium:
the slowest of 52 pudding pairs took 0.2 seconds.

## The code

It's all in site/src. A view's styles are in the .css file of the same name, and the shared colors
are in site/style.css.

| Files | What they have |
|-|-|
| `recipe`, `tasting`, `dish`, `pantry`, `game`, `lesson`, `progress` | The rules, with no vars or views |
| `advice`, `thrift` | Aunt Ida's search, and "Use less" with the pantry's warning |
| `layout`, `words`, `kitchen_words` | The chart's geometry, shared phrases, and what's said under the bowls |
| `play`, `read_save`, `secret` | The game in hand, reading it back from storage, and choosing her recipe |
| `moves`, `question` | What each move does on the page, and the three questions that come first |
| `bowls`, `pencil` | What's in the bowls and on the card, which isn't saved |
| `kitchen`, `scene`, `grandfather`, `mixer`, `scoops` | The views for mixing and tasting |
| `chart`, `trays`, `sheet`, `notebook`, `batch` | The chart, the phone's sheet, and the tastings and trips so far |
| `draft`, `card`, `review` | The card in pencil and in ink, and the ranking of the tastings |
| `app`, `menu`, `help` | The frame, its dialogs, and the claims on every handler |

Most tests are in the .tests file that's named for what they test. These have no .stet file:

| Files | What they have |
|-|-|
| `samples`, `drawn` | The recipes, pairs and games that tests start from, and random ones |
| `helpers` | `open_game`, the screens, and the steps that play on the page and read it back |
| `aunt`, `use_less`, `notices` | Tests of those three parts of the kitchen |
| `saves` | Tests of old, forged and damaged saves |
| `fit` | Tests of whether things fit, are in view and hold still |

The page uses Stet's look, icons, dialogs, sheet and toasts, and leaves these parts:

- extra/data_table, since the notebook is a row of pictures and the review a bar chart. Each has one
  fixed order, and nothing to sort or filter.
- extra/zoomable, since the chart always fits, and dragging on it moves a bowl.
- widgets/tooltips, since one line under the chart reads out any dot, for a finger too, and covers
  none of them.
