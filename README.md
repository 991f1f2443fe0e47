# Which Is More Like Hers

Grandmother measured everything in handfuls and wrote nothing down. Recover her recipe by baking two
batches at a time, and hearing only which one Grandfather finds closer.

1. **Mix** a blue bowl and a red bowl, by picking handfuls or by dragging their rings on the chart.
2. **Look at the chart.** Each dot is a recipe, colored by what he'd say if it were hers.
3. **Bake both.** His verdict cuts away the other colors, and the pantry runs lower.
4. **Write the card** when you're ready. The page writes it out, corrects it if need be, and ranks
   your tastings by how much they taught.

There are three dishes, with 256, 625 and 1,296 possible recipes. If you're stuck, Aunt Ida will
suggest a pair. The game and your best scores are kept in the browser.

It's written in Stet, whose pages are experimental, and it has only been tried in Chromium. Running
it needs Node 22.15 or later.

    stet run --watch                    # serves it at http://127.0.0.1:8080
    stet prove --thorough               # proves the claims
    stet test --thorough --scripts      # runs the tests, some of them in Chromium
    stet release                        # writes the site to site/dist

## The rules

From the brief:

- Recipes are whole numbers of handfuls, and the pantry never goes below zero.
- Grandfather always picks the batch closer to one fixed recipe, and admits a tie.
- The chart never rules out the true recipe.

Where the brief was silent, this page decided:

- Closer means the smaller straight-line distance over the four amounts. Being off by one in three
  things is closer than being off by two in one.
- A batch has at least one handful of everything, and no more than the dish allows: 4, 5 or 6.
- A pair whose verdict is already certain isn't baked, so no tasting is wasted.
- A tasting taught more if it ruled out a larger *share* of the recipes that were left.
- There's one card to a game, and it can't be given a recipe that's been ruled out.
- A best score counts only a recipe that was narrowed down to one, without Aunt Ida.

## What's proved

These hold for every game, by the claims in `recipe`, `tasting`, `game` and `lesson` in site/src.

- Every amount in a recipe is a whole number from 1 to 6.
- The pantry starts full, falls by just what the two bowls hold, and never goes below zero.
- A pair is baked exactly when the card is unwritten, both batches suit the dish, the pantry has
  enough and the verdict is in doubt. A pair that's refused changes nothing.
- He picks the closer batch, calls a tie just when they're equally close, and favors neither bowl.
- Every verdict in a game agrees with her recipe, and neither tasting nor writing the card changes
  that recipe.
- The chart has exactly the dish's recipes that fit every verdict so far. Hers is always one of
  them, so if just one is left, it's hers.
- A card that's written can't be changed, and a game is won just when the card has her recipe.
- The forecast counts the chart's recipes that would get each verdict.
- The ranking has each tasting once, with the chart's size before and after it. None of them comes
  straight after one that ruled out a smaller share.

## What's only tested

- That the chart lists no recipe twice, which its counts rely on.
- That the pantry is always enough. A test follows Aunt Ida's advice down every verdict, and she
  finds all 2,177 recipes, in at most 6, 7 or 8 tastings by the dish. A careless player can still
  run out, and she may then miss a pair that would help. That her pair can be baked is checked on
  every call.
- All that the page draws and says, and all that its controls do: the dots, cuts, jars, notebook,
  card, percentages and distances, dragging, best scores, and refusing a ruled-out card.
- Saving. A saved game with a false verdict or an overdrawn pantry is dropped, and two tabs share
  one game.

Her recipe is in the browser's storage, so anyone who wants to peek can. The animations have no
tests.

## The code

| In site/src | What it has |
|-|-|
| `recipe`, `tasting`, `dish`, `game`, `lesson` | The rules, with no vars or views |
| `advice`, `layout`, `words` | Aunt Ida's search, the chart's geometry, and shared phrases |
| `play` | The page's state, and saving it |
| `kitchen`, `scene`, `grandfather`, `mixer`, `scoops` | Mixing and tasting |
| `chart`, `trays`, `notebook`, `batch` | The chart, and the tastings so far |
| `draft`, `card`, `review` | Committing, and the last screen |
| `app`, `menu`, `help` | The frame and its dialogs |

It uses Stet's look, icons, dialogs and toasts, and leaves these parts:

- extra/data_table, since the notebook is a row of pictures and the review a bar chart. Each has one
  fixed order, and nothing to sort or filter.
- extra/zoomable, since the chart always fits, and dragging on it moves a bowl.
- widgets/tooltips, since one line under the chart reads out any dot, for a finger too, and covers
  none of them.
