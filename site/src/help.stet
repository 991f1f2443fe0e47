import widgets/dialog

pub view Help(on.close) {
  <dialog.Dialog aria-label="How to play" on.close={on.close()}>
    <div class="stack">
      // The focus would otherwise start on the button, and scroll the help to its end.
      <h2 tabindex="-1" autofocus>"How to play"</h2>
      <ol>
        <li>
          <b>"Mix two bowls and bake them. "</b>
          "Grandfather points to the one that’s nearer her recipe, or admits a tie. "
          "He’s never wrong, and he never says why."
        </li>
        <li>
          <b>"Watch the chart. "</b>
          "Each dot is a recipe. Its tray gives two of the amounts, and its place on the tray gives "
          "the other two. His verdict keeps the dots of one color, and cuts away the rest."
        </li>
        <li>
          <b>"Mind the pantry. "</b>
          "Both bowls come out of the same jars, and each needs at least a handful of everything. "
          "Small batches can ask as much as large ones, and “Use less” finds them."
        </li>
        <li>
          <b>"Write the card "</b>
          "when one dot is left, or sooner if you feel lucky."
        </li>
      </ol>
      <p>
        "If you’re stuck, phone Aunt Ida, and she’ll fill the bowls for you. Your best score for a "
        "dish is the fewest tastings in which you’ve got down to one dot and written the card, and "
        "a game with her help doesn’t set one. Nor does one with a trip to the shop, which refills "
        "the jars up to three times, or with the notebook’s “Take it back”, which undoes your "
        "latest tasting once a game."
      </p>
      <h3>"Two things worth knowing"</h3>
      <p>
        "He goes by the amounts, and not by how near two dots look. Big mistakes count extra: being "
        "off by one handful in three things is nearer than being off by two handfuls in one."
      </p>
      <p>
        "A good tasting splits the chart three ways. Bowls that are the same, but for one having 1 "
        "sugar and the other 3, ask whether she used less than 2, exactly 2, or more."
      </p>
      <button class="primary" on.click={on.close()}>"Back to the kitchen"</button>
    </div>
  </dialog.Dialog>
}
