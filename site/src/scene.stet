// The kitchen table, where Grandfather tastes and points.
import ./bowls
import ./grandfather { Grandfather, Pose }
import ./moves
import ./play
import ./recipe { Ingredient, Recipe }
import ./tasting { Bowl, Verdict }

// This is the longest thing that he says.
const offer = "“Bake me two, and I’ll tell you which is more like hers.”"

live pose = current_pose()

fn current_pose() -> Pose {
  if play.game.is_won() { return :moved }
  if play.game.card is not none { return :wistful }
  if moves.bake.running { :tasting } else { pose_for(bowls.verdict) }
}

table pose_for(verdict: Verdict?) -> Pose {
  none        => :waiting
  some(:blue) => :left
  some(:red)  => :right
  some(:tie)  => :shrugging
}

fn caption() -> Text {
  match @pose {
    :tasting => "He tries one, and then the other…"
    :left => "“The blue one. That’s more like hers.”"
    :right => "“The red one. That’s more like hers.”"
    :shrugging => "“I can’t choose. One’s as near as the other.”"
    :moved => "“Oh. That’s hers. That’s just how she made it.”"
    :wistful => "“It’s very good, my dear. But it isn’t quite hers.”"
    :waiting if play.game.tastings.is_empty() => offer
    :waiting => "“Take your time. She always did.”"
  }
}

pub view Scene() {
  live is_baked = @pose != :waiting

  <figure class="scene">
    <svg viewBox="0 0 560 220" role="img" aria-label="Grandfather, at a table with two bowls">
      <Room/>
      <g transform="translate(280 184)"><Grandfather pose={@pose}/></g>
      <g transform="translate(76 208)"><MixingBowl bowl={:blue} is_baked={@is_baked}/></g>
      <g transform="translate(484 208)"><MixingBowl bowl={:red} is_baked={@is_baked}/></g>
    </svg>
    <figcaption data-longest={offer}><p role="status">{caption()}</p></figcaption>
  </figure>
}

view Room() {
  <rect class="wall" width="560" height="220"/>
  for stripe in 0..20 {
    <rect class="stripe" x={stripe * 28 + 9} width="10" height="184"/>
  }
  <g transform="translate(96 14)">
    <rect class="sky" width="92" height="80"/>
    <circle class="sun" cx="68" cy="22" r="9"/>
    <path class="hill" d="M0 62 Q26 44 52 60 T92 54 V80 H0 Z"/>
    <path class="sash" d="M0 0 H92 V80 H0 Z M46 0 V80 M0 40 H92 M-7 82 H99"/>
  </g>
  <Portrait/>
  <rect class="tabletop" y="184" width="560" height="36"/>
}

view Portrait() {
  <g transform="translate(410 60) rotate(3)">
    <path class="cord" d="M-14 -34 L0 -50 L14 -34"/>
    <ellipse class="mount" rx="30" ry="37"/>
    <path class="dress" d="M-21 26 Q-18 10 0 10 Q18 10 21 26 Q0 46 -21 26 Z"/>
    <circle class="bun" cy="-22" r="7"/>
    <circle class="bun" cy="-6" r="14"/>
    <path class="face" d="M-11 -3 Q-4 -6 0 -13 Q4 -6 11 -3 Q11 12 0 12 Q-11 12 -11 -3 Z"/>
    <path class="cord" d="M-7 0 q2 -2.5 4 0 M3 0 q2 -2.5 4 0 M-3.5 5.5 q3.5 3 7 0"/>
    <ellipse class="gilt" rx="30" ry="37"/>
  </g>
}

view MixingBowl(bowl: Bowl, is_baked: Bool) {
  live batch = play.game.card else bowls.pair.batch(bowl)

  <g class="bowl {bowl.name}">
    <ellipse class="shadow" rx="46" ry="5"/>
    if is_baked {
      <Crust batch={@batch}/>
    } else {
      <Heaps batch={@batch}/>
    }
    <path class="glaze" d="M-60 -46 H60 C58 -18 42 -6 26 -4 V0 H-26 V-4 C-42 -6 -58 -18 -60 -46 Z"/>
    <path class="band" d="M-58.5 -37 H58.5 L56.2 -30 H-56.2 Z M-52.5 -23 H52.5 L47 -16 H-47 Z"/>
    <rect class="glaze" x="-63" y="-49" width="126" height="6" rx="3"/>
  </g>
}

view Heaps(batch: Recipe) {
  for i, ingredient in Ingredient.all key i {
    <g transform="translate({i * 27 - 40} -45)">
      <path
        class="heap food-{ingredient.name}"
        d="M-18 0 C-12 -6 -9 -10 0 -10 S12 -6 18 0 Z"
        style.scale="1 {F64(batch.amount(ingredient)) * 0.75 + 0.7}"
      />
    </g>
  }
}

// More of the base makes it rise, more sugar browns it, and each handful of fruit shows.
view Crust(batch: Recipe) {
  live top = -62 - batch.base * 4
  fruit_spots = [(-6, -57), (24, -55), (-32, -54), (9, -61), (41, -52), (-19, -60)]

  <g class="baked">
    for x in [-22, 0, 22] {
      <path class="steam" d="M{x} {@top - 4} q-6 -7 0 -14 t0 -14"/>
    }
    <path
      class="crust"
      d="M-58 -46 C-52 {@top} -20 {@top} 0 {@top} S52 {@top} 58 -46 Z"
      fill="hsl(34 {56 + batch.rich * 4}% {69 - batch.sweet * 4}%)"
    />
    for i, (x, y) in fruit_spots key i {
      if i < batch.fruit { <ellipse class="morsel" cx={x} cy={y} rx="5" ry="3.2"/> }
    }
  </g>
}
