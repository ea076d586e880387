// What's beside the picture: the count for each tree, and the latest news.
import ./game
import ./picture/species
import ./words

pub view Tally() {
  <ul class="tally" aria-label="Trees">
    for owner, crown in game.canopy.crowns key owner {
      kind = species.of(owner)
      <li class.full={crown.is_full()} class.chosen={game.chosen == owner}>
        <span
          class="swatch"
          style.background-color="hsl({kind.hue} {kind.saturation}% {kind.lightness + 6.0}%)"
        ></span>
        <span class="name">"{kind.name} "</span>
        <span class="count">"{crown.cells.size}/{crown.tree.size} {crown.tree.sway.arrow}"</span>
      </li>
    }
  </ul>
}

pub view News() {
  <div class="news" role="status">
    if game.is_solved {
      <p class="triumph">"Every crown keeps its distance, in calm and in wind."</p>
    } else if game.refusal is some(refusal) {
      <p>{refusal}</p>
    } else if game.current_warnings.is_empty() {
      <p>{words.progress(game.canopy)}</p>
    }
    for i, warning in game.current_warnings key i {
      <p class="collision in-{warning.weather.name}">
        <strong>"In {warning.weather.name}"</strong>
        " {words.collision(warning)}"
      </p>
    }
  </div>
}
