// What's beside the picture: the grove's name, the count for each tree, and the latest news.
import icons { Icon }
import ./game
import ./picture/species
import ./rules/journal { StopIndex }
import ./rules/trail
import ./words

pub view About() {
  <section class="about">
    match game.place {
      :trail(index) => {
        <hgroup>
          <p>"Grove {index + 1} of {trail.stops.size}"</p><h2>{game.place.title()}</h2>
        </hgroup>
        <p class="advice">{trail.stops[index].advice}</p>
      }
    }
  </section>
}

pub view Tally() {
  <ul class="tally" aria-label="Trees">
    for owner, crown in game.canopy.crowns key owner {
      kind = species.of(owner)
      <li class.full={crown.is_full()} class.chosen={game.chosen == owner}>
        <span
          class="swatch"
          style.background-color="hsl({kind.hue} {kind.saturation}% {kind.lightness + 6.0}%)"
        ></span>
        <span class="name">"{kind.name} "</span>
        <span class="count">"{crown.cells.size}/{crown.tree.size} {crown.tree.sway.arrow}"</span>
      </li>
    }
  </ul>
}

pub view News() {
  <div class="news" role="status">
    if game.is_solved {
      <p class="triumph">"Every crown keeps its distance, in calm and in wind."</p>
      <Onward/>
    } else if game.refusal is some(refusal) {
      <p>{refusal}</p>
    } else if game.current_warnings.is_empty() {
      <p>{words.progress(game.canopy)}</p>
    }
    for i, warning in game.current_warnings key i {
      <p class="collision in-{warning.weather.name}">
        <strong>"In {warning.weather.name}"</strong>
        " {words.collision(warning)}"
      </p>
    }
  </div>
}

view Onward() {
  if game.place is :trail(index) and StopIndex.of(index + 1) is some(next) {
    <button class="primary onward" on.click={game.visit(:trail(next))}>
      "Next grove"<Icon name={icons.arrow_right}/>
    </button>
  }
}
