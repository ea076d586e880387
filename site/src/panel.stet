// What's beside the picture: the grove's name, the count for each tree, and the latest news.
import icons { Icon }
import ./double_clicks { visit_by_click }
import ./game
import ./guidance
import ./picture/species
import ./rules/journal { StopIndex }
import ./rules/trail
import ./shading
import ./words

pub view About() {
  <section class="about">
    match game.place {
      :trail(index) => {
        <hgroup>
          <p>"Grove {index + 1} of {trail.stops.size}"</p><h2>{game.place.title()}</h2>
        </hgroup>
        <p class="advice">{trail.stops[index].advice}</p>
      }
      :wild(_) => {
        <hgroup><p>"Off the trail"</p><h2>{game.place.title()}</h2></hgroup>
        <div class="wild">
          <p class="advice">
            "This grove was planted just for you. It has one solution, and needs no guessing."
          </p>
          // Once the grove is solved, the news has this button instead.
          if not game.is_solved {
            <button class="ghost" on.click={game.plant_another()}>"Plant another"</button>
          }
        </div>
      }
    }
  </section>
}

pub view Tally() {
  <ul class="tally" aria-label="Trees">
    for owner, crown in game.canopy.crowns key owner {
      kind = species.of(owner)
      <li class.full={crown.is_full()} class.chosen={game.chosen == owner}>
        <span
          class="swatch"
          style.background-color="hsl({kind.hue} {kind.saturation}% {kind.lightness + 6.0}%)"
        ></span>
        <span class="name">"{kind.name} "</span>
        <span class="count">"{crown.cells.size}/{crown.tree.size} {crown.tree.sway.arrow}"</span>
      </li>
    }
  </ul>
}

pub view News() {
  <div class="news" role="status">
    if game.is_solved {
      <p class="triumph">"Every crown keeps its distance, in calm and in wind."</p>
      <Onward/>
    } else if guidance.hint is some(hint) {
      <p class="hint">{words.hint(game.canopy, hint, guidance.reach)}</p>
    } else if shading.refusal is some(refusal) {
      <p>{refusal}</p>
    } else if game.is_decoy {
      <p>"This would stand in calm. Hold the wind to see what goes wrong."</p>
    } else if guidance.reach is some(reach) {
      <p>{words.room(game.canopy, reach)}</p>
    } else if game.current_warnings.is_empty() {
      <p>{words.progress(game.canopy)}</p>
    }
    for i, warning in game.current_warnings key i {
      <p class="collision in-{warning.weather.name}">
        <strong>"In {warning.weather.name}"</strong>
        " {words.collision(warning)}"
      </p>
    }
  </div>
}

view Onward() {
  match game.place {
    :trail(index) => if StopIndex.of(index + 1) is some(next) {
      <OnwardButton label="Next grove" on.click={visit_by_click(:trail(next), event)}/>
    } else {
      <OnwardButton label="Leave the trail" on.click={visit_by_click(:wild(:wildwood), event)}/>
    }
    :wild(_) => <OnwardButton label="Plant another" on.click={game.plant_another()}/>
  }
}

view OnwardButton(label: Str, ...button) {
  <button class="primary onward" ...>{label}<Icon name={icons.arrow_right}/></button>
}
