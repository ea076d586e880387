// Gathers collisions into the warnings that the page gives.
import ./collisions { Collision, Weather }
import ./crown { Crown }

// All that's wrong between two crowns in one weather.
pub data Warning {
  weather: Weather,
  first: Int,
  second: Int,
  is_overlap: Bool,
  collisions: List<Collision>,
}

pub fn find(crowns: [Crown]) -> List<Warning> {
  groups = collisions.find(crowns).group_by(it => (it.weather, it.first.owner, it.second.owner))
  groups.map((key, group) => {
    (weather, first, second) = key
    Warning {
      weather,
      first,
      second,
      is_overlap: group.any(it => it.is_overlap(crowns)),
      collisions: group,
    }
  })
}
