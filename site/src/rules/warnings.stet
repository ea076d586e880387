// Gathers collisions into the warnings that the page gives.
import ./collisions { Collision, Weather, is_real }
import ./crown { Crown }

// All that's wrong between two crowns in one weather.
pub data Warning {
  weather: Weather,
  first: Int,
  second: Int,
  is_overlap: Bool,
  collisions: List<Collision>,
}

pub fn find(crowns: [Crown]) -> List<Warning> {
  // A warning has a real collision behind it, and names that one's weather and crowns.
  claim every warning in result {
    not warning.collisions.is_empty() and every it in warning.collisions {
      is_real(crowns, it)
        and it.weather == warning.weather
        and it.first.owner == warning.first
        and it.second.owner == warning.second
    }
  }

  claim every it: Collision {
    if is_real(crowns, it) {
      any warning in result { warning.collisions.has(it) }
    }
  }

  groups = collisions.find(crowns).group_by(it => (it.weather, it.first.owner, it.second.owner))
  groups.map((key, group) => {
    (weather, first, second) = key
    Warning {
      weather,
      first,
      second,
      is_overlap: group.any(it => it.is_overlap(crowns)),
      collisions: group,
    }
  })
}
