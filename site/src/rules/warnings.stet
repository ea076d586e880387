// Gathers collisions into the warnings that the page gives.
import ./collisions { Collision, Leaf, Weather, coincide, is_real, overlap }
import ./crown { Crown }

// All that's wrong between two crowns in one weather.
pub data Warning {
  weather: Weather,
  first: Int,
  second: Int,
  is_overlap: Bool,
  collisions: List<Collision>,
}

pub fn find(crowns: [Crown]) -> List<Warning> {
  // A warning has a real collision behind it, and names that one's weather and crowns.
  claim every warning in result {
    not warning.collisions.is_empty() and every it in warning.collisions {
      is_real(crowns, it)
        and it.weather == warning.weather
        and it.first.owner == warning.first
        and it.second.owner == warning.second
    }
  }

  claim every it: Collision {
    if is_real(crowns, it) {
      any warning in result { warning.collisions.has(it) }
    }
  }

  // Two crowns get just one warning in each weather.
  claim result.all_distinct(warning => (warning.weather, warning.first, warning.second))

  // It says "overlap" if they overlap anywhere, even if they also share a side elsewhere.
  claim every warning in result {
    0 <= warning.first < warning.second < crowns.size
      and warning.is_overlap
        == overlap(warning.weather, crowns[warning.first], crowns[warning.second])
  }

  groups = collisions.find(crowns).group_by(it => (it.weather, it.first.owner, it.second.owner))
  groups.map((key, group) => {
    (weather, first, second) = key
    prove every a in crowns[first].cells {
      every b in crowns[second].cells {
        if coincide(weather, crowns[first].tree, a, crowns[second].tree, b) {
          group.has(Collision {
            weather,
            first: Leaf { owner: first, cell: a },
            second: Leaf { owner: second, cell: b },
          })
        }
      }
    }

    Warning {
      weather,
      first,
      second,
      is_overlap: group.any(it => it.is_overlap(crowns)),
      collisions: group,
    }
  })
}
