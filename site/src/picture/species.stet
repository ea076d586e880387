// Each tree of a grove is of a different kind, so that the page can point one out by name.
import ./foliage { Tint }

pub table Species | hue: F64 | saturation: F64 | lightness: F64 {
  oak             | 100.0    | 48.0            | 35.0
  ginkgo          | 46.0     | 84.0            | 47.0
  pine            | 165.0    | 48.0            | 28.0
  maple           | 19.0     | 74.0            | 46.0
  birch           | 72.0     | 58.0            | 45.0
  cherry          | 342.0    | 58.0            | 67.0
  willow          | 138.0    | 26.0            | 52.0
  plum            | 322.0    | 34.0            | 34.0
}

pub fn of(owner: Int) -> Species { Species.all[owner % Species.all.size] }

pub fn Species.tint(self) -> Tint {
  Tint { hue: @hue, saturation: @saturation, lightness: @lightness }
}
