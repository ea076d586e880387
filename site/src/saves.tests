// Saves that the page didn't write. They're spelled out here, since the page's own types refuse
// some of them.

// Each tree is a column, a row, a size and a sway.
pub fn entry(title: Str, side: Int, trees: [(Int, Int, Int, Text)]) -> Text {
  written = trees.map(((x, y, size, sway)) => {
    "\{\"trunk\":\{\"x\":{x},\"y\":{y}\},\"size\":{size},\"sway\":\"{sway}\"\}"
  })

  grove = "\{\"side\":{side},\"trees\":[{written.join(",")}]\}"
  "\"{title}\":\{\"grove\":{grove},\"crowns\":[],\"was_solved\":false\}"
}

pub fn at_first_light(entries: [Text]) -> Text {
  `{"place":{"trail":0},"entries":{` + entries.join(",") + `}}`
}
