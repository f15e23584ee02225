// A slow model of the chosen part of a catalog, which uses none of the program's code.
import ./shop { id_in }

// Each id that a choice names, and its option.
pub type Picks = Map<Text, Text>

// The id, its parent, and so on up to the top level.
pub fn way_up(id: Str, lines: [Text]) -> List<Text> {
  line = lines.first_where(line => id_in(line) == id) else return []
  [Text(id)] + way_up(line.words().list()[2], lines)
}

pub fn chosen_lines(picks: Picks, full: [Text]) -> List<Text> {
  shown = full.flat_map(line => {
    way = way_up(id_in(line), full)
    is_in = match way.first_where(id => picks.has(id)) {
      some(id) => picks[id] == "--only"
      none => not picks.values().has("--only")
    }

    if is_in { way } else { List<Text>() }
  })

  full.filter(line => shown.has(id_in(line)))
}
