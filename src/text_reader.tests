// Reads a floor's text back as a user would. It shares no code with the generator, and panics at
// anything that README.md doesn't describe.

pub data Spot { x: Int, y: Int }

pub data ListedZone {
  capacity: Int,
  cells: List<Spot>,
  stations: List<Text>,
  is_sealed: Bool,
  is_narrow: Bool,
}

pub data Listed {
  options: Map<Text, Text> = Map(),
  marks: Map<Spot, u8> = Map(),
  stations: Map<Text, Spot> = Map(),
  cleared: List<Spot> = [],
  zones: List<ListedZone> = [],
}

pub fn number_in(word: Str) -> Int { word.to_int() else panic("not a number: {word}") }

fn spot_in(word: Str) -> Spot {
  (x, some(y)) = word.cut(',') else panic("not a cell: {word}")
  Spot { x: number_in(x), y: number_in(y) }
}

pub fn read_back(text: Str) -> Listed {
  var listed = Listed {}
  for index, line in text.lines() {
    words = line.words().list()
    match words {
      ["floor", ..] if index == 0 => for pair in words[1..].chunks(2) {
        listed.options[pair[0]] = pair[1]
      }
      ["row", marks] => for x, mark in marks.bytes { listed.marks[Spot { x, y: index - 1 }] = mark }
      ["station", name, kind, "at", cell] => {
        if (name[0], kind) is not ('P', "picking") | ('C', "charging") {
          panic("wrong kind: {line}")
        }

        if listed.stations.has(name) { panic("listed twice: {line}") }
        listed.stations[name] = spot_in(cell)
      }
      ["cleared", cell] => listed.cleared.push(spot_in(cell))
      ["zone", number, "capacity", capacity, "cells", ..] => {
        if number_in(number) != listed.zones.size + 1 { panic("out of order: {line}") }
        listed.zones.push(zone_in(number_in(capacity), words[5..].join(" ")))
      }
      else => panic("unknown line: {line}")
    }
  }

  listed
}

// `rest` is what follows the word "cells".
fn zone_in(capacity: Int, rest: Str) -> ListedZone {
  (cells, names) = rest.trim_suffix(" narrow").trim_suffix(" sealed").cut_text(" stations ")
  ListedZone {
    capacity,
    cells: cells.words().map(word => spot_in(word)),
    stations: (names else "").words().map(word => "{word}"),
    is_sealed: rest.trim_suffix(" narrow").ends_with(" sealed"),
    is_narrow: rest.ends_with(" narrow"),
  }
}

pub fn Listed.marked(self, wanted: Str) -> Set<Spot> {
  Set.of(@marks.keys().filter(spot => wanted.has(@marks[spot])))
}

pub fn around(spot: Spot) -> List<Spot> {
  [(1, 0), (-1, 0), (0, 1), (0, -1)].map(((x, y)) => Spot { x: spot.x + x, y: spot.y + y })
}
