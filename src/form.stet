// The shape of the form, which turns heights into volumes and back.

part proofs/form

import ./units { Height, Length, Volume }

// A box-shaped part of the form. Sections may be stacked or side by side, and fill to one level.
// One that ends below the top of the form has to be closed there, by another section or a lid.
pub data Section { bottom: Height, top: Height, length: Length, thickness: Length }

// The volume that the form holds when it's filled to `level`.
pub spec fn room_below(sections: [Section], level: Int) -> Int {
  sections.sum(each => each.length * each.thickness * max(0, min(level, each.top) - each.bottom))
}

pub fn height(sections: [Section]) -> Height {
  claim every section in sections { section.top <= result }
  claim result == 0 or any section in sections { section.top == result }

  var highest: Height = 0
  for section in sections { highest = max(highest, section.top) }
  highest
}

// It's an i128 because there's no limit on the number of sections.
pub fn volume_below(sections: [Section], level: Height) -> i128 {
  claim result == room_below(sections, level)

  var volume: i128 = 0
  for section in sections {
    depth = min(level, section.top) - section.bottom
    if depth > 0 { volume += section.length * section.thickness * depth }
  }

  volume
}

// The lowest level with room for `volume` below it, or else the top of the form.
pub spec fn lowest_level_for(sections: [Section], volume: Int) -> Int {
  opaque

  claim 0 <= result <= height(sections)
  claim result == height(sections) or volume <= room_below(sections, result)
  claim every level in 0..result { room_below(sections, level) < volume }

  for level in 0..height(sections) {
    if volume <= room_below(sections, level) { return level }
  }

  height(sections)
}

// Returns the level that a volume of concrete fills the form to, rounded up to a millimeter.
pub fn level_of(sections: [Section], volume: Volume) -> Height {
  proved require volume <= room_below(sections, height(sections))

  claim result <= height(sections)
  claim volume <= room_below(sections, result)
  claim result == 0 or room_below(sections, result - 1) < volume
  claim result == lowest_level_for(sections, volume) by {
    room_grows(sections, lowest_level_for(sections, volume), result - 1)
  }

  var low: Height = 0, high = height(sections)
  while low < high {
    middle = (low + high) / 2
    if volume_below(sections, middle) < volume { low = middle + 1 } else { high = middle }
  }

  high
}
