// Shows that the room in a form grows with the level.

part of form

pub proof fn room_grows(sections: [Section], low: Int, high: Int) {
  claim if low <= high { room_below(sections, low) <= room_below(sections, high) }
}

pub proof fn has_room_at(sections: [Section], level: Int) {
  require any section in sections { section.bottom <= level < section.top }

  claim room_below(sections, level) < room_below(sections, level + 1)
}
