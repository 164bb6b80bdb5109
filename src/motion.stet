// Slides weights along the counter until they've all stopped.
//
// Drag is steady from one event to the next, so the glasses get there in a single step. An event is
// a glass stopping, meeting another, crossing the edge of the water or falling off the end.
//
// Positions are those of a glass's middle, measured from the fountain. Every list of glasses is in
// the order that they were slid, so the farthest comes first.
part motion/body, motion/knocks, motion/drag, motion/events, motion/coasting

import ./collision { Ounces, collide, energy, passes_motion_on }

// These are in inches.
pub const counter_length = 64
pub const glass_width = 3

// A wet patch covers the inch marks from `first` to `last`, including both.
pub data Patch { first: Int, last: Int }

pub data Standing { weight: Ounces, position: Int }

pub fn is_wet(wet: [Patch], position: Int) -> Bool {
  wet.any(patch => patch.first <= position <= patch.last)
}

// Slides a glass from the fountain, hard enough to go `distance` inches on a dry and empty counter.
// Returns the inch mark where each glass stops, with the new one last. A glass that stops beyond
// `counter_length` has fallen off.
pub fn slide(standing: [Standing], weight: Ounces, distance: Size, wet: [Patch]) -> List<Int> {
  require every glass in standing { glass.position >= glass_width }
  require every behind in 0..standing.size {
    every ahead in 0..behind {
      standing[behind].position + glass_width <= standing[ahead].position
    }
  }

  claim terminates
  claim result.size == standing.size + 1
  claim every behind in 0..result.size {
    every ahead in 0..behind {
      result[ahead] > counter_length or result[behind] + glass_width <= result[ahead]
    }
  }

  // Every glass is slowed by the counter as it is, with all of its water.
  claim before advance_line(line, drags, _) { last drags_on(line, wet) returned drags }

  // Only glasses that meet are knocked, and none moves on until they all have been.
  claim before knock(line, behind) { are_meeting(line, behind) }
  claim before advance_line(line, _, _) {
    every behind in 0..line.size { not are_meeting(line, behind) }
  }

  var bodies = standing.map(glass => Body.on(glass.position, glass.weight))
  bodies.push(Body { ..Body.on(0, weight), speed: speed_to_go(distance) })

  while bodies.any(body => body.speed != 0) {
    decreases total_energy(bodies)

    if next_knock(bodies) is some(behind) {
      knock(edit bodies, behind)
    } else {
      drags = drags_on(bodies, wet)
      advance_line(edit bodies, drags, ticks_to_next_event(bodies, drags, wet))
    }
  }

  bodies.map(body => body.mark)
}
