// A mix-up as a ring of travelers. Each arrow is the way that a bag has to go to get home, so a
// chain that doesn't close has a gap.
import math
import ../../src/mix_ups { Leg, MixUp, Party }

const dot_radius = 27.0

data Point { x: F64, y: F64 }

// The travelers sit at seats 0, 1, 2 and so on, clockwise. A fraction is a place between two.
data Ring { radius: F64, seats: Int }

fn Ring.degrees(self, seat: F64) -> F64 {
  first_seat = if @seats == 2 { 180.0 } else { 270.0 }
  first_seat + 360.0 * seat / F64(@seats)
}

fn Ring.point(self, seat: F64) -> Point {
  radians = @degrees(seat) * math.pi / 180.0
  Point { x: @radius * radians.cos(), y: @radius * radians.sin() }
}

// How much of the way from one seat to the next a length is.
fn Ring.share(self, length: F64) -> F64 { length * F64(@seats) / (2.0 * math.pi * @radius) }

pub view MixUpRing(mix_up: MixUp, parties: List<Party>) {
  live ring = Ring { radius: max(72.0, 22.0 * F64(parties.size)), seats: parties.size }
  live reach = @ring.radius + dot_radius + 3.0

  // The list beside this says the same in words.
  <svg viewBox="{-@reach} {-@reach} {2.0 * @reach} {2.0 * @reach}" aria-hidden="true">
    for seat, leg in mix_up.legs key seat { <Arrow ring={@ring} seat={F64(seat)} leg={leg}/> }
    for seat, traveler in parties key seat {
      at = @ring.point(F64(seat))
      <g class="traveler" class.you={traveler is :you} class.desk={traveler is :desk}>
        <circle cx={at.x} cy={at.y} r={dot_radius}/>
        <text x={at.x} y={at.y}>{short_name(traveler)}</text>
      </g>
    }
  </svg>
}

view Arrow(ring: Ring, seat: F64, leg: Leg) {
  live last = seat + 1.0 - ring.share(dot_radius + 11.0)
  live (start, middle, end) =
    (ring.point(seat + ring.share(dot_radius + 4.0)), ring.point(seat + 0.5), ring.point(@last))

  <g class="arrow {leg.stage.name}">
    <path d="M {@start.x} {@start.y} A {ring.radius} {ring.radius} 0 0 1 {@end.x} {@end.y}"/>
    <polygon
      points="-6,-1 6,-1 0,9"
      transform="translate({@end.x} {@end.y}) rotate({ring.degrees(@last)})"
    />
    if leg.bag is some(bag) {
      <g class="bag" transform="translate({@middle.x} {@middle.y})">
        <circle r="17"/>
        <rect class="handle" x="-4" y="-13" width="8" height="8" rx="2"/>
        <rect x="-9" y="-9" width="18" height="22" rx="3" fill={bag.color.paint}/>
      </g>
    }
  </g>
}

// What fits in a dot.
fn short_name(traveler: Party) -> Text {
  match traveler {
    :you => "You"
    :unnamed(number) => "{number}"
    :someone => "?"
    :desk => "Desk"
    :named(name) => {
      first = name.words().list().first() else ""
      if first.char_count() <= 6 { first } else { "{first.first_bytes(4)}…" }
    }
  }
}
