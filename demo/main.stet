// Asks how soon a telescope in Chile can be on each of some bright stars, and then shows the
// quickest of those moves.

import slew { Axis, Circle, Mount, Move, Patch, Planner, Pointing, Rectangle }

const latitude = -30.2
const sidereal_time = 105.0  // The right ascension that's on the meridian now.

const mount = Mount {
  azimuth: Axis { low: -270.0, high: 270.0, max_speed: 4.0, max_acceleration: 2.0, max_jerk: 2.0 },
  elevation: Axis { low: 15.0, high: 86.5, max_speed: 2.0, max_acceleration: 1.0, max_jerk: 2.0 },
  ticks_per_second: 1000.0,
}

const forbidden: List<Patch> = [
  :circle(Circle { azimuth: 0.0, elevation: 35.0, radius: 8.0 }),  // The Moon.
  // A mast.
  :rectangle(Rectangle { from_azimuth: 140.0, to_azimuth: 160.0, low: 0.0, high: 30.0 }),
]

data Star { name: Text, right_ascension: F64, declination: F64 }

const stars: List<Star> = [
  Star { name: "Achernar", right_ascension: 24.43, declination: -57.24 },
  Star { name: "Acrux", right_ascension: 186.65, declination: -63.10 },
  Star { name: "Aldebaran", right_ascension: 68.98, declination: 16.51 },
  Star { name: "Canopus", right_ascension: 95.99, declination: -52.70 },
  Star { name: "Pollux", right_ascension: 116.33, declination: 28.03 },
  Star { name: "Procyon", right_ascension: 114.83, declination: 5.22 },
  Star { name: "Regulus", right_ascension: 152.09, declination: 11.97 },
  Star { name: "Sirius", right_ascension: 101.29, declination: -16.72 },
  Star { name: "Vega", right_ascension: 279.23, declination: 38.78 },
]

fn target_for(star: Star) -> Pointing {
  slew.star_target(latitude, star.declination, sidereal_time - star.right_ascension)
    else panic("the catalog is valid")
}

fn show_steps(move: Move) {
  Console.print(" tick  azimuth   speed  elevation   speed")
  for part in 0..=8 {
    tick = move.ticks * part / 8
    (azimuth, elevation) = (move.at(tick).azimuth, move.at(tick).elevation)
    numbers = [
      (azimuth.position, 9),
      (azimuth.speed, 8),
      (elevation.position, 11),
      (elevation.speed, 8),
    ]
    columns = numbers.map(((number, width)) => number.to_fixed(3).pad_start(width))
    Console.print("{tick}".pad_start(5) + columns.join(""))
  }
}

fn main() {
  start = Pointing { azimuth: -100.0, elevation: 50.0 }
  outcomes = Planner(mount, forbidden).plan(start, stars.map(target_for))

  var moves = List<Move>()
  for index, outcome in outcomes {
    name = stars[index].name.pad_end(10)
    match outcome {
      :move(move) => {
        end = move.end().azimuth.to_fixed(1)
        Console.print("{name} {move.seconds().to_fixed(3)} s, {move.turn.name} to azimuth {end}")
        moves.push(move)
      }
      :refused(why) => Console.print("{name} no move: {why}")
    }
  }

  if moves.min_by(move => move.ticks) is some(quickest) {
    Console.print("\nThe quickest move:")
    show_steps(quickest)
  }
}
