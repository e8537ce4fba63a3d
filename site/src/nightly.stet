// A new street for every date. It borrows the skyline of one of the twelve, whose lines of sight
// are known to be fair, and moves different people in.
import random { Rng }
import time { Date }
import ./level { Level }
import ./levels { levels }
import ./sight { Area, Point, notch_count }
import ./street { House, Obstacle, Street, Transmitter, Voice }

// With five houses, the solver can try many streets before anyone notices a wait.
const house_count = 5
const easiest_par = 5
const hardest_par = 8

const first_names: List<Text> = [
  "Baird", "Marconi", "Yagi", "Test Card", "Offside", "Penalty", "Crossbar", "Nutmeg", "Rosette",
  "Dipole", "Half-time", "Turnstile", "Valve",
]

const last_names: List<Text> = ["Street", "Terrace", "Row", "Lane", "Close", "Mews", "Rise"]

// Most people have an ordinary voice.
const voices: List<Voice> = [:ordinary, :ordinary, :ordinary, :ordinary, :whisper, :megaphone]

pub fn level_for(night: Date) -> Level {
  claim 5 <= result.par <= 8

  var rng = random.new(night.day_number())
  name = "{one_of(first_names, edit rng)} {one_of(last_names, edit rng)}"
  story = "There's a new street every night, and it's the same one for everybody."
  loop {
    level = Level.solved(name, story, random_street(edit rng)) else continue
    if easiest_par <= level.par <= hardest_par { return level }
  }
}

fn random_street(edit rng: Rng) -> Street {
  skylines = levels.filter(level => level.street.houses.size == house_count)
  var street = one_of(skylines, edit rng).street
  if rng.chance(0.5) { street = mirrored(street) }
  houses = street.houses.map(house => House {
    ..house,
    facing: if rng.chance(0.5) { :away } else { :toward },
    start: rng.below(notch_count),
    voice: one_of(voices, edit rng),
  })

  Street { ..street, houses }
}

fn mirrored(street: Street) -> Street {
  width = street.width()
  Street {
    houses: street.houses.reversed(),
    transmitters: street.transmitters.map(it => {
      Transmitter { ..it, lamp: Point { x: width - it.lamp.x, y: it.lamp.y } }
    }),
    obstacles: street.obstacles.map(it => {
      area = Area { ..it.area, left: width - it.area.right, right: width - it.area.left }
      Obstacle { ..it, area }
    }),
  }
}

fn one_of<T: Copy>(choices: [T], edit rng: Rng) -> T {
  rng.choice(choices) else panic("there's nothing to choose from")
}
