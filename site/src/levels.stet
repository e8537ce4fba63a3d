// The twelve streets, from the gentlest to the hardest.
import ./level { Level }
import ./sight { Area, Coordinate, Point }
import ./street { House, Landmark, Obstacle, Street, Transmitter, terrace_y }

data Design { name: Text, story: Text, par: Int, street: Street }

// The build solves each street, and stops if its par isn't the one that was meant. Stet notes that
// this is slow to work out, but it takes under a second and spares the page from doing it.
pub const levels: List<Level> = designs.map(design => {
  level = Level.solved(design.name, design.story, design.street)
    else panic("{design.name} can't be cleared")
  if level.par != design.par { panic("{design.name} takes {level.par} shouts") }
  level
})

fn building(landmark: Landmark, left: Coordinate) -> Obstacle {
  obstacle(landmark, left, terrace_y)
}

fn obstacle(landmark: Landmark, left: Coordinate, bottom: Coordinate) -> Obstacle {
  area = Area { left, top: bottom - landmark.height, right: left + landmark.width, bottom }
  Obstacle { landmark, area }
}

fn mast(name: Str, x: Coordinate, y: Coordinate) -> Transmitter {
  Transmitter { name, lamp: Point { x, y } }
}

const designs: List<Design> = [
  Design {
    name: "Kick-off Close",
    story: "Five minutes to kick-off, and nothing but snow. Pick a window and shout, until "
      + "every aerial sits on a green notch.",
    par: 2,
    street: Street {
      houses: [
        House { facing: :away, start: 3, aerial_y: 404 },
        House { facing: :away, start: 3, aerial_y: 392 },
        House { facing: :away, start: 2, aerial_y: 404 },
      ],
      transmitters: [mast("Beacon Hill", 490, 70)],
    },
  },
  Design {
    name: "Contrary Row",
    story: "The helper at No. 2 is facing you, so his left is your right. Watch the gloves: the "
      + "yellow one is always on the left hand.",
    par: 2,
    street: Street {
      houses: [
        House { facing: :away, start: 7, aerial_y: 404 },
        House { facing: :toward, start: 2, aerial_y: 416 },
        House { facing: :away, start: 6, aerial_y: 404 },
      ],
      transmitters: [mast("Beacon Hill", 380, 100)],
    },
  },
  Design {
    name: "Earshot Terrace",
    story: "A shout reaches your own roof and the ones next door. Choose your window, and you "
      + "choose who hears.",
    par: 3,
    street: Street {
      houses: [
        House { facing: :away, start: 7, aerial_y: 392 },
        House { facing: :toward, start: 3, aerial_y: 404 },
        House { facing: :toward, start: 3, aerial_y: 392 },
        House { facing: :away, start: 7, aerial_y: 404 },
      ],
      transmitters: [mast("Beacon Hill", 620, 100)],
    },
  },
  Design {
    name: "Hearsay Lane",
    story: "No. 2 has a picture and has shut its window. Its helper now passes shouts on to the "
      + "next roof. He still obeys them, too.",
    par: 3,
    street: Street {
      houses: [
        House { facing: :away, start: 2, aerial_y: 392 },
        House { facing: :away, start: 1, aerial_y: 416 },
        House { facing: :toward, start: 7, aerial_y: 404 },
        House { facing: :away, start: 0, aerial_y: 392 },
      ],
      transmitters: [mast("Beacon Hill", 470, 110)],
    },
  },
  Design {
    name: "Gasworks Street",
    story: "There are two transmitters, and either will do. But no signal gets through a "
      + "gasholder.",
    par: 4,
    street: Street {
      houses: [
        House { facing: :toward, start: 7, aerial_y: 416 },
        House { facing: :away, start: 1, aerial_y: 392 },
        House { facing: :away, start: 6, aerial_y: 416 },
        House { facing: :toward, start: 1, aerial_y: 392 },
      ],
      transmitters: [mast("Crow Moor", 90, 100), mast("Beacon Hill", 660, 90)],
      obstacles: [building(:gasholder, 368)],
    },
  },
  Design {
    name: "Vicarage Walk",
    story: "Gran at No. 3 won't raise her voice so near the church. Only her own roof can hear "
      + "her.",
    par: 4,
    street: Street {
      houses: [
        House { facing: :away, start: 6, aerial_y: 404 },
        House { facing: :toward, start: 1, aerial_y: 416 },
        House { facing: :away, start: 7, aerial_y: 392, voice: :whisper },
        House { facing: :toward, start: 3, aerial_y: 416 },
      ],
      transmitters: [mast("Crow Moor", 90, 80), mast("Beacon Hill", 620, 90)],
      obstacles: [building(:church, 394)],
    },
  },
  Design {
    name: "Parade Road",
    story: "The sergeant major at No. 2 has found his megaphone. It carries two doors each way, "
      + "like it or not.",
    par: 5,
    street: Street {
      houses: [
        House { facing: :toward, start: 7, aerial_y: 416 },
        House { facing: :toward, start: 5, aerial_y: 392, voice: :megaphone },
        House { facing: :away, start: 4, aerial_y: 416 },
        House { facing: :away, start: 4, aerial_y: 404 },
        House { facing: :toward, start: 5, aerial_y: 416 },
      ],
      transmitters: [mast("Crow Moor", 220, 70), mast("Beacon Hill", 710, 70)],
      obstacles: [building(:flats, 90)],
    },
  },
  Design {
    name: "Airship Avenue",
    story: "Two houses have a picture already. They may have to lose it before everyone can "
      + "have one.",
    par: 5,
    street: Street {
      houses: [
        House { facing: :away, start: 4, aerial_y: 404 },
        House { facing: :toward, start: 6, aerial_y: 416 },
        House { facing: :away, start: 1, aerial_y: 392 },
        House { facing: :toward, start: 7, aerial_y: 404 },
        House { facing: :away, start: 0, aerial_y: 392 },
      ],
      transmitters: [mast("Crow Moor", 190, 70), mast("Beacon Hill", 720, 80)],
      obstacles: [obstacle(:blimp, 240, 202)],
    },
  },
  Design {
    name: "Hobson's Place",
    story: "Every roof has just one notch that works. Gran is at No. 1, and the megaphone is at "
      + "No. 4.",
    par: 6,
    street: Street {
      houses: [
        House { facing: :toward, start: 7, aerial_y: 404, voice: :whisper },
        House { facing: :away, start: 1, aerial_y: 416 },
        House { facing: :away, start: 7, aerial_y: 392 },
        House { facing: :toward, start: 1, aerial_y: 404, voice: :megaphone },
        House { facing: :toward, start: 1, aerial_y: 416 },
      ],
      transmitters: [mast("Crow Moor", 210, 80), mast("Beacon Hill", 700, 80)],
      obstacles: [building(:church, 114), building(:gasholder, 468)],
    },
  },
  Design {
    name: "The Long Terrace",
    story: "Six houses, and no shortcuts but the ones you make. A clear picture in the right "
      + "place carries a shout a long way.",
    par: 7,
    street: Street {
      houses: [
        House { facing: :away, start: 6, aerial_y: 416 },
        House { facing: :away, start: 5, aerial_y: 392 },
        House { facing: :toward, start: 1, aerial_y: 404 },
        House { facing: :toward, start: 2, aerial_y: 392 },
        House { facing: :away, start: 2, aerial_y: 416 },
        House { facing: :toward, start: 5, aerial_y: 392 },
      ],
      transmitters: [mast("Crow Moor", 140, 100), mast("Beacon Hill", 790, 80)],
      obstacles: [building(:gasholder, 332), building(:flats, 876)],
    },
  },
  Design {
    name: "Bedlam Crescent",
    story: "There's a megaphone at each end, and the teams are in the tunnel.",
    par: 8,
    street: Street {
      houses: [
        House { facing: :toward, start: 1, aerial_y: 404, voice: :megaphone },
        House { facing: :away, start: 1, aerial_y: 416 },
        House { facing: :toward, start: 3, aerial_y: 404, voice: :whisper },
        House { facing: :away, start: 1, aerial_y: 416 },
        House { facing: :toward, start: 0, aerial_y: 404 },
        House { facing: :away, start: 3, aerial_y: 392, voice: :megaphone },
      ],
      transmitters: [mast("Crow Moor", 390, 70), mast("Beacon Hill", 940, 110)],
      obstacles: [building(:church, 202), obstacle(:blimp, 438, 196)],
    },
  },
  Design {
    name: "Cup Final Way",
    story: "The referee has the whistle in his mouth. The whole street is counting on you.",
    par: 9,
    street: Street {
      houses: [
        House { facing: :away, start: 0, aerial_y: 416 },
        House { facing: :toward, start: 5, aerial_y: 392 },
        House { facing: :toward, start: 2, aerial_y: 404, voice: :megaphone },
        House { facing: :away, start: 1, aerial_y: 392 },
        House { facing: :away, start: 2, aerial_y: 416, voice: :whisper },
        House { facing: :toward, start: 3, aerial_y: 392 },
      ],
      transmitters: [mast("Crow Moor", 140, 100), mast("Beacon Hill", 710, 80)],
      obstacles: [building(:gasholder, 318), obstacle(:blimp, 470, 168), building(:flats, 868)],
    },
  },
]
