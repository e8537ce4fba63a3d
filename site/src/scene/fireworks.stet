// The sky over a street where every screen is clear.

// `across` is a percentage of the street's width, and `delay` is in seconds.
data Rocket { across: Int, y: Int, color: Literal, delay: F64 }

const rockets: List<Rocket> = [
  Rocket { across: 22, y: 140, color: "#ffc93c", delay: 0.6 },
  Rocket { across: 70, y: 110, color: "#ff7369", delay: 0.9 },
  Rocket { across: 46, y: 170, color: "#6fd0ff", delay: 1.3 },
  Rocket { across: 96, y: 180, color: "#5ff0a0", delay: 1.7 },
  Rocket { across: 2, y: 120, color: "#f7a8ff", delay: 2.1 },
]

pub view Fireworks(street_width: Int) {
  for index, rocket in rockets key index {
    <g transform="translate({street_width * rocket.across / 100} {rocket.y})" aria-hidden="true">
      <g class="firework" style.stroke={rocket.color} style.animation-delay="{rocket.delay}s">
        for spark in 0..16 {
          <path
            transform="rotate({F64(spark) * 22.5})"
            d="M 0 {30 + spark % 2 * 14} v 24 m 0 14 v 2"
          />
        }
      </g>
    </g>
  }
}
