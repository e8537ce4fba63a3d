// The list of transmitters and landmarks, with buttons to add, move and remove them.
import icons { Icon }
import ./parts { EditButton, Section }
import ./pieces { Heading, label_of, landmark_label, nudge, steer, stride }
import ../draft { Piece }
import ../drafting
import ../street { Landmark }

pub view SkySettings() {
  <Section title="Sky">
    <p>"Drag a piece in the picture, or move it with its arrows or the arrow keys."</p>
    <ul tabindex="-1">
      for piece in drafting.draft.pieces() key piece { <PieceRow piece={piece}/> }
    </ul>
    <div class="row">
      <EditButton change={:add_transmitter}>
        <Icon name={icons.plus}/><span class="sr-only">"Add "</span>"Transmitter"
      </EditButton>
      for landmark in Landmark.all {
        <EditButton change={:add_landmark(landmark)}>
          <Icon name={icons.plus}/><span class="sr-only">"Add "</span>{landmark_label(landmark)}
        </EditButton>
      }
    </div>
  </Section>
}

view PieceRow(piece: Piece) {
  label = label_of(drafting.draft, piece) else return
  place = drafting.draft.place_of(piece) else return
  can_rise = match piece {
    :transmitter(_) => true
    :landmark(index) => drafting.draft.street.obstacles.get(index)?.landmark == :blimp
  }

  <li class="piece">
    <div class="piece-name">{label}<small>"{place.x}, {place.y}"</small></div>
    for heading in Heading.all if heading.dy == 0 or can_rise {
      <button
        class="ghost icon {heading.name}"
        aria-label="Move {label} {heading.name}"
        on.click={nudge(piece, heading, stride)}
        on.keydown={steer(piece, event)}
      >
        <Icon name={icons.arrow_right}/>
      </button>
    }
    <EditButton class="ghost icon remove" aria-label="Remove {label}" change={:remove(piece)}>
      <Icon name={icons.trash}/>
    </EditButton>
  </li>
}
