// Adding and removing houses, and the settings of the one that's chosen.
import icons { Icon }
import widgets/tabs
import ./parts { EditButton, Section }
import ../drafting
import ../sight { notch_count }
import ../street { Facing, Voice, house_left, house_width }
import ../wording

table facing_label(facing: Facing) -> Str {
  :away   => "Away"
  :toward => "Toward you"
}

table voice_label(voice: Voice) -> Str {
  :whisper   => "Gran"
  :ordinary  => "Ordinary"
  :megaphone => "Megaphone"
}

pub view HouseSettings(chosen: Size, on.choose: Size) {
  live houses = drafting.draft.street.houses

  house = @houses.get(chosen) else return

  <Section title="Houses">
    <tabs.Tabs
      id="houses"
      class="doors"
      aria-label="Houses"
      items={List.filled_by(@houses.size, index => Size(index))}
      selected={chosen}
      on.select={on.choose(value)}
    >
      view label(index) { "No. {index + 1}" }
    </tabs.Tabs>
    <tabs.Panel id="houses" class="fields">
      <label>
        "Helper faces"
        <select value={house.facing} on.change={drafting.make(:set_facing(chosen, value))}>
          for facing in Facing.all {
            <option value={facing.name}>{facing_label(facing)}</option>
          }
        </select>
      </label>
      <label>
        "Voice"
        <select value={house.voice} on.change={drafting.make(:set_voice(chosen, value))}>
          for voice in Voice.all { <option value={voice.name}>{voice_label(voice)}</option> }
        </select>
      </label>
      <label class="start">
        "Aerial starts"
        <select value={house.start} on.change={drafting.make(:set_start(chosen, value))}>
          for notch in 0..notch_count {
            <option value="{notch}">"Pointing {wording.direction(notch)}"</option>
          }
        </select>
      </label>
    </tabs.Panel>
    <div class="row">
      <EditButton change={:add_house} on.made={on.choose(drafting.draft.street.houses.size - 1)}>
        <Icon name={icons.plus}/>"Add a house"
      </EditButton>
      <EditButton change={:remove_house}><Icon name={icons.minus}/>"Remove the last"</EditButton>
    </div>
  </Section>
}

// A house can be chosen in the picture too. Its tab does that for a keyboard or a screen reader.
pub view HouseTarget(house: Int, is_chosen: Bool, on.choose) {
  <rect
    class="house-target"
    class.chosen={is_chosen}
    role="presentation"
    x={house_left(house)}
    y="320"
    width={house_width}
    height="440"
    rx="10"
    on.click={on.choose()}
  />
}
