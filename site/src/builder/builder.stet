// The screen on which a street is built: its picture, its settings, and the verdict on it.
import ./handles { Handles }
import ./houses { HouseSettings, HouseTarget }
import ./outcome { Outcome }
import ./sky { SkySettings }
import ../draft { default_name }
import ../drafting
import ../limits { max_name_length }
import ../scene/scene { Preview }

pub view Builder() {
  var wanted: Size = 0
  live street = drafting.draft.street

  // The house that was chosen may have gone since.
  live chosen = if @wanted < @street.houses.size { @wanted } else { Size(@street.houses.size - 1) }

  <div class="builder">
    <Preview street={@street}>
      for house in 0..@street.houses.size {
        <HouseTarget house={house} is_chosen={house == @chosen} on.choose={@wanted = house}/>
      }
      <Handles street={@street}/>
    </Preview>
    <div class="settings">
      if drafting.is_unsaved {
        <p class="alert warning">"This browser won't keep the draft after you leave."</p>
      }
      <label>
        "Name"
        <input
          value="{drafting.draft.name}"
          placeholder={default_name}
          autocomplete="off"
          aria-description="Up to {max_name_length} characters"
          on.input={drafting.add_to_step(:rename(value))}
          on.blur={drafting.finish_step()}
        />
      </label>
      <HouseSettings chosen={@chosen} on.choose={@wanted = value}/>
      <SkySettings/>
    </div>
    <Outcome/>
  </div>
}
