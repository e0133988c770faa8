// The words that are written over the cake.
import storage
import unicode
import ./working_copy { working_copy }

const longest = 48

live slot = storage.slot<Text>("greeting", "Happy Mid-Autumn", on.outside_change: @typed.adopt())

// The box keeps all that's typed, so that the baker can choose what to leave out.
live typed = working_copy<Text>(@slot)
pub live wording: Text = cut_short(@typed.value)

fn cut_short(text: Str) -> Text { unicode.first_graphemes(text, longest) }

pub view GreetingBox() {
  <label>
    "Greeting"
    <input dir="auto" value={@typed.value} on.input={@typed.set_in_part(value, cut_short(value))}/>
  </label>
}

pub view GreetingWarning() {
  <div role="status">
    if @wording != @typed.value {
      <p class="warning">
        "A greeting holds {longest} characters, so the rest is left out of the picture."
      </p>
    }
  </div>
}
