import text_search
import widgets/combobox { MultiSelect, Option }
import ../state/desk

// A field for the names of several screens, which may be known or new.
pub view ScreenPicker(label: Str, hint: Str, edit names: List<Text>) {
  var search = ""
  live offered =
    desk.study.screens.map(it => it.name).filter(name => text_search.contains(name, @search))

  <div class="field">
    <label for="screen-names">{label}</label>
    <MultiSelect
      id="screen-names"
      allows_custom={true}
      chosen={as_options(@names)}
      options={as_options(@offered)}
      on.search={@search = value}
      on.change={@names = value.map(option => option.value)}
    />
    <small class="muted">{hint}</small>
  </div>
}

fn as_options(names: [Text]) -> List<Option> {
  names.map(name => Option { value: name, label: name })
}
