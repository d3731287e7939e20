import text_search
import widgets/combobox { MultiSelect, Option }
import ../rules/ids { ScreenId }
import ../rules/names { is_same_name }
import ../rules/plan { ScreenChoice }
import ../state/desk

// A field for several screens, which may be known or new.
pub view ScreenPicker(
  label: Str,
  hint: Str,
  chosen: [ScreenChoice],
  on.choose: List<ScreenChoice>,
) {
  var search = ""
  live exact = desk.study.screens.filter(it => is_same_name(it.name, @search))
  live partial = desk.study.screens.filter(it => text_search.contains(it.name, @search))

  // Enter picks the first that's offered.
  live offered = if @exact.is_empty() { @partial } else { @exact }

  <div class="field">
    <label for="screen-names">{label}</label>
    <MultiSelect
      id="screen-names"
      allows_custom={true}
      chosen={chosen.map(choice => as_option(choice))}
      options={@offered.map(screen => as_option(:known(screen.id)))}
      on.search={@search = value}
      on.change={on.choose(value.map(as_choice))}
    />
    <small class="muted">{hint}</small>
  </div>
}

// A name that's typed is its own value, and can't have a line break.
const id_prefix = "id\n"

fn as_option(choice: ScreenChoice) -> Option {
  match choice {
    :known(id) => Option { value: "{id_prefix}{Int(id)}", label: desk.study.screen_name(id) }
    :named(name) => Option { value: name, label: name }
  }
}

fn as_choice(option: Option) -> ScreenChoice {
  id = option.value.strip_prefix(id_prefix)?.to_int() else return :named(option.value)
  :known(ScreenId(id))
}
