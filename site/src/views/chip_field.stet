// A field for a list of flights or things. `on.type` hears what leaving it would enter.
import text_search { equals_no_case }
import widgets/combobox { MultiSelect, Option }
import ../rules/unentered { Words }

pub view ChipField(
  chosen: [Option],
  options: [Option],
  no_options: Str,
  on.search: Text,
  on.type: Words?,
  on.change: List<Text>,
  ...MultiSelect,
) {
  var search = ""

  // Escape can end a correction and leave the text as it was, so this goes by a count.
  var searches = 0

  task report_words {
    restart on @searches

    // The widget only tells which chip she's correcting by leaving it out.
    await next_draw()
    drawn = Window.find(".chip [data-entry]", "data-entry").map(found => found.0)
    replaces = chosen.first_where(option => not drawn.has(option.value))?.value
    typed = @search.trim()
    text = options.first_where(option => equals_no_case(option.label, typed))?.value else typed
    on.type(if text.is_empty() and replaces is none { none } else { Words { text, replaces } })
  }

  <MultiSelect
    allows_custom={true}
    chosen={chosen}
    options={options}
    no_options={no_options}
    on.search={
      @search = value
      @searches += 1
      on.search(value)
    }
    on.change={on.change(value.map(option => option.value))}
    ...
  >
    view chip(option) { <span data-entry={option.value}>{option.label}</span> }
  </MultiSelect>
}
