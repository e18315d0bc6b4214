// What she packed.
import icons { Icon }
import widgets/combobox { Option }
import ../form/answering
import ../form/entering
import ../form/report
import ../rules/contents { Suggestion }
import ../rules/unentered { Unentered }
import ./chip_field { ChipField }
import ./question_card { QuestionCard }

table icon_for(suggestion: Suggestion) -> icons.Drawing {
  :shirts     => icons.shirt
  :shoes      => icons.footprints
  :toiletries => icons.spray_can
  :medicine   => icons.pill
  :laptop     => icons.laptop
  :camera     => icons.camera
  :charger    => icons.plug
  :books      => icons.book_open
  :glasses    => icons.glasses
  :jewelry    => icons.gem
  :toys       => icons.toy_brick
  :gifts      => icons.gift
}

pub view ContentsStep() {
  <QuestionCard
    question={:contents}
    hint="The odder the better. Every bag has shirts, but few have a kite."
  >
    <ChipField
      aria-label="Things you packed"
      placeholder="Type a thing, and press Enter"
      no_options=""
      options={[]}
      chosen={report.answers.contents.map(item => Option { value: item, label: item })}
      on.type={entering.set_unentered(value.map(words => Unentered.thing(words)))}
      on.change={answering.set_contents(value)}
    />
    <div class="suggestions">
      for suggestion in Suggestion.all {
        <button
          class="plain tile"
          aria-pressed={answering.has_packed(suggestion.label)}
          on.click={answering.toggle_packed(suggestion.label)}
        >
          <Icon name={icon_for(suggestion)}/>
          <span>{suggestion.label}</span>
        </button>
      }
    </div>
  </QuestionCard>
  <p class="hint promise">
    <Icon name={icons.lock}/>
    "What's in a bag is private, so this list won't change the bags that you see here. Only an agent sees how it compares."
  </p>
}
