// What she packed. The suggestions are a fixed list, and owe nothing to the unclaimed bags.
import icons { Icon }
import widgets/combobox { Option }
import ../report
import ./question_card { QuestionCard }

const suggestions = [
  ("Shirts", icons.shirt),
  ("Shoes", icons.footprints),
  ("Toiletries", icons.spray_can),
  ("Medicine", icons.pill),
  ("Laptop", icons.laptop),
  ("Camera", icons.camera),
  ("Charger", icons.plug),
  ("Books", icons.book_open),
  ("Glasses", icons.glasses),
  ("Jewelry", icons.gem),
  ("Toys", icons.toy_brick),
  ("Gifts", icons.gift),
]

pub view ContentsStep() {
  <QuestionCard
    question={:contents}
    hint="The odder the better. Every bag has shirts, but few have a kite."
  >
    <combobox.MultiSelect
      aria-label="Things you packed"
      placeholder="Type a thing, and press Enter"
      allows_custom={true}
      no_options=""
      options={[]}
      chosen={report.answers.contents.map(item => Option { value: item, label: item })}
      on.change={report.set_contents(value.map(option => option.value))}
    />
    <div class="suggestions">
      for (item, icon) in suggestions key item {
        <button
          class="plain tile"
          aria-pressed={report.has_packed(item)}
          on.click={report.toggle_packed(item)}
        >
          <Icon name={icon}/>
          <span>{item}</span>
        </button>
      }
    </div>
  </QuestionCard>
  <p class="hint promise">
    <Icon name={icons.lock}/>
    "What's in a bag is private, so this list won't change the bags that you see here. Only an agent sees how it compares."
  </p>
}
