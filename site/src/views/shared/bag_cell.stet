// The outside of an unclaimed bag.
import ../../rules/matching { Outside }
import ./drawing { BagDrawing }

pub view BagCell(bag: Outside, is_given: Bool = false) {
  <div class="bag-cell">
    <figure><BagDrawing look={bag.look}/></figure>
    <div>
      <strong>{bag.look.title()}</strong>
      <small class="where">
        "{bag.reference()} · {if is_given { "from" } else { "in" }} {bag.held_at.city}"
      </small>
      <small>
        if bag.tag is some(tag) { "Tag {tag.number}" } else { "No tag" }
      </small>
    </div>
  </div>
}
