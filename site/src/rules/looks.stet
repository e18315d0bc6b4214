// What a bag looks like from outside, and which looks a tired person could mistake for each other.

// How an answer compares with a bag. Only `different` can count against the bag.
pub type Likeness = same | close | different | unknown

pub table Shape | label: Str {
  hard_case     | "Hard case"
  soft_case     | "Soft case"
  trunk         | "Trunk"
  duffel        | "Duffel"
  backpack      | "Backpack"
  box           | "Box"
  golf_bag      | "Golf bag"
  guitar_case   | "Guitar case"
}

pub table Color | label: Str | paint: Literal {
  black         | "Black"    | "#2b2d33"
  gray          | "Gray"     | "#757b85"
  silver        | "Silver"   | "#c3c9d1"
  white         | "White"    | "#f7f5ef"
  navy          | "Navy"     | "#263d73"
  blue          | "Blue"     | "#3584d6"
  green         | "Green"    | "#35905e"
  yellow        | "Yellow"   | "#f2c230"
  orange        | "Orange"   | "#ee7d26"
  red           | "Red"      | "#cf3a36"
  pink          | "Pink"     | "#ee8fb5"
  brown         | "Brown"    | "#8d5e3a"
}

pub table Bulk | label: Str {
  small        | "Small"
  medium       | "Medium"
  large        | "Large"
}

pub table Wheels | label: Str {
  zero           | "No wheels"
  two            | "Two wheels"
  four           | "Four wheels"
}

pub table Pattern | label: Str {
  plain           | "Plain"
  stripes         | "Stripes"
  dots            | "Dots"
  checks          | "Checks"
}

// Something that the owner added, to know the bag by.
pub table Marker | label: Str {
  nothing        | "Nothing added"
  ribbon         | "Ribbon"
  strap          | "Strap"
  stickers       | "Stickers"
}

pub data Look {
  shape: Shape,
  color: Color,
  bulk: Bulk,
  wheels: Wheels,
  pattern: Pattern,
  marker: Marker,
}

// Names the bag in a few words, such as "Large navy hard case".
pub fn Look.title(self) -> Text {
  "{@bulk.label} {@color.label.lower_ascii()} {@shape.label.lower_ascii()}"
}

fn likeness(is_same: Bool, is_close: Bool) -> Likeness {
  if is_same { :same } else if is_close { :close } else { :different }
}

pub fn Shape.against(self, seen: Shape) -> Likeness {
  likeness(self == seen, is_mistaken_for(self, seen) or is_mistaken_for(seen, self))
}

table is_mistaken_for(one: Shape, other: Shape) -> Bool {
  :hard_case | :trunk    => true
  :duffel    | :backpack => true
  _          | _         => false
}

pub fn Color.against(self, seen: Color) -> Likeness {
  likeness(self == seen, is_shade_of(self, seen) or is_shade_of(seen, self))
}

table is_shade_of(one: Color, other: Color) -> Bool {
  :black  | :navy or :gray  => true
  :silver | :gray or :white => true
  :blue   | :navy           => true
  :orange | :yellow or :red => true
  :pink   | :red            => true
  _       | _               => false
}

// One person's medium is another's large, so only small and large are told apart.
pub fn Bulk.against(self, seen: Bulk) -> Likeness {
  likeness(self == seen, self == :medium or seen == :medium)
}

pub fn Wheels.against(self, seen: Wheels) -> Likeness { likeness(self == seen, false) }

pub fn Pattern.against(self, seen: Pattern) -> Likeness { likeness(self == seen, false) }

// A ribbon or a strap can be torn off on the way, so a bare bag could still be hers.
pub fn Marker.against(self, seen: Marker) -> Likeness {
  likeness(self == seen, self is :ribbon | :strap and seen == :nothing)
}
