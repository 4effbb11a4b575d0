// How insurers sort what's claimed. A category may be in a group, and each group lies within one
// section, so a policy's limits nest like boxes.

pub table Section | label: Str {
  baggage         | "Baggage"
  medical         | "Medical"
  disruption      | "Disruption"
}

pub table Group | label: Str {
  valuables     | "Valuables"
  wallet        | "Money and papers"
  treatment     | "Treatment"
  extra_travel  | "Extra travel"
}

pub table Category | label: Str               | group: Group? | section: Section {
  electronics      | "Electronics"            | :valuables    | :baggage
  cameras          | "Cameras"                | :valuables    | :baggage
  jewelry          | "Jewelry and watches"    | :valuables    | :baggage
  cash             | "Cash"                   | :wallet       | :baggage
  documents        | "Passports and visas"    | :wallet       | :baggage
  sports_gear      | "Sports gear"            | none          | :baggage
  clothing         | "Clothes and luggage"    | none          | :baggage
  other_things     | "Other things"           | none          | :baggage
  hospital         | "Doctors and hospitals"  | :treatment    | :medical
  dental           | "Dental care"            | :treatment    | :medical
  rescue           | "Rescue and evacuation"  | none          | :medical
  tickets          | "New tickets"            | :extra_travel | :disruption
  lodging          | "Extra hotels and meals" | :extra_travel | :disruption
  bookings         | "Lost bookings"          | none          | :disruption
}

// The part of a claim that one of a policy's terms applies to.
pub type Scope = category(Category) | group(Group) | section(Section)

// What each scope takes in, listed as the small print would. Claims go by this list and the code
// goes by the table above, so a slip in either one is refused.
pub spec fn lies_in(category: Category, scope: Scope) -> Bool {
  match scope {
    :category(only) => category == only
    :group(:valuables) => category is :electronics | :cameras | :jewelry
    :group(:wallet) => category is :cash | :documents
    :group(:treatment) => category is :hospital | :dental
    :group(:extra_travel) => category is :tickets | :lodging
    :section(:baggage) => category is :electronics | :cameras | :jewelry | :cash | :documents
      | :sports_gear | :clothing | :other_things
    :section(:medical) => category is :hospital | :dental | :rescue
    :section(:disruption) => category is :tickets | :lodging | :bookings
  }
}

pub fn Scope.has(self, category: Category) -> Bool {
  claim result == lies_in(category, self)

  match self {
    :category(only) => category == only
    :group(group) => category.group == group
    :section(section) => category.section == section
  }
}

pub fn Scope.label(self) -> Str {
  match self {
    :category(category) => category.label
    :group(group) => group.label
    :section(section) => section.label
  }
}

// No group reaches across two sections.
claim every a: Category {
  every b: Category {
    a.group is none or a.group != b.group or a.section == b.section
  }
}
