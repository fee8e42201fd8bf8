// An update of the apps that hasn't been taken yet, with the volunteer's choices in it.
import ./categories { Id, root }
import ./comparison { Fate, Report }
import ./outline { Outline, PinChanges }

// A moved app can be kept where it is, and a gone app's pin can be dropped or handed to a new app.
pub type Choice = keep | drop_pin | hand_pin(heir: Text)

// `reports` and `choices` go by the apps' ids. `donors` has the app that each heir's pin is from.
pub type Review {
  pub readonly outline: Outline,
  pub readonly reports: Map<Text, Report>,
  pub readonly choices: Map<Text, Choice> = Map(),
  pub readonly donors: Map<Text, Text> = Map(),
}

// It leaves out the choices that don't apply, and gives an heir only the first pin that's offered.
pub fn Review.new(
  outline: Outline,
  reports: Map<Text, Report>,
  wanted: Map<Text, Choice>,
) -> Review {
  var review = Review { outline, reports }
  for id, choice in wanted {
    if not review.allows(id, choice) { continue }
    review.choices[id] = choice
    if choice is :hand_pin(heir) { review.donors[heir] = id }
  }

  review
}

fn Review.allows(self, id: Str, choice: Choice) -> Bool {
  match choice {
    :keep => @reports.get(id)?.fate is some(:moved(_, _))
    :drop_pin => @leaves_a_pin(id)
    :hand_pin(heir) => @leaves_a_pin(id) and @can_inherit(heir)
  }
}

pub fn Review.leaves_a_pin(self, id: Str) -> Bool {
  @reports.get(id)?.fate is some(:gone) and @outline.pins.has(id)
}

pub fn Review.can_inherit(self, id: Str) -> Bool {
  @reports.get(id)?.fate is some(:arrived) and not @outline.pins.has(id) and not @donors.has(id)
}

// The outline that accepting would give.
pub fn Review.next_outline(self) -> Outline {
  var changes = PinChanges {}
  for id, choice in @choices {
    if choice is :keep { changes.made[id] = @reports[id].home } else { changes.removed.add(id) }
  }

  for heir, donor in @donors { changes.made[heir] = @outline.pins[donor] }
  @outline.with_pins(changes)
}

// Where an app of the file would live after accepting.
pub fn Review.next_home(self, id: Str) -> Id {
  if @donors.get(id) is some(donor) { return @outline.pins[donor] }
  report = @reports[id]
  if report.fate is :moved(to, _) and not @choices.has(id) { to } else { report.home }
}

pub table Group | label: Str {
  arrived       | "New"
  gone          | "Gone"
  moved         | "Moved"
  edited        | "Edited"
  unchanged     | "Unchanged"
}

table group_of(fate: Fate) -> Group {
  :arrived     => :arrived
  :gone        => :gone
  :moved(_, _) => :moved
  :edited(_)   => :edited
  :unchanged   => :unchanged
}

// The ids of a group's apps. Those that most need a look come first, which are the new ones that
// would be unsorted and the gone ones that are pinned.
pub fn Review.members(self, group: Group) -> List<Text> {
  @reports.keys()
    .filter(id => group_of(@reports[id].fate) == group)
    .sorted_by(id => not @comes_first(id))
}

fn Review.comes_first(self, id: Str) -> Bool {
  @leaves_a_pin(id) or (@reports[id].fate is :arrived and @next_home(id) == root)
}

pub fn Review.has_changes(self) -> Bool { @reports.any((_, report) => report.fate != :unchanged) }
