// An update of the apps that hasn't been taken yet, with the volunteer's choices in it.
import ./apps { App }
import ./categories { Id, root }
import ./comparison { Fate, Report, compare }
import ./outline { Outline, PinChanges }

// A moved app can be kept where it is, and a gone app's pin can be dropped or handed to a new app.
pub type Choice = keep | drop_pin | hand_pin(heir: Text)

// `reports` and `choices` go by the apps' ids. `donors` has the app that each heir's pin is from.
pub type Review {
  pub readonly outline: Outline,
  pub readonly reports: Map<Text, Report>,
  pub readonly choices: Map<Text, Choice> = Map(),
  pub readonly donors: Map<Text, Text> = Map(),
}
  claim every _, report in @reports { @outline.tree.has(report.home) }
  claim every id, choice in @choices { applies(id, choice, @outline, @reports) }
  // No app is handed two pins.
  claim every id, choice in @choices {
    if choice is :hand_pin(heir) { @donors.get(heir) == id }
  }
  claim every heir, donor in @donors { @choices.get(donor) == Choice.hand_pin(heir) }

spec fn applies(id: Str, choice: Choice, outline: Outline, reports: Map<Text, Report>) -> Bool {
  is_a_gone_pin = reports.get(id)?.fate is some(:gone) and outline.pins.has(id)
  match choice {
    :keep => reports.get(id)?.fate is some(:moved(_, _))
    :drop_pin => is_a_gone_pin
    :hand_pin(heir) =>
      is_a_gone_pin and reports.get(heir)?.fate is some(:arrived) and not outline.pins.has(heir)
  }
}

// It leaves out the choices that don't apply, and gives an heir only the first pin that's offered.
pub fn Review.new(
  outline: Outline,
  reports: Map<Text, Report>,
  wanted: Map<Text, Choice>,
) -> Review {
  require every _, report in reports { outline.tree.has(report.home) }
  claim identical(result.outline, outline) and identical(result.reports, reports)
  claim every id, choice in result.choices { wanted.get(id) == choice }
  claim every id, choice in wanted {
    if applies(id, choice, outline, reports) {
      result.choices.has(id) or choice is :hand_pin(heir) and result.donors.has(heir)
    }
  }

  var review = Review { outline, reports }
  for id, choice in wanted {
    if not review.allows(id, choice) { continue }
    review.choices[id] = choice
    if choice is :hand_pin(heir) { review.donors[heir] = id }
  }

  review
}

fn Review.allows(self, id: Str, choice: Choice) -> Bool {
  match choice {
    :keep => @reports.get(id)?.fate is some(:moved(_, _))
    :drop_pin => @leaves_a_pin(id)
    :hand_pin(heir) => @leaves_a_pin(id) and @can_inherit(heir)
  }
}

pub fn Review.leaves_a_pin(self, id: Str) -> Bool {
  @reports.get(id)?.fate is some(:gone) and @outline.pins.has(id)
}

pub fn Review.can_inherit(self, id: Str) -> Bool {
  @reports.get(id)?.fate is some(:arrived) and not @outline.pins.has(id) and not @donors.has(id)
}

// The outline that accepting would give.
pub fn Review.next_outline(self) -> Outline {
  claim identical(result.tree, @outline.tree) and result.shelf_limit == @outline.shelf_limit
  claim every id: Text { result.pins.get(id) == @next_pin(id) }

  var changes = PinChanges {}
  for id, choice in @choices {
    invariant every other: Text {
      done = if _rest.has(other) { none } else { @choices.get(other) }
      changes.made.get(other)
          == (if done == Choice.keep { @reports.get(other)?.home } else { none })
        and changes.removed.has(other) == (done is not none and done != Choice.keep)
    }

    if choice is :keep { changes.made[id] = @reports[id].home } else { changes.removed.add(id) }
  }

  spec chosen = changes
  for heir, donor in @donors {
    invariant identical(changes.removed, chosen.removed)
    invariant every other: Text {
      changes.made.get(other)
        == if @donors.get(other) is some(giver) and not _rest.has(other) {
          @outline.pins.get(giver)
        } else {
          chosen.made.get(other)
        }
    }

    changes.made[heir] = @outline.pins[donor]
  }

  @outline.with_pins(changes)
}

spec fn Review.next_pin(self, id: Str) -> Id? {
  if @donors.get(id) is some(donor) { return @outline.pins.get(donor) }
  match @choices.get(id) {
    none => @outline.pins.get(id)
    some(:keep) => @reports.get(id)?.home
    some(_) => none
  }
}

// Where an app of the file would live after accepting.
pub fn Review.next_home(self, id: Str) -> Id {
  if @donors.get(id) is some(donor) { return @outline.pins[donor] }
  report = @reports[id]
  if report.fate is :moved(to, _) and not @choices.has(id) { to } else { report.home }
}

pub table Group | label: Str {
  arrived       | "New"
  gone          | "Gone"
  moved         | "Moved"
  edited        | "Edited"
  unchanged     | "Unchanged"
}

table group_of(fate: Fate) -> Group {
  :arrived     => :arrived
  :gone        => :gone
  :moved(_, _) => :moved
  :edited(_)   => :edited
  :unchanged   => :unchanged
}

// The ids of a group's apps. Those that most need a look come first, which are the new ones that
// would be unsorted and the gone ones that are pinned.
pub fn Review.members(self, group: Group) -> List<Text> {
  claim every id: Text {
    result.has(id) == (@reports.get(id) is some(report) and group_of(report.fate) == group)
  }

  claim result.all_distinct(id => id)

  @reports.keys()
    .filter(id => group_of(@reports[id].fate) == group)
    .sorted_by(id => not @comes_first(id))
}

fn Review.comes_first(self, id: Str) -> Bool {
  @leaves_a_pin(id) or (@reports[id].fate is :arrived and @next_home(id) == root)
}

pub fn Review.has_changes(self) -> Bool { @reports.any((_, report) => report.fate != :unchanged) }

// What a review of these catalogs says, and what it does to the pins, whatever is chosen in it.
pub proof fn review_is_kept(
  outline: Outline,
  current: [App],
  opened: [App],
  wanted: Map<Text, Choice>,
) {
  require current.all_distinct(app => app.id), opened.all_distinct(app => app.id)
  require compare(outline, current, opened) returns _
  require Review(outline, compare(outline, current, opened), wanted) returns _
  require Review(outline, compare(outline, current, opened), wanted).next_outline() returns _

  spec review = Review(outline, compare(outline, current, opened), wanted)
  spec next = review.next_outline()

  // Each app gets the home that was shown for it.
  claim every app in opened { next.home_of(app) == review.next_home(app.id) }

  // An app that's kept, or that was pinned, stays put.
  claim every before in current {
    every after in opened {
      if before.id == after.id and (outline.is_pinned(before) or review.choices.has(before.id)) {
        next.is_pinned(after) and next.home_of(after) == outline.home_of(before)
      }
    }
  }

  // No pin changes unless a choice names its app.
  claim every id: Text {
    next.pins.get(id) == outline.pins.get(id)
      or wanted.has(id)
      or any _, choice in wanted { choice == :hand_pin(id) }
  }
}
