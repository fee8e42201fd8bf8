import ../testing/catalogs/for_updates { last_week, this_week, weekly_outline }
import ./catalog_files { read_apps }
import ./comparison { compare }
import ./conditions { Condition }
import ./outline { Change }
import ./tree { Place }

fn review_of(wanted: List<(Text, Choice)>, changes: List<Change> = []) -> Review {
  outline = weekly_outline(changes)
  reports = compare(outline, read_apps(last_week), read_apps(this_week))
  Review(outline, reports, Map.of_pairs(wanted))
}

test "choices change the pins and the homes, and no app's group" {
  review = review_of([("c", :keep), ("e", :hand_pin("h"))])
  expect review.next_outline() == weekly_outline([:pin("c", 3), :unpin("e"), :pin("h", 1)])
  expect ["a", "c", "h", "i"].map(id => review.next_home(id)) == [1, 3, 1, 3]
  expect Group.all.map(group => review.members(group).join("")) == ["hi", "eg", "ac", "d", "bf"]
}

test "a gone app's pin stays unless it's dropped" {
  expect review_of([]).next_outline() == weekly_outline()
  expect review_of([("e", :drop_pin)]).next_outline() == weekly_outline([:unpin("e")])
}

test "new apps that would be unsorted come first, and so do gone apps that are pinned" {
  review = review_of([], changes: [
    :unpin("e"),
    :pin("g", 1),
    :pin("h", 2),
    :redefine(3, "Music", Condition.tagged("radio")),
  ])
  expect review.members(:arrived) == ["i", "h"] and review.members(:gone) == ["g", "e"]
}

test "a choice that doesn't apply is left out" {
  unfit: (Text, Choice) = each(
    ("b", Choice.keep),
    ("e", Choice.keep),
    ("nobody", Choice.keep),
    ("d", Choice.drop_pin),
    ("g", Choice.drop_pin),
    ("g", Choice.hand_pin("h")),
    ("e", Choice.hand_pin("b")),
    ("e", Choice.hand_pin("i")),
  )
  review = review_of([unfit], changes: [:pin("i", 2)])
  expect review.choices.is_empty() and review.next_outline() == review.outline
}

test "an app can be handed only one pin" {
  review = review_of([("g", :hand_pin("h")), ("e", :hand_pin("h"))], changes: [:pin("g", 2)])
  expect review.next_outline() == weekly_outline([:pin("h", 2)])
  expect not review.can_inherit("h") and review.can_inherit("i")
}

test "an app that another outline wouldn't move is no longer kept" {
  review =
    review_of([("a", :keep), ("c", :keep)], changes: [:move(3, Place { parent: 0, before: 1 })])
  expect review.choices.keys() == ["a"] and review.members(:edited) == ["c", "d"]
}
