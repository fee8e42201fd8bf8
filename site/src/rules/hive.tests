// A catalog for tests, with one app on each shelf. The categories' ids count from 1.
//
//   Bees      #bees      Alder
//     Honey   “honey”    Birch
//   Knitting  #knitting  Cedar
//   Unsorted             Dogwood
import ./conditions { Condition }
import ./outline { Change, Outline }
import ./tree { Tree }

pub const hive_apps = """
  id,name,description,tags
  a,Alder,Track hives,bees
  b,Birch,Weigh honey,bees
  c,Cedar,Count stitches,knitting
  d,Dogwood,Take notes,tool
  """

const beginning: List<Change> = [
  :add(0, "Bees", Condition.tagged("bees")),
  :add(1, "Honey", Condition { all_of: [:word("honey")] }),
  :add(0, "Knitting", Condition.tagged("knitting")),
]

pub fn hive_outline(changes: List<Change> = []) -> Outline {
  var built = Outline(Tree())
  for change in beginning + changes { built = built.after(change) else panic("it's refused") }
  built
}
