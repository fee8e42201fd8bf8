// A catalog for tests, with one app on each shelf. The categories' ids count from 1.
//
//   Bees      #bees      Alder
//     Honey   “honey”    Birch
//   Knitting  #knitting  Cedar
//   Unsorted             Dogwood
import ../../rules/conditions { Condition }
import ../../rules/outline { Change, Outline }
import ../outlines { outline_of }

pub const bees_apps = """
  id,name,description,tags
  a,Alder,Track hives,bees
  b,Birch,Weigh honey,bees
  c,Cedar,Count stitches,knitting
  d,Dogwood,Take notes,tool
  """

const beginning: List<Change> = [
  :add(0, "Bees", Condition.tagged("bees")),
  :add(1, "Honey", Condition { all_of: [:word("honey")] }),
  :add(0, "Knitting", Condition.tagged("knitting")),
]

pub fn bees_outline(changes: List<Change> = []) -> Outline { outline_of(beginning + changes) }
