// A catalog for tests of a sweep. The categories' ids count from 1, in the order that they're read.
//
//   Games     #game     Birch
//     Chess   “chess”   Alder
//     Cards   #card
//   Music     #audio
//     Radio   “radio”   Cedar
//   Podcasts  #podcast  (starved, since Music takes Cedar)
//     News    #news
//   Office    #office
//     Fax     “fax”
//   Unsorted            Dogwood
import ../../rules/conditions { Condition }
import ../../rules/outline { Change, Outline }
import ../../rules/tree { Place }
import ../outlines { outline_of }

pub const sweep_apps = """
  id,name,description,tags
  a,Alder,Play chess,game
  b,Birch,Solve mazes,game
  c,Cedar,Hear radio,"audio, podcast, news"
  d,Dogwood,Take notes,tool
  """

pub const dogwood_in_office = sweep_apps.replace("tool", "office")
pub const dogwood_alone = "id,name,description,tags\nd,Dogwood,Take notes,tool"

pub const podcasts_above_music = Change.move(6, Place { parent: 0, before: 4 })

const beginning: List<Change> = [
  :add(0, "Games", Condition.tagged("game")),
  :add(1, "Chess", Condition { all_of: [:word("chess")] }),
  :add(1, "Cards", Condition.tagged("card")),
  :add(0, "Music", Condition.tagged("audio")),
  :add(4, "Radio", Condition { all_of: [:word("radio")] }),
  :add(0, "Podcasts", Condition.tagged("podcast")),
  :add(6, "News", Condition.tagged("news")),
  :add(0, "Office", Condition.tagged("office")),
  :add(8, "Fax", Condition { all_of: [:word("fax")] }),
]

pub fn sweep_outline(changes: List<Change> = []) -> Outline { outline_of(beginning + changes) }
