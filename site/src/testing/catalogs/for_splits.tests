// A catalog whose root is crowded. Games takes three of the five apps that are tagged offline, so a
// split on that tag would be starved.
import ../../rules/conditions { Condition }
import ../../rules/outline { Change, Outline }
import ../outlines { outline_of }

pub const ten_apps = """
  name,tags
  Blocks,"game, offline"
  Cards,"game, offline"
  Dice,"game, offline"
  Atlas,offline
  Jotter,offline
  Hum,audio
  Radio,audio
  Tape,audio
  Clock,
  Torch,
  """

const beginning: List<Change> = [:add(0, "Games", Condition.tagged("game")), :set_shelf_limit(5)]

pub fn games_outline(changes: List<Change> = []) -> Outline { outline_of(beginning + changes) }
