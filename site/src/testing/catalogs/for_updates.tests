// A catalog in two weeks, for tests of an update. Games (1) has Chess (2) under it, and then comes
// Music (3). Last week Unsorted has 1, Games 3, Chess 1 and Music 2, and there are no findings.
import ../../rules/conditions { Condition }
import ../../rules/outline { Change, Outline }
import ../outlines { outline_of }

pub const last_week = """
  id,name,description,tags
  a,Alder,Play chess,game
  b,Birch,Solve mazes,game
  c,Cedar,Hear radio,audio
  d,Dogwood,Take notes,tool
  e,Elm,Scan codes,tool
  f,Fir,Race cars,"game, free"
  g,Gum,Tell time,tool
  """

pub const this_week = """
  id,name,description,tags
  a,Alder,Play checkers,game
  b,Birch,Solve mazes,game
  c,Cedar,Hear radio,"audio, game, free"
  d,Dogwood,Take notes,game
  f,Fir,Race cars,"FREE, #game"
  h,Hazel,Scan codes,tool
  i,Ivy,Mix songs,audio
  """

const beginning: List<Change> = [
  :add(0, "Games", Condition.tagged("game")),
  :add(1, "Chess", Condition { all_of: [:word("chess")] }),
  :add(0, "Music", Condition.tagged("audio")),
  :set_shelf_limit(3),
  :pin("d", 3),
  :pin("e", 1),
]

pub fn weekly_outline(changes: List<Change> = []) -> Outline { outline_of(beginning + changes) }
