// The shop, which page tests use unless they need another catalog. It's small enough to sort by
// hand, and has two starved categories. The categories' ids count from 1.
//
//   Games      #game     Tetrix
//     Board    #board    Go Stones, Kingside, Queenside
//     Chess    “chess”   Mate in Two
//   Audio      #audio    Tuner, Earshot
//   Podcasts   #podcast  (none, since Audio takes Earshot)
//   Unsorted             Drizzle, Pantry
import ../../rules/conditions { Condition }
import ../../rules/outline { Change, Outline }
import ../outlines { outline_of }

pub const shop_apps = """
  name,description,tags
  Drizzle,Rain radar,weather
  Earshot,Queue episodes,"audio, podcast"
  Go Stones,Play go,"game, board"
  Kingside,Play chess,"game, board, ads"
  Mate in Two,Chess problems,"game, puzzle"
  Pantry,Plan meals,cooking
  Queenside,Chess by post,"game, board"
  Tetrix,Falling blocks,"game, puzzle"
  Tuner,Radio stations,audio
  """

const beginning: List<Change> = [
  :add(0, "Games", Condition.tagged("game")),
  :add(1, "Board", Condition.tagged("board")),
  :add(1, "Chess", Condition { all_of: [:word("chess")] }),
  :add(0, "Audio", Condition.tagged("audio")),
  :add(0, "Podcasts", Condition.tagged("podcast")),
]

pub fn shop_outline(changes: List<Change> = []) -> Outline { outline_of(beginning + changes) }

pub const shop_rows = "All apps 9, Games 5, Board 3, Chess 1, Audio 2, Podcasts 0"

// A file to open in place of the shop's apps. It has one of them, and a new one.
pub const two_apps = "name,description,tags\nKingside,Play chess,game\nHum,,audio\n"
