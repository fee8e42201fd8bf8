import ../testing/catalogs/for_updates { last_week, this_week, weekly_outline }
import ./catalog_files { read_apps }
import ./outline { Change }

fn forecast(from: Str, to: Str, pins: List<Change> = []) -> Forecast {
  Forecast(weekly_outline(), Answers(read_apps(from)), weekly_outline(pins), Answers(read_apps(to)))
}

const crowded_games = Finding { shelf: 1, problem: :crowded }
const empty_chess = Finding { shelf: 2, problem: :unmatched }

test "only the counts and the findings that would change are listed" {
  expect forecast(last_week, this_week) == Forecast {
    recounts: [
      Recount { shelf: 1, before: 3, after: 4 },
      Recount { shelf: 2, before: 1, after: 0 },
    ],
    appearing: [crowded_games, empty_chess],
    clearing: [],
  }

  expect forecast(this_week, last_week).clearing == [crowded_games, empty_chess]
  expect forecast(this_week, this_week) == Forecast { recounts: [], appearing: [], clearing: [] }
}

test "the pins that would be made count" {
  expect forecast(last_week, this_week, pins: [:pin("c", 3)]) == Forecast {
    recounts: [
      Recount { shelf: 2, before: 1, after: 0 },
      Recount { shelf: 3, before: 2, after: 3 },
    ],
    appearing: [empty_chess],
    clearing: [],
  }
}
