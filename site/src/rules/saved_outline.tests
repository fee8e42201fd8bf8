import ../testing/catalogs/for_updates { weekly_outline }
import ../testing/sketches { CategorySketch, outline_from }

test "with nothing pending, it's saved as older versions saved an outline" {
  text = json.encode(weekly_outline())
  expect json.encode(SavedOutline(weekly_outline())) == text
  expect SavedOutline.read(text) == SavedOutline(weekly_outline())
  expect SavedOutline.read(text.replace(`"d":3`, `"d":9`)) is none
}

test "pending pins are read back, and count only with their own file" (
  sketches: [CategorySketch],
  old_pins: [(u8, u8)],
  new_pins: [(u8, u8)],
) {
  (before, after) = (outline_from(sketches, old_pins), outline_from(sketches, new_pins))
  pending = Pending { file_name: "new", changes: PinChanges.between(before, after) }
  text = json.encode(SavedOutline { ..SavedOutline(before), pending })
  expect json.try_decode<Outline>(text) == before

  var saved = SavedOutline.read(text) else panic("it's readable")
  saved.settle("old")
  expect saved.outline.value == before
  saved.settle("new")
  expect saved == SavedOutline(after)
}
