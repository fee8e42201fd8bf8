// A made-up catalog of three thousand apps, which is the same on every visit.
import random
import ../rules/apps { App }

// Each line has a number of apps, their tags, the nouns for their names, and their descriptions.
const kinds_text: Str = embed "kinds.txt"

const adjectives = """
  Acorn Amber Aspen Badger Basalt Birch Bold Bramble Brisk Cedar Clear Clover Cobalt Comet Copper
  Coral Cozy Cricket Dapper Dawn Dune Easy Echo Ember Fable Fern Finch Fjord Flint Fox Free Frost
  Gecko Ginger Glow Harbor Hazel Heron Honest Humble Indigo Iris Ivy Jade Juniper Kestrel Kite
  Lantern Lark Lemon Lilac Little Lotus Lucid Lunar Magpie Maple Mellow Mint Moss Nimble Nova Oak
  Olive Onyx Open Orbit Otter Paper Pebble Pepper Pine Pixel Plain Plum Pocket Poppy Puffin Quartz
  Quiet Raven Reed Ripple Robin Rowan Saffron Sage Simple Slate Snappy Solar Sparrow Sprout Swift
  Tango Thistle Tidy Tiny Topaz Tulip Velvet Violet Walnut Willow Wren Zephyr Zinc
  """

// Any kind of app may have one of these tags, and then its description says so.
table Extra  | tag: Str     | chance: F64 | sentence: Str {
  offline    | "offline"    | 0.14        | "Works without a connection."
  ads        | "ads"        | 0.07        | "Shows a few ads."
  sync       | "sync"       | 0.09        | "Syncs between your devices."
  widget     | "widget"     | 0.06        | "Comes with a widget."
  tablet     | "tablet"     | 0.08        | "Makes good use of a large screen."
  accessible | "accessible" | 0.05        | "Tested with a screen reader."
}

data Kind { count: Int, tags: List<Text>, nouns: List<Text>, descriptions: List<Text> }

const kinds = kinds_text.lines().map(line => read_kind(line))

fn read_kind(line: Str) -> Kind {
  [count, tags, nouns, descriptions] = line.split('|').list() else panic("a kind has four columns")
  Kind {
    count: count.trim().to_int() else panic("a kind begins with a number"),
    tags: owned_words(tags),
    nouns: owned_words(nouns),
    descriptions: descriptions.split('/').map(description => "{description.trim()}."),
  }
}

fn owned_words(text: Str) -> List<Text> { text.words().map(word => "{word}") }

pub fn sample_apps() -> List<App> {
  var rng = random.new(3000), made = List<App>()
  for kind in kinds {
    // No two kinds share a noun, so no two apps share a name.
    names = owned_words(adjectives).flat_map(first => kind.nouns.map(noun => "{first} {noun}"))
    for name in rng.sample(names, kind.count) { made.push(invent(name, kind, edit rng)) }
  }

  made.sorted_by(app => app.name[..])
}

fn invent(name: Str, kind: Kind, edit rng: random.Rng) -> App {
  var description = rng.choice(kind.descriptions) else panic("a kind has descriptions")
  var tags = copy kind.tags
  for extra in Extra.all {
    if not rng.chance(extra.chance) { continue }
    tags.push(extra.tag)
    description.add(" {extra.sentence}")
  }

  App(name, name, description, tags)
}

test "the sample has three thousand apps, with different ids" {
  expect Set.of(sample_apps().map(app => app.id)).size == 3000
  expect sample_apps().size == 3000
}
