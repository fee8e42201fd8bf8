// Makes large catalogs and outlines, which are the same on every run.
function randomFrom(seed) {
  return () => (seed = seed * 48271 % 2147483647) / 2147483647
}

const word = rank => `w${rank.toString(36)}ord`

// As in prose, a few of the 20,000 words are common, and most are rare. No category asks for a word
// that comes after the first dozen, so the length doesn't change what the page has to draw.
function description(length, random) {
  let text = ""
  for (let count = 0; text.length < length; count++) {
    text += word(Math.floor(20_000 ** random())) + (count < 12 ? " " : "s ")
  }
  return `${text.slice(0, length - 1)}.`
}

export function appsFile(count, length, tag) {
  const seeds = randomFrom(1)
  const rows = Array.from({ length: count }, (_, at) => {
    const random = randomFrom(Math.ceil(seeds() * 1e9))
    return `App ${at},${description(length, random)},${tag ?? `t${at % 7}`}`
  })
  return ["name,description,tags", ...rows].join("\n")
}

// Its 175 categories each ask for any of five rare words. `topCount` of them are at the top.
export function outlineFile(topCount) {
  const random = randomFrom(2)
  const categories = Array.from({ length: 175 }, (_, at) => ({
    id: at + 1,
    parent: at < topCount ? 0 : at % topCount + 1,
    name: `Category ${at + 1}`,
    condition: {
      any_of: Array.from({ length: 5 }, () => ({ word: word(3000 + Math.floor(17_000 * random())) })),
    },
  }))
  return JSON.stringify({ tree: { categories, next_id: 176 } })
}

export const gamesAndMusic = JSON.stringify({
  tree: {
    categories: [
      { id: 1, parent: 0, name: "Games", condition: { all_of: [{ tag: "game" }] } },
      { id: 2, parent: 1, name: "Chess", condition: { all_of: [{ word: "chess" }] } },
      { id: 3, parent: 0, name: "Music", condition: { all_of: [{ tag: "audio" }] } },
    ],
    next_id: 4,
  },
})
