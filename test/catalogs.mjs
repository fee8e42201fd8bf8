// Makes large catalogs and outlines, which are the same on every run.
let seed = 1

function random() {
  seed = seed * 48271 % 2147483647
  return seed / 2147483647
}

const word = rank => `w${rank.toString(36)}ord`

// As in prose, a few of the 20,000 words are common, and most are rare.
function description(length) {
  let text = ""
  while (text.length < length) text += `${word(Math.floor(20_000 ** random()))} `
  return `${text.slice(0, length - 1)}.`
}

export function appsFile(count, length) {
  const rows = Array.from({ length: count }, (_, at) => `App ${at},${description(length)},t${at % 7}`)
  return ["name,description,tags", ...rows].join("\n")
}

// Its 175 categories each ask for any of five rare words. `topCount` of them are at the top.
export function outlineFile(topCount) {
  const categories = Array.from({ length: 175 }, (_, at) => ({
    id: at + 1,
    parent: at < topCount ? 0 : at % topCount + 1,
    name: `Category ${at + 1}`,
    condition: {
      any_of: Array.from({ length: 5 }, () => ({ word: word(3000 + Math.floor(17_000 * random())) })),
    },
  }))
  return JSON.stringify({ tree: { categories, next_id: 176 } })
}
