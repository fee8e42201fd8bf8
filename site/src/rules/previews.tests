import ../testing/sketches { tagged, tree_of }
import ./tree { Place }

test "a category that moves into another loses the apps that its new parent turns away" {
  now = Outline(tree_of([(0, "audio"), (0, "podcast"), (2, "video")]))
  next = now.after(:move(2, Place { parent: 1 })) else panic("the move is allowed")
  apps = ["podcast", "audio podcast", "audio", "podcast audio", "video podcast"].map(
    tags => tagged(tags)
  )
  preview = Preview(now, next, Answers(apps))
  expect preview.flows() == [
    Flow { from: 1, to: 2, positions: [1, 3] },
    Flow { from: 2, to: 0, positions: [0] },
    Flow { from: 3, to: 0, positions: [4] },
  ]
  expect preview.traffic(Set.of([2])) == (2, 1)
  expect preview.traffic(Set.of([1, 2, 3])) == (0, 2)
}
