import random
import ./helpers { drop, mean, op, split, straight }
import ./model

test "copies take no flow stage" {
  expect mean().flow_stages() == [[1, 2], [3]]

  flow = split().then(split().beside(straight())).then(op("f").beside(op("g")).beside(op("h")))
  expect flow.stages() == [[0], [1, 4], [2, 3]] and flow.flow_stages() == [[2, 3, 4]]
}

test "a diagram with no steps has no flow stages" {
  expect straight(0).flow_stages() == [] and drop().flow_stages() == []
  expect split().then(straight().beside(drop())).flow_stages() == []
}

test "a step counts though nothing reads it, and a copy after the last step adds no stage" {
  expect op("f").then(drop()).beside(op("tick", 0, 0)).flow_stages() == [[0, 2]]
  expect op("f").then(split()).flow_stages() == [[0]]
}

test "a replacement's steps get flow stages of their own" {
  expect mean().replace(1, op("f").then(op("g"))).flow_stages() == [[1, 3], [2], [4]]
}

test "flow stages agree with sending a time down each wire, which only steps add to" (seed: u64) {
  var rng = random.new(seed), expected = List<List<Size>>(), at: Size = 0
  term = model.any_term(edit rng, 6)
  _ = model.send(term, List.filled(model.inputs_of(term).size, Size(0)), (box, ready) => {
    var time = ready.max() else 0
    if box.kind is :labeled(_) {
      expected.grow_to(time + 1, [])
      expected[time].push(at)
      time += 1
    }

    at += 1
    List.filled(box.outputs.size, time)
  })

  expect model.build(term).flow_stages() == expected
}
