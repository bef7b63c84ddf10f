import json
import ./helpers { rect, wall_with }

test "an item has to be on the wall, and a step on the floor" {
  var wall = Wall(500, 400)
  item = Item { id: 1, kind: :scene, name: " ", area: rect(400, 300, 500, 400) }
  expect wall.put(item)
  expect not wall.put(Item { ..item, area: rect(401, 300, 501, 400) })
  expect not wall.put(Item { ..item, area: rect(400, 300, 409, 400) })
  expect not wall.put(Item { ..item, kind: :step })
  expect wall.items == [item]
  expect item.title() == "Unnamed scene"
}

test "a wall can't shrink past what's drawn on it" {
  var wall = wall_with(500, 400, [(:scene, rect(0, 0, 450, 300))])
  expect wall.resize(440, 400)?.name == "Scene 1"
  expect wall.width == 500
  expect wall.resize(450, 300) is none
  expect wall.bounds() == rect(0, 0, 450, 300)
}

test "a saved wall that breaks its rules isn't read" {
  saved =
    json.encode(wall_with(500, 400, [(:scene, rect(0, 0, 450, 300)), (:face, rect(0, 0, 30, 30))]))
  expect json.try_decode<Wall>(saved) is not none
  expect json.try_decode<Wall>(saved.replace("450", "501")) is none
  expect json.try_decode<Wall>(saved.replace(`"id":2`, `"id":1`)) is none
}

test "a saved wall isn't read if it gives a face a scene that it doesn't have" {
  saved =
    json.encode(wall_with(500, 400, [(:scene, rect(0, 0, 450, 300)), (:face, rect(0, 0, 30, 30))]))
  expect saved.contains("[[2,1]]")
  expect json.try_decode<Wall>(saved.replace("[[2,1]]", each("[[2,3]]", "[[2,2]]", "[[1,1]]")))
    is none
}
