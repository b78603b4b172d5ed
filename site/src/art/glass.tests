import ./inspect { tint_at }
import ./shapes { box }

test "a later pane covers an earlier one, wherever the picture is put" {
  var glass = Glass()
  glass.pane(box(0, -5, 20, 5), tints.ruby)
  glass.pane(box(10, -5, 20, 5), tints.gold)
  placed = glass.scaled(2).turned(90).at((100, 100))
  expect tint_at(placed, (100, 110)) == tints.ruby
  expect tint_at(placed, (100, 130)) == tints.gold
  expect tint_at(placed, (130, 100)) is none
}
