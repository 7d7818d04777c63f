import test_tabs { css }
import ../pages { drag, open_game, point, save_of }
import ../rules/helpers { fed, game_on, sample_ground, visited }

with test_tabs

test "a click on a male changes nothing once the basket is empty, and the hint says why" {
  tab = open_game(game_on(fed(sample_ground(), [(:male(0), 8), (:male(6), 8), (:male(7), 4)])))
  saved = save_of(tab)
  drag(tab, [(380.0, 490.0)])
  expect save_of(tab) == saved
  expect tab.texts(css(".hint")) == ["Drag Basalt to move him. The basket is empty."]
}

test "while a wanderer is carried over the grass, the hint says where to drop her" {
  tab = open_game(visited(sample_ground()))
  point(tab, 1090.0, 510.0)
  tab.pointer_down()
  point(tab, 600.0, 560.0)
  expect tab.texts(css(".hint")) == ["Drop the wanderer on the female who is to step aside."]
}
