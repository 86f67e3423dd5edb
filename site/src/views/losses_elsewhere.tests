import test_tabs { css }
import ../helpers { losses_shown, open_teaspoon_marked }

with test_tabs

test "a verdict shows what every other category would lose, the largest loss first" {
  tab = open_teaspoon_marked()
  expect tab.is_visible("14 other categories would lose articles")
  most = ["Crops of volcanic soil", "Volcanic ash", "Volcanic eruptions", "Volcanic soil"]
  rest = [
    "Blades", "Category:Obsidian", "Cutlery", "Kitchen utensils", "Silver", "Silverware", "Spoons",
    "Volcanic glass", "Volcanic ores", "Volcanic rocks",
  ]
  expect losses_shown(tab) == most.map(it => "{it}: 8 articles") + rest.map(it => "{it}: 1 article")
  for name in ["Volcanic ash", "Silver"] { tab.click(css(".loser", text: name)) }
  expect tab.texts(css(".lost-articles")) == [
    "Boston Tea Party · Earl Grey · Masala chai · Samovar · Tea · Tea cosy · Teapot · Teaspoon",
    "Teaspoon",
  ]
  tab.click("Choice 9 takes 26 others")
  expect tab.is_visible("No other category would lose an article.")
}
