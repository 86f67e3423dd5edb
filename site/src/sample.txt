# A made-up corner of an encyclopedia. Every link seemed reasonable to whoever added it.

# Spoons and their relatives
Teaspoon > Spoons > Cutlery > Kitchen utensils
Soup spoon > Spoons
Lovespoon > Spoons
Spork > Spoons
Spork > Forks > Cutlery
Pastry fork > Forks
Butter knife > Cutlery
Whisk > Kitchen utensils
Spoons > Kitchen utensils

# Tea
Teaspoon > Teaware > Category:Tea > Hot drinks
Teapot > Teaware
Tea cosy > Teaware
Samovar > Teaware
Tea > Category:Tea
Earl Grey > Category:Tea
Masala chai > Category:Tea
Masala chai > Hot drinks
Boston Tea Party > History of tea > Category:Tea
Espresso > Coffee > Hot drinks
Espresso > Hot drinks
Category:Tea > Crops of volcanic soil > Volcanic soil > Volcanic ash > Volcanic eruptions > Volcanoes
Coffee > Crops of volcanic soil
San Marzano tomato > Crops of volcanic soil
Andisol > Volcanic soil

# Sharp things
Cutlery > Blades > Category:Obsidian > Volcanic glass > Volcanic rocks > Volcanoes
Steak knife > Cutlery
Steak knife > Blades
Ice skate > Blades
Macuahuitl > Blades
Obsidian > Category:Obsidian
Obsidian > Volcanic glass
Pumice > Volcanic glass
Basalt > Volcanic rocks

# Shiny things
Cutlery > Silverware > Silver > Volcanic ores > Volcanic rocks
Apostle spoon > Spoons
Apostle spoon > Silverware
Fish slice > Cutlery
Fish slice > Silverware
Stanley Cup > Silverware
Werewolf > Silver in folklore > Silver
Sulfur > Volcanic ores

# Actual volcanoes
Mount Etna > Active volcanoes > Volcanoes
Krakatoa > Active volcanoes
Krakatoa > Volcanic eruptions
Mount Fuji > Active volcanoes
Olympus Mons > Volcanoes

# Breakfast
Croissant > Pastries
Cinnamon roll > Pastries
Pastry fork > Pastry tools > Pastries
Croissant > Crescent-shaped foods > Crescents > Phases of the Moon > Moon > Solar System
Banana > Crescent-shaped foods
Fertile Crescent > Crescents
Blue moon > Phases of the Moon
Werewolf > Full moon > Phases of the Moon
Lunar eclipse > Moon
Lunar eclipse > Solar System
Olympus Mons > Mars > Solar System
Phobos > Mars
Phobos > Solar System

# Bath time, which has a loop in it
Rubber duck > Bath toys > Bathing > Roman baths > Roman engineering > Siege warfare
Bubble bath > Bathing
Pumice > Bathing
Roman baths > Bathing
Baths of Caracalla > Roman baths
Pont du Gard > Roman engineering
Trebuchet > Siege warfare
Battering ram > Siege warfare
