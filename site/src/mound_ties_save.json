{"seed":1,"ground":{"males":[{"name":"Ingot","genes":{"dance":["h","h","h","b","b","h"],"taste":{"from_mother":["h","h"],"from_father":["s","h"]}},"parents":{"mother":"Hazel","father":"Gravel"},"twist":"slipped","berries":0},{"name":"Jasper","genes":{"dance":["s","b","b"],"taste":{"from_mother":["s","b","b"],"from_father":["s","h"]}},"parents":{"mother":"Elm","father":"Flint"},"twist":"shortened","berries":0},{"name":"Knuckle","genes":{"dance":["s","s","s","s"],"taste":{"from_mother":["s","s"],"from_father":["s","h"]}},"parents":{"mother":"Cycad","father":"Dash"},"twist":"repeated","berries":0},{"name":"Loam","genes":{"dance":["b","h","b","h"],"taste":{"from_mother":["b","s"],"from_father":["s","h"]}},"parents":{"mother":"Briar","father":"Basalt"},"twist":"copied","berries":0},{"name":"Marl","genes":{"dance":["b","h","s","h","s"],"taste":{"from_mother":["h","h"],"from_father":["b","h"]}},"parents":{"mother":"Dewy","father":"Basalt"},"twist":"spliced","berries":0},{"name":"Nugget","genes":{"dance":["s","s"],"taste":{"from_mother":["s","b","s"],"from_father":["s","h"]}},"parents":{"mother":"Ginkgo","father":"Ember"},"twist":"copied","berries":0},{"name":"Onyx","genes":{"dance":["s","h","h","b","b","h"],"taste":{"from_mother":["s","b","h"],"from_father":["s","b"]}},"parents":{"mother":"Fern","father":"Gravel"},"twist":"copied","berries":0},{"name":"Pumice","genes":{"dance":["s","h","h","b","h"],"taste":{"from_mother":["h","h","h"],"from_father":["s","h"]}},"parents":{"mother":"Alder","father":"Flint"},"twist":"slipped","berries":0}],"females":[{"name":"Iris","genes":{"dance":["s","s"],"taste":{"from_mother":["s","s"],"from_father":["s","h"]}},"parents":{"mother":"Cycad","father":"Dash"},"berries":0},{"name":"Juniper","genes":{"dance":["s","h","h","b","b"],"taste":{"from_mother":["s","b","b"],"from_father":["s","h"]}},"parents":{"mother":"Elm","father":"Flint"},"berries":0},{"name":"Kelp","genes":{"dance":["s","s"],"taste":{"from_mother":["s","s"],"from_father":["s","h"]}},"parents":{"mother":"Ginkgo","father":"Ember"},"berries":0},{"name":"Laurel","genes":{"dance":["s","h","h","b","b","h"],"taste":{"from_mother":["s","b","h"],"from_father":["s","h"]}},"parents":{"mother":"Fern","father":"Gravel"},"berries":0},{"name":"Myrtle","genes":{"dance":["s","h","h","b","b","h"],"taste":{"from_mother":["h","h"],"from_father":["s","h"]}},"parents":{"mother":"Hazel","father":"Gravel"},"berries":0},{"name":"Nettle","genes":{"dance":["s","h","h","b","b"],"taste":{"from_mother":["h","h"],"from_father":["s","h"]}},"parents":{"mother":"Alder","father":"Flint"},"berries":0},{"name":"Olive","genes":{"dance":["b","h","b","h"],"taste":{"from_mother":["b","s"],"from_father":["s","h"]}},"parents":{"mother":"Briar","father":"Basalt"},"berries":0},{"name":"Poppy","genes":{"dance":["b","h","b","h"],"taste":{"from_mother":["h","h"],"from_father":["s","b"]}},"parents":{"mother":"Dewy","father":"Basalt"},"berries":0}],"surfaces":["earth","earth","earth","earth","earth"]},"springs":[{"program":[{"name":"Flint","dance":["s","h","h","b","b"],"energy":10,"surface":"earth","track":["s","h","h","b","b"]},{"name":"Basalt","dance":["b","h","b","h"],"energy":10,"surface":"earth","track":["b","h","b","h"]},{"name":"Gravel","dance":["s","h","h","b","b","h"],"energy":10,"surface":"earth","track":["s","h","h","b","b"]},{"name":"Dash","dance":["s","s"],"energy":10,"surface":"earth","track":["s","s"]},{"name":"Ember","dance":["s","s"],"energy":10,"surface":"earth","track":["s","s"]}],"verdicts":[{"name":"Alder","taste":{"from_mother":["h","h"],"from_father":["h","h","h"]},"berries":0,"lookout":"west","choice":"mound"},{"name":"Briar","taste":{"from_mother":["s","b"],"from_father":["b","s"]},"berries":0,"lookout":"west","choice":"west_ring"},{"name":"Cycad","taste":{"from_mother":["b","b"],"from_father":["s","s"]},"berries":0,"lookout":"west","choice":"west_nook"},{"name":"Dewy","taste":{"from_mother":["h","h"],"from_father":["b","h"]},"berries":0,"lookout":"middle","choice":"west_ring"},{"name":"Elm","taste":{"from_mother":["b","b"],"from_father":["s","b","b"]},"berries":0,"lookout":"middle","choice":"mound"},{"name":"Fern","taste":{"from_mother":["s","b","h"],"from_father":["h","h"]},"berries":0,"lookout":"east","choice":"east_ring"},{"name":"Ginkgo","taste":{"from_mother":["s","b","s"],"from_father":["s","s"]},"berries":0,"lookout":"east","choice":"east_nook"},{"name":"Hazel","taste":{"from_mother":["h","h"],"from_father":["h","h"]},"berries":0,"lookout":"east","choice":"east_ring"}]}]}
