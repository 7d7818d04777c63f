{"seed":1,"ground":{"males":[{"name":"Ingot","genes":{"dance":["h","h","h","h"],"taste":{"from_mother":["h","h"],"from_father":["s","h"]}},"parents":{"mother":"Briar","father":"Ash"},"twist":"slipped","berries":0},{"name":"Jasper","genes":{"dance":["h","h"],"taste":{"from_mother":["b","b"],"from_father":["s","h"]}},"parents":{"mother":"Elm","father":"Ash"},"twist":"shortened","berries":0},{"name":"Knuckle","genes":{"dance":["b","h","b","h","h","h"],"taste":{"from_mother":["b","b"],"from_father":["s","h"]}},"parents":{"mother":"Dewy","father":"Ash"},"twist":"repeated","berries":0},{"name":"Loam","genes":{"dance":["b","h","h","h"],"taste":{"from_mother":["b","b"],"from_father":["s","h"]}},"parents":{"mother":"Hazel","father":"Ash"},"twist":"copied","berries":0},{"name":"Marl","genes":{"dance":["b","h","s","h","s"],"taste":{"from_mother":["h","h"],"from_father":["b","h"]}},"parents":{"mother":"Alder","father":"Ash"},"twist":"spliced","berries":0},{"name":"Nugget","genes":{"dance":["b","h","h","s"],"taste":{"from_mother":["h","h"],"from_father":["s","h"]}},"parents":{"mother":"Ginkgo","father":"Ash"},"twist":"slipped","berries":0},{"name":"Onyx","genes":{"dance":["b","h","h","h"],"taste":{"from_mother":["h","h"],"from_father":["s","b"]}},"parents":{"mother":"Fern","father":"Ash"},"twist":"copied","berries":0},{"name":"Pumice","genes":{"dance":["b","h","h","h"],"taste":{"from_mother":["b","b"],"from_father":["s","h"]}},"parents":{"mother":"Cycad","father":"Ash"},"twist":"copied","berries":0}],"females":[{"name":"Iris","genes":{"dance":["b","h","h","h"],"taste":{"from_mother":["b","b"],"from_father":["s","h"]}},"parents":{"mother":"Dewy","father":"Ash"},"berries":0},{"name":"Juniper","genes":{"dance":["b","h","h","h"],"taste":{"from_mother":["b","b"],"from_father":["s","h"]}},"parents":{"mother":"Elm","father":"Ash"},"berries":0},{"name":"Kelp","genes":{"dance":["b","h","h","h"],"taste":{"from_mother":["b","b"],"from_father":["s","h"]}},"parents":{"mother":"Ginkgo","father":"Ash"},"berries":0},{"name":"Laurel","genes":{"dance":["b","h","h","h"],"taste":{"from_mother":["h","h"],"from_father":["s","h"]}},"parents":{"mother":"Fern","father":"Ash"},"berries":0},{"name":"Myrtle","genes":{"dance":["b","h","h","h"],"taste":{"from_mother":["b","b"],"from_father":["s","h"]}},"parents":{"mother":"Briar","father":"Ash"},"berries":0},{"name":"Nettle","genes":{"dance":["b","h","h","h"],"taste":{"from_mother":["h","h"],"from_father":["s","h"]}},"parents":{"mother":"Cycad","father":"Ash"},"berries":0},{"name":"Olive","genes":{"dance":["b","h","h","h"],"taste":{"from_mother":["b","b"],"from_father":["s","h"]}},"parents":{"mother":"Hazel","father":"Ash"},"berries":0},{"name":"Poppy","genes":{"dance":["b","h","h","h"],"taste":{"from_mother":["h","h"],"from_father":["s","b"]}},"parents":{"mother":"Alder","father":"Ash"},"berries":0}],"surfaces":["earth","earth","earth","earth","earth"]},"springs":[{"program":[{"name":"Ash","dance":["b","h","h","h"],"energy":26,"surface":"earth","track":["b","h","h","h"]},{"name":"Basalt","dance":["s","s","s","s"],"energy":10,"surface":"earth","track":["s","s","s","s"]},{"name":"Cinder","dance":["s","s","s","s"],"energy":10,"surface":"earth","track":["s","s","s","s"]},{"name":"Dash","dance":["s","s","s","s"],"energy":10,"surface":"earth","track":["s","s","s","s"]},{"name":"Ember","dance":["s","s","s","s"],"energy":10,"surface":"earth","track":["s","s","s","s"]}],"verdicts":[{"name":"Alder","taste":{"from_mother":["h","h"],"from_father":["b","b"]},"berries":0,"lookout":"west","choice":"mound"},{"name":"Briar","taste":{"from_mother":["h","h"],"from_father":["b","b"]},"berries":0,"lookout":"west","choice":"mound"},{"name":"Cycad","taste":{"from_mother":["h","h"],"from_father":["b","b"]},"berries":0,"lookout":"west","choice":"mound"},{"name":"Dewy","taste":{"from_mother":["h","h"],"from_father":["b","b"]},"berries":0,"lookout":"middle","choice":"mound"},{"name":"Elm","taste":{"from_mother":["h","h"],"from_father":["b","b"]},"berries":0,"lookout":"middle","choice":"mound"},{"name":"Fern","taste":{"from_mother":["h","h"],"from_father":["b","b"]},"berries":0,"lookout":"east","choice":"mound"},{"name":"Ginkgo","taste":{"from_mother":["h","h"],"from_father":["b","b"]},"berries":0,"lookout":"east","choice":"mound"},{"name":"Hazel","taste":{"from_mother":["h","h"],"from_father":["b","b"]},"berries":0,"lookout":"east","choice":"mound"}]}]}
