{"seed":20270108,"ground":{"males":[{"name":"Cinder","genes":{"dance":["h","s","h","h","s","s","h","h","s","h","s","h","h","h","s","h","s","h","h","s","h","s"],"taste":{"from_mother":["h","s"],"from_father":["h","s"]}},"parents":{"mother":"Ginkgo","father":"Basalt"},"twist":"copied","berries":7},{"name":"Dash","genes":{"dance":["h","s","h","s","h","s","h","h","s","h","s"],"taste":{"from_mother":["s","s","h"],"from_father":["s","s","h"]}},"parents":{"mother":"Hazel","father":"Zigzag"},"twist":"spliced","berries":0},{"name":"Ember","genes":{"dance":["h","s","h","s","h","s","h","h","s","s","h","h","s","h","s","h","h","s","h","s"],"taste":{"from_mother":["s","s","h"],"from_father":["s","s","h"]}},"parents":{"mother":"Elm","father":"Strut"},"twist":"copied","berries":0},{"name":"Flint","genes":{"dance":["h","s","h","s","h","s","h","h","s","h","h","s","h","s"],"taste":{"from_mother":["h","b"],"from_father":["h","s"]}},"parents":{"mother":"Juniper","father":"Strut"},"twist":"shortened","berries":0},{"name":"Gravel","genes":{"dance":["h","s","h","s","h","s","h","h","s","s","h","h","s","h","h","s","h","h","s","h","s","h","h","s","h","s"],"taste":{"from_mother":["h","s"],"from_father":["h","s"]}},"parents":{"mother":"Dewy","father":"Strut"},"twist":"repeated","berries":0},{"name":"Hob","genes":{"dance":["h","s","h","h","s","s","h","h","s","h","s","h","s","h","h","s","h","h","s","h","s","h","h","s","h","s"],"taste":{"from_mother":["s","s","h"],"from_father":["h","b","b"]}},"parents":{"mother":"Iris","father":"Zigzag"},"twist":"repeated","berries":0},{"name":"Ingot","genes":{"dance":["h","s","h","s","s","h","s","h","s","h","h","s","s","h","h","s","h","s","h","h","s","h","s"],"taste":{"from_mother":["h","s","s"],"from_father":["s","h","h"]}},"parents":{"mother":"Fern","father":"Strut"},"twist":"repeated","berries":0},{"name":"Jasper","genes":{"dance":["h","s","h","s","h","s","h","h","s","s","h","s","s","h","h","s","h","s","h","h","s","h","s"],"taste":{"from_mother":["h","s"],"from_father":["h","s"]}},"parents":{"mother":"Cycad","father":"Strut"},"twist":"repeated","berries":7}],"females":[{"name":"Kelp","genes":{"dance":["h","s","h","s","h","s","h","h","s","s","h","h","s","h","s","h","h","s","h","s"],"taste":{"from_mother":["h","s"],"from_father":["h","s","h"]}},"parents":{"mother":"Fern","father":"Strut"},"berries":3},{"name":"Laurel","genes":{"dance":["h","s","h","s","h","s","h","h","s","s","h","h","s","h","s","h","h","s","h","s"],"taste":{"from_mother":["s","s","h"],"from_father":["h","s"]}},"parents":{"mother":"Elm","father":"Strut"},"berries":0},{"name":"Myrtle","genes":{"dance":["h","s","h","h","s","s","h","h","s","h","h","s","h","h","s","h","s","h","h","s","h","s"],"taste":{"from_mother":["s","s","h"],"from_father":["h","b","b"]}},"parents":{"mother":"Iris","father":"Zigzag"},"berries":0},{"name":"Nettle","genes":{"dance":["h","s","h","s","h","s","h","h","s","s","h","h","s","h","s","h","h","s","h","s"],"taste":{"from_mother":["h","s","h"],"from_father":["h","s"]}},"parents":{"mother":"Juniper","father":"Strut"},"berries":3},{"name":"Olive","genes":{"dance":["h","s","h","s","h","s","h","h","s","s","h","h","s","h","s","h","h","s","h","s"],"taste":{"from_mother":["h","s"],"from_father":["h","s"]}},"parents":{"mother":"Dewy","father":"Strut"},"berries":0},{"name":"Poppy","genes":{"dance":["h","s","h","h","s","s","h","h","s","h","h","s","h","h","s","h","s","h","h","s","h","s"],"taste":{"from_mother":["s","s","h"],"from_father":["h","b","b"]}},"parents":{"mother":"Hazel","father":"Zigzag"},"berries":0},{"name":"Quince","genes":{"dance":["h","s","h","s","h","s","h","h","s","s","h","h","s","h","s","h","h","s","h","s"],"taste":{"from_mother":["s","s","h"],"from_father":["s","s","h"]}},"parents":{"mother":"Cycad","father":"Strut"},"berries":0},{"name":"Reed","genes":{"dance":["h","s","h","h","s","s","h","h","s","h","s","h","h","h","s","h","s","h","h","s","h","s"],"taste":{"from_mother":["h","s"],"from_father":["h","s"]}},"parents":{"mother":"Ginkgo","father":"Basalt"},"berries":0}],"surfaces":["moss","earth","sand","clay","moss"]},"springs":[{"program":[{"name":"Hob","dance":["b","h","h","s"],"energy":10,"surface":"earth","track":["b","h","h","s"]},{"name":"Basalt","dance":["h","s","h","h"],"energy":10,"surface":"sand","track":["h","s","h","h"]},{"name":"Cinder","dance":["b","s","b","h","h","b"],"energy":10,"surface":"clay","track":["b","s","b","h","h","b"]},{"name":"Dash","dance":["b","h","h","b","h","b"],"energy":10,"surface":"moss","track":["b","h","h","b","h"]},{"name":"Ember","dance":["b","s","b","b"],"energy":10,"surface":"earth","track":["b","s","b","b"]}],"verdicts":[{"name":"Alder","taste":{"from_mother":["b","h"],"from_father":["h","s","b"]},"berries":0,"lookout":"west","choice":"west_nook"},{"name":"Briar","taste":{"from_mother":["s","h"],"from_father":["h","b","s"]},"berries":0,"lookout":"west","choice":"west_ring"},{"name":"Cycad","taste":{"from_mother":["h","h"],"from_father":["h","h"]},"berries":0,"lookout":"west","choice":"west_ring"},{"name":"Dewy","taste":{"from_mother":["s","s"],"from_father":["b","h"]},"berries":0,"lookout":"middle","choice":"east_ring"},{"name":"Elm","taste":{"from_mother":["h","h"],"from_father":["s","s"]},"berries":0,"lookout":"middle","choice":"east_ring"},{"name":"Fern","taste":{"from_mother":["h","s"],"from_father":["b","s","h"]},"berries":0,"lookout":"east","choice":"mound"},{"name":"Ginkgo","taste":{"from_mother":["h","h"],"from_father":["s","s"]},"berries":0,"lookout":"east","choice":"east_ring"},{"name":"Hazel","taste":{"from_mother":["b","h"],"from_father":["s","s"]},"berries":0,"lookout":"east","choice":"east_ring"}]},{"program":[{"name":"Ingot","dance":["h","s","h","s","h","h"],"energy":10,"surface":"sand","track":["h","s","h","s"]},{"name":"Pumice","dance":["b","h","h","b","h","h","b","h","b"],"energy":18,"surface":"clay","track":["b","h","h","b","h","h","b","h","b"]},{"name":"Knuckle","dance":["h","s"],"energy":10,"surface":"moss","track":["h","s"]},{"name":"Loam","dance":["b","s","b","h","h","b","h","h","b"],"energy":10,"surface":"earth","track":["b","s","b","h","h"]},{"name":"Marl","dance":["h","s","h","h"],"energy":10,"surface":"sand","track":["h","s","h","h"]}],"verdicts":[{"name":"Iris","taste":{"from_mother":["h","h"],"from_father":["b","b"]},"berries":0,"lookout":"west","choice":"west_ring"},{"name":"Juniper","taste":{"from_mother":["s","s"],"from_father":["b","b"]},"berries":0,"lookout":"west","choice":"west_ring"},{"name":"Kelp","taste":{"from_mother":["h","h"],"from_father":["h","h","h"]},"berries":0,"lookout":"west","choice":"west_ring"},{"name":"Laurel","taste":{"from_mother":["b","s"],"from_father":["b","b","b"]},"berries":0,"lookout":"middle","choice":"west_ring"},{"name":"Myrtle","taste":{"from_mother":["h","b","s"],"from_father":["s","h"]},"berries":0,"lookout":"middle","choice":"mound"},{"name":"Nettle","taste":{"from_mother":["s","s"],"from_father":["b","b"]},"berries":0,"lookout":"east","choice":"east_ring"},{"name":"Olive","taste":{"from_mother":["h","s"],"from_father":["s","s","s"]},"berries":0,"lookout":"east","choice":"mound"},{"name":"Poppy","taste":{"from_mother":["s","s"],"from_father":["b","b"]},"berries":0,"lookout":"east","choice":"east_ring"}]},{"program":[{"name":"Quill","dance":["b","h","h","b","h","b","h","h","b","h","b"],"energy":10,"surface":"clay","track":["b","h","h","b","h","b"]},{"name":"Rumble","dance":["b","h","h","b","h","h","h","b","h","h","b","h","b"],"energy":10,"surface":"moss","track":["b","h","h","b","h","h"]},{"name":"Yip","dance":["h","s","h","s"],"energy":26,"surface":"earth","track":["h","s","h","s"]},{"name":"Tuff","dance":["b","h","h","b","h","b"],"energy":10,"surface":"sand","track":["b","h","h","b"]},{"name":"Umber","dance":["h","b"],"energy":10,"surface":"clay","track":["h","b"]}],"verdicts":[{"name":"Quince","taste":{"from_mother":["b","b"],"from_father":["s","h"]},"berries":0,"lookout":"west","choice":"west_ring"},{"name":"Reed","taste":{"from_mother":["h","h"],"from_father":["b","h"]},"berries":0,"lookout":"west","choice":"west_ring"},{"name":"Sedge","taste":{"from_mother":["s","s"],"from_father":["b","h"]},"berries":0,"lookout":"west","choice":"west_ring"},{"name":"Tansy","taste":{"from_mother":["h","b","s"],"from_father":["h","s"]},"berries":0,"lookout":"middle","choice":"east_ring"},{"name":"Una","taste":{"from_mother":["b","b","b"],"from_father":["b","h"]},"berries":0,"lookout":"middle","choice":"west_ring"},{"name":"Violet","taste":{"from_mother":["s","s","s"],"from_father":["h","h","h"]},"berries":0,"lookout":"east","choice":"east_ring"},{"name":"Willow","taste":{"from_mother":["h","h","h"],"from_father":["h","s","b"]},"berries":0,"lookout":"east","choice":"east_ring"},{"name":"Yarrow","taste":{"from_mother":["s","s","h"],"from_father":["s","h"]},"berries":0,"lookout":"east","choice":"east_ring"}]},{"program":[{"name":"Zinc","dance":["h","s","h","s","h","s","h","h"],"energy":10,"surface":"moss","track":["h","s","h","s","h","s","h"]},{"name":"Agate","dance":["b","h","h","b","h","h","h","b","h","h","b","h","h","b","h","b"],"energy":10,"surface":"earth","track":["b","h","h","b","h"]},{"name":"Boulder","dance":["h","s","h","h","s","h","s"],"energy":10,"surface":"sand","track":["h","s","h","h"]},{"name":"Hubbub","dance":["b","h","b","b","h","h","h","b","h","h","b","h","b"],"energy":34,"surface":"clay","track":["b","h","b","b","h","h","h","b","h","h","b","h","b"]},{"name":"Dune","dance":["b","h","h","b","h","h","h","b","h","h","b","h","b"],"energy":10,"surface":"moss","track":["b","h","h","b","h","h"]}],"verdicts":[{"name":"Zinnia","taste":{"from_mother":["h","s","b"],"from_father":["h","b","s"]},"berries":0,"lookout":"west","choice":"west_ring"},{"name":"Amber","taste":{"from_mother":["b","h"],"from_father":["b","b"]},"berries":0,"lookout":"west","choice":"west_nook"},{"name":"Bracken","taste":{"from_mother":["s","h"],"from_father":["s","h"]},"berries":0,"lookout":"west","choice":"mound"},{"name":"Clover","taste":{"from_mother":["b","b"],"from_father":["b","s"]},"berries":0,"lookout":"middle","choice":"west_ring"},{"name":"Dahlia","taste":{"from_mother":["s","s","s"],"from_father":["h","b","s"]},"berries":0,"lookout":"middle","choice":"east_ring"},{"name":"Fennel","taste":{"from_mother":["h","b"],"from_father":["s","h"]},"berries":0,"lookout":"east","choice":"mound"},{"name":"Gorse","taste":{"from_mother":["s","s"],"from_father":["b","s"]},"berries":0,"lookout":"east","choice":"east_ring"},{"name":"Heather","taste":{"from_mother":["h","h"],"from_father":["b","s"]},"berries":0,"lookout":"east","choice":"east_nook"}]},{"program":[{"name":"Jig","dance":["b","h","b","b","h","h","h","b","h","h","b","h","h","b","h","b"],"energy":10,"surface":"earth","track":["b","h","b","b","h"]},{"name":"Kip","dance":["h","s","h","h","s","h","h","s","h","s"],"energy":10,"surface":"sand","track":["h","s","h","h"]},{"name":"Lark","dance":["h","s","h","h","s","h","h","s","h","s"],"energy":10,"surface":"clay","track":["h","s","h","h"]},{"name":"Mica","dance":["b","h","h","b","h","h","h","b","h","h","b","h","h","b","h","h","b","h","b"],"energy":10,"surface":"moss","track":["b","h","h","b","h","h"]},{"name":"Quartz","dance":["h","s","h","s","h","s","h","s","h","s","h","h"],"energy":42,"surface":"earth","track":["h","s","h","s","h","s","h","s","h","s","h","h"]}],"verdicts":[{"name":"Ivy","taste":{"from_mother":["s","s"],"from_father":["h","b","s"]},"berries":0,"lookout":"west","choice":"west_ring"},{"name":"Jonquil","taste":{"from_mother":["h","b"],"from_father":["h","s"]},"berries":0,"lookout":"west","choice":"west_ring"},{"name":"Lotus","taste":{"from_mother":["b","s"],"from_father":["s","s","s"]},"berries":0,"lookout":"west","choice":"west_ring"},{"name":"Mallow","taste":{"from_mother":["b","h"],"from_father":["b","b"]},"berries":0,"lookout":"middle","choice":"mound"},{"name":"Nutmeg","taste":{"from_mother":["b","s"],"from_father":["b","s"]},"berries":0,"lookout":"middle","choice":"east_ring"},{"name":"Orchid","taste":{"from_mother":["h","h"],"from_father":["b","b"]},"berries":0,"lookout":"east","choice":"east_ring"},{"name":"Pepper","taste":{"from_mother":["h","b","s"],"from_father":["b","s"]},"berries":0,"lookout":"east","choice":"east_ring"},{"name":"Rowan","taste":{"from_mother":["s","h"],"from_father":["h","s"]},"berries":0,"lookout":"east","choice":"east_nook"}]},{"program":[{"name":"Ash","dance":["h","s","h","h","s","h","h","s","h","h","s","h","s"],"energy":50,"surface":"sand","track":["h","s","h","h","s","h","h","s","h","h","s","h","s"]},{"name":"Strut","dance":["h","s","h","h","s","h","h","s","h","s"],"energy":10,"surface":"clay","track":["h","s","h","h"]},{"name":"Tango","dance":["h","s","h","h","s","h","h","s","h","s"],"energy":10,"surface":"moss","track":["h","s","h","h","s","h","h"]},{"name":"Vesper","dance":["h","s","h","h","s","h","h","s","h","h","s","h","s"],"energy":10,"surface":"earth","track":["h","s","h","h","s"]},{"name":"Whirl","dance":["h","s","h","s","h","s","h","s","h","s"],"energy":10,"surface":"sand","track":["h","s","h","s"]}],"verdicts":[{"name":"Sorrel","taste":{"from_mother":["b","s"],"from_father":["s","s","s"]},"berries":0,"lookout":"west","choice":"west_ring"},{"name":"Thistle","taste":{"from_mother":["s","s"],"from_father":["h","b","s"]},"berries":0,"lookout":"west","choice":"west_ring"},{"name":"Vetch","taste":{"from_mother":["b","b"],"from_father":["b","b"]},"berries":0,"lookout":"west","choice":"west_ring"},{"name":"Alder","taste":{"from_mother":["h","s"],"from_father":["s","h"]},"berries":0,"lookout":"middle","choice":"mound"},{"name":"Briar","taste":{"from_mother":["b","b"],"from_father":["s","s","s"]},"berries":0,"lookout":"middle","choice":"east_ring"},{"name":"Cycad","taste":{"from_mother":["h","s"],"from_father":["h","s"]},"berries":0,"lookout":"east","choice":"mound"},{"name":"Dewy","taste":{"from_mother":["b","s"],"from_father":["s","s","s"]},"berries":0,"lookout":"east","choice":"east_ring"},{"name":"Elm","taste":{"from_mother":["s","s","s"],"from_father":["h","b","s"]},"berries":0,"lookout":"east","choice":"east_ring"}]},{"program":[{"name":"Basalt","dance":["h","s","h","h","s","h","h","s","h","h","s","h","s"],"energy":10,"surface":"clay","track":["h","s","h","h"]},{"name":"Ingot","dance":["h","s","h","h","s","h","h","s","h","s","h","s"],"energy":58,"surface":"moss","track":["h","s","h","h","s","h","h","s","h","s","h","s"]},{"name":"Dash","dance":["h","s","h","h","s","h","h","s","h","h","s","h","s"],"energy":10,"surface":"earth","track":["h","s","h","h","s"]},{"name":"Ember","dance":["h","s","h","h","s","h","h","s","h","s","h","s"],"energy":10,"surface":"sand","track":["h","s","h","h"]},{"name":"Flint","dance":["h","s","h","h","s","h","h","s","h","s"],"energy":10,"surface":"clay","track":["h","s","h","h"]}],"verdicts":[{"name":"Fern","taste":{"from_mother":["b","b"],"from_father":["b","s"]},"berries":0,"lookout":"west","choice":"west_ring"},{"name":"Ginkgo","taste":{"from_mother":["h","h","s"],"from_father":["h","s"]},"berries":0,"lookout":"west","choice":"west_ring"},{"name":"Hazel","taste":{"from_mother":["h","s"],"from_father":["h","b","s"]},"berries":0,"lookout":"west","choice":"west_ring"},{"name":"Iris","taste":{"from_mother":["s","s","s"],"from_father":["h","s"]},"berries":0,"lookout":"middle","choice":"west_ring"},{"name":"Juniper","taste":{"from_mother":["s","h"],"from_father":["s","s","h"]},"berries":0,"lookout":"middle","choice":"west_ring"},{"name":"Kelp","taste":{"from_mother":["s","s","s"],"from_father":["b","s"]},"berries":0,"lookout":"east","choice":"east_ring"},{"name":"Laurel","taste":{"from_mother":["s","s"],"from_father":["b","s"]},"berries":0,"lookout":"east","choice":"east_ring"},{"name":"Myrtle","taste":{"from_mother":["b","b"],"from_father":["h","b"]},"berries":0,"lookout":"east","choice":"east_ring"}]},{"program":[{"name":"Jasper","dance":["h","s","h","h","s","h","h","s","h","h","s","h","s","h","h","s","h","h","s","h","s"],"energy":10,"surface":"moss","track":["h","s","h","h","s","h","h"]},{"name":"Knuckle","dance":["h","s","h","h","s","h","h","s","h","s","h","s"],"energy":10,"surface":"earth","track":["h","s","h","h","s"]},{"name":"Quill","dance":["h","s","h","h","s","h","s","h","h","s","h","s"],"energy":66,"surface":"sand","track":["h","s","h","h","s","h","s","h","h","s","h","s"]},{"name":"Marl","dance":["h","s","h","h","s","h","h","s","h","h","s","h","s"],"energy":10,"surface":"clay","track":["h","s","h","h"]},{"name":"Nugget","dance":["h","s","h","h","h","h","s","h","h","s","h","s","h","s"],"energy":10,"surface":"moss","track":["h","s","h","h","h","h","s","h"]}],"verdicts":[{"name":"Nettle","taste":{"from_mother":["h","h","s"],"from_father":["h","s"]},"berries":0,"lookout":"west","choice":"west_ring"},{"name":"Olive","taste":{"from_mother":["s","s","s"],"from_father":["s","s","s"]},"berries":0,"lookout":"west","choice":"west_ring"},{"name":"Poppy","taste":{"from_mother":["b","s"],"from_father":["s","s","s"]},"berries":0,"lookout":"west","choice":"west_ring"},{"name":"Quince","taste":{"from_mother":["h","b","s"],"from_father":["s","s","s"]},"berries":0,"lookout":"middle","choice":"west_ring"},{"name":"Reed","taste":{"from_mother":["b","b"],"from_father":["h","b"]},"berries":0,"lookout":"middle","choice":"east_ring"},{"name":"Sedge","taste":{"from_mother":["b","b"],"from_father":["s","s","s"]},"berries":0,"lookout":"east","choice":"east_ring"},{"name":"Tansy","taste":{"from_mother":["h","s"],"from_father":["s","s","s"]},"berries":0,"lookout":"east","choice":"east_ring"},{"name":"Una","taste":{"from_mother":["s","s","h"],"from_father":["h","s"]},"berries":0,"lookout":"east","choice":"east_ring"}]},{"program":[{"name":"Rumble","dance":["h","s","h","h","s","h","h","s","h","s","h","s"],"energy":10,"surface":"earth","track":["h","s","h","h","s"]},{"name":"Shale","dance":["h","s","h","h","s","h","h","s","h","h","s","h","s","h","s"],"energy":10,"surface":"sand","track":["h","s","h","h"]},{"name":"Tuff","dance":["h","s","h","h","s","h","h","s","h","h","s","h","s","h","s"],"energy":10,"surface":"clay","track":["h","s","h","h"]},{"name":"Zinc","dance":["h","s","h","h","s","s","h","h","s","h","s","h","h","s","h","s"],"energy":74,"surface":"moss","track":["h","s","h","h","s","s","h","h","s","h","s","h","h","s","h","s"]},{"name":"Vim","dance":["h","s","h","h","s","h","h","h","s","h","h","s","h","s","h","s"],"energy":10,"surface":"earth","track":["h","s","h","h","s"]}],"verdicts":[{"name":"Violet","taste":{"from_mother":["b","b"],"from_father":["h","s"]},"berries":2,"lookout":"west","choice":"west_nook"},{"name":"Willow","taste":{"from_mother":["h","s"],"from_father":["h","s"]},"berries":2,"lookout":"west","choice":"west_nook"},{"name":"Yarrow","taste":{"from_mother":["h","s"],"from_father":["h","s"]},"berries":2,"lookout":"west","choice":"west_nook"},{"name":"Zinnia","taste":{"from_mother":["h","b","s"],"from_father":["s","s","s"]},"berries":2,"lookout":"middle","choice":"west_ring"},{"name":"Amber","taste":{"from_mother":["b","s"],"from_father":["s","s","s"]},"berries":1,"lookout":"middle","choice":"east_ring"},{"name":"Bracken","taste":{"from_mother":["b","b"],"from_father":["h","s"]},"berries":1,"lookout":"east","choice":"east_nook"},{"name":"Clover","taste":{"from_mother":["s","s","s"],"from_father":["s","h"]},"berries":1,"lookout":"east","choice":"east_ring"},{"name":"Dahlia","taste":{"from_mother":["h","h","s"],"from_father":["s","s","s"]},"berries":1,"lookout":"east","choice":"east_nook"}]},{"program":[{"name":"Agate","dance":["h","h","s"],"energy":10,"surface":"sand","track":["h","h","s"]},{"name":"Boulder","dance":["h","s","h","h","s","s","h","h","s","h","s","h","h","s","h","s"],"energy":10,"surface":"clay","track":["h","s","h","h"]},{"name":"Chert","dance":["h","s","h","h","s","s","h","h","s","h","s","h","h","s","h","s"],"energy":10,"surface":"moss","track":["h","s","h","h","s","s","h"]},{"name":"Dune","dance":["h","s","h","h","s","h","s","h","h","s","h","s"],"energy":10,"surface":"earth","track":["h","s","h","h","s"]},{"name":"Jig","dance":["h","s","h","h","h","h","s","s","h","h","s","h","s","h","h","s","h","s"],"energy":10,"surface":"sand","track":["h","s","h","h"]}],"verdicts":[{"name":"Fennel","taste":{"from_mother":["h","s"],"from_father":["s","s","h"]},"berries":3,"lookout":"west","choice":"west_nook"},{"name":"Gorse","taste":{"from_mother":["b","b","s"],"from_father":["s","s","h"]},"berries":3,"lookout":"west","choice":"west_ring"},{"name":"Heather","taste":{"from_mother":["h","s"],"from_father":["h","s"]},"berries":3,"lookout":"west","choice":"west_nook"},{"name":"Ivy","taste":{"from_mother":["h","s"],"from_father":["s","s","h"]},"berries":3,"lookout":"middle","choice":"east_ring"},{"name":"Jonquil","taste":{"from_mother":["s","s"],"from_father":["s","s","h"]},"berries":2,"lookout":"middle","choice":"east_ring"},{"name":"Lotus","taste":{"from_mother":["h","s"],"from_father":["h","s"]},"berries":2,"lookout":"east","choice":"east_ring"},{"name":"Mallow","taste":{"from_mother":["h","s","h"],"from_father":["s","s","h"]},"berries":2,"lookout":"east","choice":"east_ring"},{"name":"Nutmeg","taste":{"from_mother":["h","s"],"from_father":["h","s"]},"berries":2,"lookout":"east","choice":"east_ring"}]},{"program":[{"name":"Ruffle","dance":["h","s","h","h","s","h","s","h","h","h","h","s","h","s"],"energy":42,"surface":"clay","track":["h","s","h","h","s","h","s","h","h","h","h","s","h","s"]},{"name":"Lark","dance":["h","s","h","h","h","h","s","h","h","s","h","s"],"energy":42,"surface":"moss","track":["h","s","h","h","h","h","s","h","h","s","h","s"]},{"name":"Mica","dance":["h","s","h","h","s","s","h","h","s","h","s","h","h","s","h","s"],"energy":42,"surface":"earth","track":["h","s","h","h","s","s","h","h","s","h","s","h","h","s","h","s"]},{"name":"Nimbus","dance":["h","s","h","h","s","s","h","h","s","h","s","h","h","h","s","h","s","h","h","s","h","s"],"energy":42,"surface":"sand","track":["h","s","h","h","s","s","h","h","s","h","s","h","h","h","s","h","s","h"]},{"name":"Ochre","dance":["h","s","h","s","h","h","s","h","s","h","h","s","h","s"],"energy":42,"surface":"clay","track":["h","s","h","s","h","h","s","h","s","h","h","s","h","s"]}],"verdicts":[{"name":"Orchid","taste":{"from_mother":["b","s","h"],"from_father":["h","s"]},"berries":0,"lookout":"west","choice":"west_nook"},{"name":"Pepper","taste":{"from_mother":["h","s"],"from_father":["h","s"]},"berries":0,"lookout":"west","choice":"west_nook"},{"name":"Rowan","taste":{"from_mother":["h","s"],"from_father":["h","s"]},"berries":0,"lookout":"west","choice":"west_nook"},{"name":"Sorrel","taste":{"from_mother":["h","s"],"from_father":["h","s"]},"berries":0,"lookout":"middle","choice":"east_ring"},{"name":"Thistle","taste":{"from_mother":["s","h"],"from_father":["h","s"]},"berries":0,"lookout":"middle","choice":"east_ring"},{"name":"Vetch","taste":{"from_mother":["h","s"],"from_father":["h","s"]},"berries":0,"lookout":"east","choice":"east_ring"},{"name":"Alder","taste":{"from_mother":["h","s"],"from_father":["h","b"]},"berries":0,"lookout":"east","choice":"east_ring"},{"name":"Briar","taste":{"from_mother":["s","s","h"],"from_father":["h","s"]},"berries":0,"lookout":"east","choice":"east_ring"}]},{"program":[{"name":"Strut","dance":["h","s","h","s","h","s","h","h","s","s","h","h","s","h","s","h","h","s","h","s"],"energy":10,"surface":"moss","track":["h","s","h","s","h","s","h"]},{"name":"Basalt","dance":["h","s","h","h","s","s","h","h","s","h","s","h","h","h","s","h","s","h","h","s","h","s"],"energy":10,"surface":"earth","track":["h","s","h","h","s"]},{"name":"Vesper","dance":["h","s","h","h","s","s","h","h","s","h","s","s","h","s","h","h","h","s","h","s","h","h","s","h","s"],"energy":10,"surface":"sand","track":["h","s","h","h"]},{"name":"Whirl","dance":["h","s","h","h","s","s","h","s","h","h","h","s","h","s","h","h","s","h","s"],"energy":10,"surface":"clay","track":["h","s","h","h"]},{"name":"Zigzag","dance":["h","s","h","h","s","s","h","h","s","h","h","s","h","h","s","h","s","h","h","s","h","s"],"energy":10,"surface":"moss","track":["h","s","h","h","s","s","h"]}],"verdicts":[{"name":"Cycad","taste":{"from_mother":["h","s"],"from_father":["s","s","h"]},"berries":0,"lookout":"west","choice":"mound"},{"name":"Dewy","taste":{"from_mother":["h","s"],"from_father":["h","s"]},"berries":0,"lookout":"west","choice":"mound"},{"name":"Elm","taste":{"from_mother":["s","h"],"from_father":["s","s","h"]},"berries":0,"lookout":"west","choice":"mound"},{"name":"Fern","taste":{"from_mother":["h","s"],"from_father":["h","s"]},"berries":0,"lookout":"middle","choice":"mound"},{"name":"Ginkgo","taste":{"from_mother":["h","s"],"from_father":["h","h"]},"berries":0,"lookout":"middle","choice":"west_ring"},{"name":"Hazel","taste":{"from_mother":["h","s"],"from_father":["s","s","h"]},"berries":0,"lookout":"east","choice":"east_nook"},{"name":"Iris","taste":{"from_mother":["h","s"],"from_father":["s","s","h"]},"berries":0,"lookout":"east","choice":"east_nook"},{"name":"Juniper","taste":{"from_mother":["h","b"],"from_father":["h","s"]},"berries":0,"lookout":"east","choice":"mound"}]}]}
