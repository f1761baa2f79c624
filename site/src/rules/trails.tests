test "distances follow the trail and the tunnel" {
  dry = Floods {}
  expect paces_between(:store, :plant(:hibiscus), dry) == 360
  expect paces_between(:plant(:guava), :plant(:fig), dry) == 890
  expect paces_between(:garden, :store, dry) == 210
  expect paces_between(:nursery, :dump, dry) == 520
  expect paces_between(:dump, :dump, dry) == 0
}

test "a walk is longer by one detour for each puddle that it crosses" {
  west = Floods { west: true }
  expect paces_between(:store, :plant(:hibiscus), west) == 540
  expect paces_between(:store, :plant(:cassava), west) == 360
  expect paces_between(:plant(:guava), :plant(:hibiscus), west) == 150
  expect paces_between(:plant(:guava), :plant(:fig), Floods { west: true, east: true }) == 1250
}
