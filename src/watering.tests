test is_named {
  "Water: gently"               => true
  "Water mint: 200 ml/pot"      => true
  "Water at 6:30"               => true
  "Water the transplants"       => true
  "Water mint and tulsi"        => true
  "Water after repotting"       => true
  "Water with the small can"    => true
  "Water lily"                  => true
  "Deep evening watering"       => true
  "Tomato watering"             => true
  "Hand-watering"               => true
  "Fertilise after watering"    => false
  "Loosen soil before watering" => false
  "Shade to cut down watering"  => false
  "Staking and watering"        => false
  "Check drip watering"         => false
  "Weeding & watering"          => false
  "Water and stake"             => false
  "Water/feed"                  => false
  "Water with fertiliser"       => false
  "Water lily: prune"           => false
  "Water lily: divide"          => false
  "Water pump service"          => false
  "Water tank"                  => false
  ""                            => false
}
