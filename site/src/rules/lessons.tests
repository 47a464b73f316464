import ./trade_offs

test "every day's targets can be met" {
  day = Lesson.all[each(0..5)].day()
  expect trade_offs.search(day.ships, day.opening).any(it => day.judge(it.plan) == :met)
}

test "on every day, the plan with the least waiting spills too much" {
  day = Lesson.all[each(0..5)].day()
  found = trade_offs.search(day.ships, day.opening)
  expect day.judge(found[found.size - 1].plan) is :too_much_water(_)
}

// A saved plan has only ids, so a ship that's put into the middle of a list would scramble it.
test "each set day has all its ships, under the ids that plans were saved with" {
  expect Lesson.all.map(it => it.day().ships.map(ship => "{ship.id} {ship.name}").join(" ")) == [
    "0 Marigold 1 Osprey 2 Calypso 3 Atlas 4 Wren 5 Juniper",
    "0 Pipit 1 Tamarind 2 Coral 3 Sorrel 4 Minnow 5 Heron 6 Papaya 7 Skua",
    "0 Vanguard 1 Lark 2 Meridian 3 Ibis 4 Solace 5 Bramble 6 Teal 7 Orinoco 8 Halcyon 9 Cinder",
    "0 Leviathan 1 Plover 2 Goliath 3 Fennel 4 Saffron 5 Titania 6 Kestrel 7 Colossus 8 Dunlin "
      + "9 Everest 10 Sprat",
    "0 Sirocco 1 Acacia 2 Mirage 3 Finch 4 Agave 5 Kalahari 6 Swift 7 Ember 8 Zephyr 9 Gecko "
      + "10 Ochre 11 Sonora 12 Atacama",
    "",
  ]
}
