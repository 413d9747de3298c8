# Bo's price, Ann's effect, and the scale stays.
items[11].price: theirs
items[20]: ours
items[2]: keep
