[
  {"number": 1, "date": "2027-01-09", "action": "rename", "world": "south", "id": "1", "name": "Ga1e"},
  {"number": 2, "date": "2027-02-01", "action": "create", "kind": "guild", "world": "north", "id": "2",
   "player": "eve", "name": "Red Fox"},
  {"number": 3, "date": "2027-07-07", "action": "return", "world": "south", "id": "2"}
]
