{
  "date": "2027-01-08",
  "reserved": ["Admin"],
  "look_alikes": [["o", "0"], ["l", "1", "I"], ["m", "rn"]],
  "claimants": [
    {"world": "north", "id": "1", "player": "ann", "name": "Storm", "created": "2021-03-02",
     "played": ["2022-05-01", "2022-05-02", "2027-01-06"]},
    {"world": "south", "id": "1", "player": "ben", "name": "St0rrn", "created": "2026-11-20",
     "played": ["2027-01-05", "2027-01-07"], "alternatives": ["Willow", "Tempest"]},
    {"world": "south", "id": "2", "player": "cho", "name": "STORM", "created": "2020-01-15",
     "played": ["2024-08-30"], "alternatives": ["Tempest", "Gale"]},
    {"world": "north", "id": "2", "player": "dev", "name": "Willow", "created": "2019-06-01"},
    {"kind": "guild", "world": "north", "id": "1", "player": "ann", "name": "Adm1n",
     "created": "2021-04-01", "played": ["2027-01-06"], "alternatives": ["Night Watch"]}
  ]
}
