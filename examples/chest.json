{
  "tables": {
    "all": [{"table": "rare", "weight": 1}, {"item": "gold", "weight": 3}],
    "rare": [{"item": "sword", "weight": 1}, {"item": "shield", "weight": 1}]
  },
  "boxes": [
    {
      "id": "chest",
      "name": "Hero Chest",
      "table": "all",
      "draws": [1, 5],
      "pity": {"table": "rare", "guaranteed_at": 5}
    }
  ]
}
