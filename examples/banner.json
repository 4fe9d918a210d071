{
  "tables": {
    "all": [{"table": "legend", "weight": 6}, {"item": "gold", "weight": 994}],
    "legend": [{"table": "pickup", "weight": 1}, {"table": "standard", "weight": 1}],
    "pickup": [{"item": "dragon", "weight": 1}],
    "standard": [{"item": "knight", "weight": 1}, {"item": "archer", "weight": 1}]
  },
  "boxes": [
    {
      "id": "banner",
      "name": "Dragon Banner",
      "table": "all",
      "draws": [1, 10, 20],
      "pity": {
        "table": "legend",
        "rise": {"after": 73, "percent": 6},
        "guaranteed_at": 90,
        "featured": {"table": "pickup", "guaranteed_at": 2}
      },
      "start": {"misses": 70, "losses": 1}
    }
  ]
}
