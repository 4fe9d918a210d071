{
  "places": 2,
  "tables": {
    "용의 상자": [
      {"table": "전설", "weight": 6},
      {"table": "의상", "weight": 94},
      {"item": "골드", "weight": 900}
    ],
    "전설": [{"item": "용의 검", "weight": 1}, {"item": "용의 방패", "weight": 2}],
    "의상": [{"item": "한복", "weight": 1}, {"item": "갓", "weight": 3}],
    "출석 상자": [{"item": "물약", "weight": 1}, {"item": "골드", "weight": 3}],
    "복권": [{"item": "황금 말", "weight": 1}, {"item": "골드", "weight": 99999}]
  },
  "boxes": [
    {
      "id": "dragon",
      "name": "Dragon Box",
      "table": "용의 상자",
      "draws": [1, 90, 180],
      "pity": {"table": "전설", "rise": {"after": 85, "percent": 6}, "guaranteed_at": 90},
      "no_duplicates": ["전설", "의상"]
    },
    {"id": "daily", "name": "Daily Box", "table": "출석 상자", "draws": [1, 5]},
    {"id": "lottery", "name": "Lottery", "table": "복권", "draws": [1, 100]}
  ]
}
