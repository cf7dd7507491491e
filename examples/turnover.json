{
  "name": "Turnover, 2026",
  "min_businesses": 3,
  "regions": [
    {"code": "UK", "name": "United Kingdom"},
    {"code": "North", "name": "The North", "parent": "UK"},
    {"code": "South", "name": "The South", "parent": "UK"},
    {"code": "Hull", "name": "Hull", "parent": "North"},
    {"code": "York", "name": "York", "parent": "North"}
  ],
  "industries": [
    {"code": "All", "name": "All industries"},
    {"code": "Mining", "name": "Mining", "parent": "All"},
    {"code": "Retail", "name": "Retail", "parent": "All"},
    {"code": "Farming", "name": "Farming", "parent": "All"}
  ],
  "figures": [
    {"region": "Hull", "industry": "Mining", "value": 70, "businesses": 2},
    {"region": "Hull", "industry": "Retail", "value": 500, "businesses": 31},
    {"region": "Hull", "industry": "Farming", "value": 40, "businesses": 6},
    {"region": "York", "industry": "Mining", "value": 90, "businesses": 4},
    {"region": "York", "industry": "Retail", "value": 800, "businesses": 45},
    {"region": "York", "industry": "Farming", "value": 30, "businesses": 5},
    {"region": "South", "industry": "Mining", "value": 300, "businesses": 9},
    {"region": "South", "industry": "Retail", "value": 2000, "businesses": 120},
    {"region": "South", "industry": "Farming", "value": 600, "businesses": 58}
  ]
}
