{
  "screens": [
    {"name": "Find booking", "seconds": 15, "collects": ["booking", "name"]},
    {"name": "Confirm flight", "seconds": 6, "needs": ["booking"], "collects": ["flight"]},
    {"name": "Contact details", "seconds": 20, "collects": ["phone", "name"]},
    {"name": "Frequent flyer", "seconds": 14, "needs": ["booking"], "collects": ["loyalty number"]},
    {"name": "Choose seat", "seconds": 25, "needs": ["flight"], "collects": ["seat"]},
    {"name": "Offer upgrade", "seconds": 10, "needs": ["seat"], "collects": ["upgrade"]},
    {"name": "Count bags", "seconds": 8, "needs": ["booking"], "collects": ["bag count"]},
    {"name": "Pay for bags", "seconds": 25, "needs": ["bag count"], "collects": ["payment"]},
    {"name": "Dangerous goods", "seconds": 10, "needs": ["bag count"], "collects": ["declaration"], "turns_away": ["restricted item"]},
    {"name": "Scan passport", "seconds": 18, "needs": ["booking"], "collects": ["passport", "name"]},
    {"name": "Confirm name", "seconds": 7, "collects": ["name"]},
    {"name": "Check visa", "seconds": 5, "needs": ["passport", "flight"], "turns_away": ["no visa"]},
    {"name": "Check booking", "seconds": 3, "needs": ["booking"], "turns_away": ["no guardian", "pet"]},
    {"name": "Print boarding pass", "seconds": 8, "needs": ["name", "seat"], "prints": true},
    {"name": "Print bag tags", "seconds": 10, "needs": ["bag count", "payment"], "prints": true}
  ],
  "travelers": [
    {"name": "Commuter", "weight": 34, "traits": []},
    {"name": "Family", "weight": 24, "traits": ["bags"]},
    {"name": "Vacationer", "weight": 20, "traits": ["bags", "foreign trip"]},
    {"name": "Consultant", "weight": 10, "traits": ["foreign trip"]},
    {"name": "Visa missing", "weight": 4, "traits": ["bags", "foreign trip", "no visa"]},
    {"name": "Dog owner", "weight": 3, "traits": ["bags", "pet"]},
    {"name": "Hunter", "weight": 3, "traits": ["bags", "restricted item"]},
    {"name": "Lone child", "weight": 2, "traits": ["no guardian"]}
  ],
  "arrangements": [
    {"name": "Today", "steps": [
      {"screen": "Find booking"},
      {"screen": "Confirm flight"},
      {"screen": "Contact details"},
      {"screen": "Frequent flyer"},
      {"screen": "Choose seat"},
      {"screen": "Offer upgrade"},
      {"branch": {"when": {"has": "bags"}, "steps": [
        {"screen": "Count bags"},
        {"screen": "Pay for bags"},
        {"screen": "Dangerous goods"}
      ]}},
      {"branch": {"when": {"has": "foreign trip"}, "steps": [
        {"screen": "Scan passport"},
        {"screen": "Confirm name"},
        {"screen": "Check visa"}
      ]}},
      {"screen": "Check booking"},
      {"screen": "Print boarding pass"},
      {"branch": {"when": {"has": "bags"}, "steps": [
        {"screen": "Print bag tags"}
      ]}}
    ]},
    {"name": "Checks first", "steps": [
      {"screen": "Find booking"},
      {"screen": "Check booking"},
      {"screen": "Confirm flight"},
      {"branch": {"when": {"has": "foreign trip"}, "steps": [
        {"screen": "Scan passport"},
        {"screen": "Check visa"}
      ]}},
      {"branch": {"when": {"has": "bags"}, "steps": [
        {"screen": "Count bags"},
        {"screen": "Dangerous goods"},
        {"screen": "Pay for bags"}
      ]}},
      {"screen": "Choose seat"},
      {"screen": "Offer upgrade"},
      {"screen": "Frequent flyer"},
      {"screen": "Contact details"},
      {"screen": "Print boarding pass"},
      {"branch": {"when": {"has": "bags"}, "steps": [
        {"screen": "Print bag tags"}
      ]}}
    ]},
    {"name": "Pass first", "steps": [
      {"screen": "Find booking"},
      {"screen": "Check booking"},
      {"screen": "Confirm flight"},
      {"screen": "Choose seat"},
      {"screen": "Print boarding pass"},
      {"branch": {"when": {"has": "bags"}, "steps": [
        {"screen": "Count bags"},
        {"screen": "Dangerous goods"},
        {"screen": "Pay for bags"},
        {"screen": "Print bag tags"},
        {"branch": {"when": {"has": "foreign trip"}, "steps": [
          {"screen": "Scan passport"}
        ]}}
      ]}},
      {"branch": {"when": {"has": "foreign trip"}, "steps": [
        {"screen": "Check visa"}
      ]}}
    ]}
  ]
}
