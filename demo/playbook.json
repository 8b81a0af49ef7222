{
  "bands": [
    {"name": "cold", "min_score": 0},
    {"name": "cool", "min_score": 10},
    {"name": "warm", "min_score": 30},
    {"name": "hot", "min_score": 60}
  ],
  "profile": {
    "base": 15,
    "criteria": [
      {"attribute": "industry", "one_of": ["Software", "Logistics"], "points": 40},
      {"attribute": "industry", "one_of": ["Competitor"], "points": -100},
      {"attribute": "employees", "at_least": 50, "at_most": 2000, "points": 35},
      {"attribute": "country", "one_of": ["US", "CA"], "points": 10}
    ]
  },
  "fades": {
    "fast": [
      {"under_days": 7, "percent": 100},
      {"under_days": 14, "percent": 50},
      {"under_days": 30, "percent": 20}
    ],
    "slow": [
      {"under_days": 14, "percent": 100},
      {"under_days": 30, "percent": 75},
      {"under_days": 60, "percent": 40},
      {"under_days": 90, "percent": 15}
    ]
  },
  "actions": {
    "demo request": {"points": 40, "fade": "slow", "max_count": 1},
    "webinar": {"points": 15, "fade": "slow"},
    "pricing page": {"points": 8, "fade": "fast", "max_count": 3},
    "email open": {"points": 1, "fade": "fast", "max_count": 5},
    "careers page": {"points": 0, "fade": "fast"}
  },
  "extra_roles": {"points": 10, "fade": "fast", "max_count": 3},
  "outreach": {"rest_days": {"no answer": 2, "spoke": 14, "said no": 90}, "wake_on": ["demo request"]}
}
