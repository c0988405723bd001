{
  "title": "Storage design review",
  "start": { "hour": 10, "minute": 0 },
  "seconds_per_slide": 30,
  "team": {
    "first": { "name": "Ana", "longest_turn": 20, "shortest_rest": 10, "prepared_topics": ["Caching"] },
    "second": { "name": "Ben", "longest_turn": 25, "shortest_rest": 15, "prepared_topics": ["Failover", "Rollout"] }
  },
  "segments": [
    { "title": "Welcome", "kind": "discussion", "minutes": 4, "topic": "Welcome" },
    { "title": "The new cache", "kind": "talk", "minutes": 15, "topic": "Caching", "slides": 5 },
    { "title": "Failover, live", "kind": "demonstration", "minutes": 22, "topic": "Failover", "slides": 2, "is_unbroken": true },
    { "title": "Rollout proposal", "kind": "reading", "minutes": 6, "topic": "Rollout" },
    { "title": "Rollout questions", "kind": "discussion", "minutes": 30, "topic": "Rollout" },
    { "title": "Next steps", "kind": "discussion", "minutes": 5, "topic": "Next steps" }
  ]
}
