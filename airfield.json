{
  "runways": [
    { "name": "09", "heading": 90, "sensors": ["west", "middle"] },
    { "name": "27", "heading": 270, "sensors": ["east", "middle"] },
    { "name": "18", "heading": 180, "sensors": ["middle"] },
    { "name": "36", "heading": 360, "sensors": ["middle"] }
  ],
  "knots": { "max_crosswind": 15, "max_tailwind": 5 }
}
