{
  "sites": ["Hilltop", "Riverside"],
  "items": ["blanket", "bucket", "soap", "tarp", "tent"],
  "kits": {"hygiene kit": {"soap": 5, "bucket": 1}},
  "substitutes": [{"item": "tarp", "quantity": 2, "for": "tent", "replaces": 1}],
  "escalations": [
    {"after_hours": 24, "alert": "shelter lead", "items": ["tent"]},
    {"after_hours": 72, "alert": "field coordinator"},
    {"after_hours": 144, "alert": "country director"}
  ],
  "routes": [{"site": "Hilltop", "hours": 10, "alert": "transport officer"}]
}
