// What the tests of several modules share.
import json
import ./setup { Setup }

pub const setup_json = """
  \{
    "sites": ["north", "south"],
    "items": ["blanket", "bucket", "soap", "tarp", "tent"],
    "kits": \{"hygiene": \{"soap": 5, "bucket": 1}},
    "substitutes": [\{"item": "tarp", "quantity": 2, "for": "tent"}],
    "escalations": [
      \{"after_hours": 48, "alert": "coordinator"},
      \{"after_hours": 120, "alert": "director"},
      \{"after_hours": 24, "alert": "shelter lead", "sites": ["north"], "items": ["tent"]}
    ]
  }
  """

pub fn sample_setup() -> Setup { json.decode_strict<Setup>(setup_json) }

// Day 1 is 1970-01-02.
pub fn day(number: Int) -> Moment { Moment.epoch() + 24h * number }
