// What several modules' tests share.
import json
import ./rules { Rules }

pub const rules_json = """
  \{
    "best_results": 2,
    "invitations": 2,
    "tables": \{"open": [100, 60, 40, 20], "weekly": [10, 5.5]},
    "fading": [\{"after_days": 100, "percent": 50}, \{"after_days": 200, "percent": 0}],
    "field": \{
      "base_percent": 100,
      "bands": [\{"from_points": 50, "percent": 10}, \{"from_points": 100, "percent": 25}]
    },
    "protection": \{"entries": 2, "within_days": 90},
    "divisions": [\{"name": "A", "from_rank": 1}, \{"name": "B", "from_rank": 3}]
  }
  """

pub fn sample_rules() -> Rules {
  json.decode_strict<Rules>(rules_json) catch e { panic("the sample is valid: {e}") }
}
