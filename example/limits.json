{
  "default": { "min_minutes": 45, "max_minutes": 360 },
  "airports": { "HNL": { "min_minutes": 90, "max_minutes": 480 } },
  "overland": { "LHR-LGW": { "min_minutes": 180, "max_minutes": 600 } }
}
