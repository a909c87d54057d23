// Reads back the report of `reaches` on generated estuaries.
import ../helpers { random_file }
import ../read_back { rows_under, shows }
import ../refusals
import ../report
import ../solution
import ../weather { Weather }

test "every reach is printed with its own salinity and runoff" (seed: u32) {
  drawn = refusals.read_estuary(random_file(seed))
  rows = rows_under("Reach", report.reaches(drawn))
  expect rows.map(row => row[0]) == drawn.layout.reaches.map(reach => reach.name)
  for at, row in rows {
    for column, weather in Weather.all {
      expect shows(row[1 + column], solution.salinities(drawn, weather)[at].value)
      expect shows(row[3 + column], solution.runoff(drawn, weather)[at].value)
    }
  }
}
