// What the comparisons have found, grouped by endpoint and pattern.
import json { Json }
import shared_state { SharedState, Table, Visitor }
import ./compare { Example, Findings, Kind, Pattern }
import ./excerpt
import ./protocol { Request }

// The second limit stops one endpoint whose field names vary from crowding out the others.
pub data Limits { rows: Size, patterns_per_endpoint: Size = 1000 }

pub shared port Reports = SharedState<Report>

// Each count is of requests.
pub data Totals is Json {
  compared: Int = 0,
  differed: Int = 0,
  partly_listed: Int = 0,  // These had a difference that there was no room to list.
}

pub data DifferenceRow is Json {
  endpoint: Text,
  field: Text,
  kind: Kind,
  count: Int,
  request: Text,  // This and the example come from the first request with the pattern.
  example: Example,
}

pub data NoiseRow is Json { endpoint: Text, field: Text, count: Int }

pub data Snapshot { totals: Totals, differences: List<DifferenceRow>, noise: List<NoiseRow> }

pub type Report {
  limits: Limits,
  totals: Totals = Totals {},
  differences: Table<(Text, Pattern), DifferenceRow> = Table(),
  patterns_per_endpoint: Table<Text, Int> = Table(),
  noise: Table<(Text, Text), NoiseRow> = Table(),
}
  claim @differences.size() <= @limits.rows and @noise.size() <= @limits.rows

pub fn Report.new(limits: Limits) -> Report { Report { limits } }

fn Report.visit_tables(edit self, edit visitor: Visitor) {
  @differences.visit(edit visitor)
  @patterns_per_endpoint.visit(edit visitor)
  @noise.visit(edit visitor)
}

pub fn new(rows: Size) -> SharedState<Report> {
  shared_state.new(Report(Limits { rows }), Report.visit_tables)
}

pub fn Report.reset(edit self) { self = Report(@limits) }

pub fn Report.record(edit self, request: Request, findings: Findings) {
  var is_partial = findings.is_partial
  for pattern, difference in findings.differences {
    if not @count_difference(request, pattern, difference.example) { is_partial = true }
  }

  for field in findings.noise { @count_noise(request.endpoint, field) }

  @totals.compared += 1
  if not findings.differences.is_empty() { @totals.differed += 1 }
  if is_partial { @totals.partly_listed += 1 }
}

// Returns false if the pattern is new and there's no room for it.
fn Report.count_difference(
  edit self,
  request: Request,
  pattern: Pattern,
  example: Example,
) -> Bool {
  key: (Text, Pattern) = (request.endpoint, pattern)
  if edit @differences.get_to_edit(key) is some(row) {
    row.count += 1
    return true
  }

  listed = @patterns_per_endpoint.get(request.endpoint) else 0
  if @differences.size() >= @limits.rows or listed >= @limits.patterns_per_endpoint { return false }
  @patterns_per_endpoint.put(request.endpoint, listed + 1)
  @differences.put(key, DifferenceRow {
    endpoint: request.endpoint,
    field: pattern.field,
    kind: pattern.kind,
    count: 1,
    request: excerpt.of_bytes(request.body),
    example,
  })

  true
}

fn Report.count_noise(edit self, endpoint: Str, field: Str) {
  key: (Text, Text) = (endpoint, field)
  if edit @noise.get_to_edit(key) is some(row) {
    row.count += 1
  } else if @noise.size() < @limits.rows {
    @noise.put(key, NoiseRow { endpoint, field, count: 1 })
  }
}

pub fn Report.snapshot(self) -> Snapshot {
  var snapshot = Snapshot { totals: @totals, differences: [], noise: [] }
  @differences.each((_, row) => snapshot.differences.push(row))
  @noise.each((_, row) => snapshot.noise.push(row))
  snapshot
}

// The commonest come first.
pub fn Snapshot.lines(self) -> List<Text> {
  differences =
    @differences.sorted_by(row => (-row.count, row.endpoint[..], row.field[..], Int(row.kind)))
  noise = @noise.sorted_by(row => (-row.count, row.endpoint[..], row.field[..]))
  ["comparisons {json.encode(@totals)}"]
    + differences.map(row => "difference {json.encode(row)}")
    + noise.map(row => "noise {json.encode(row)}")
}
