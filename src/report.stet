// What the comparisons have found, grouped by endpoint and pattern.
import json { Json }
import shared_state { SharedState, Table, Visitor }
import ./compare { Example, Findings, Kind, Pattern }
import ./excerpt
import ./protocol { Request }

// Each kind of line has `rows` of its own. The second limit stops one endpoint whose field names
// vary from crowding out the others.
pub data Limits { rows: Size, patterns_per_endpoint: Size = 1000 }

pub shared port Reports = SharedState<Report>

// Each count is of requests.
pub data Totals is Json {
  compared: Int = 0,
  differed: Int = 0,
  partly_listed: Int = 0,  // These had a difference that there was no room to list.
  unchecked: Int = 0,      // The old copies disagreed on the whole answer, so nothing was judged.
  unanswered: Int = 0,     // The candidate gave no answer, whatever the old copies gave.
  excused: Int = 0,        // These had no difference, but would have had one without any rules.
}

pub data DifferenceRow is Json {
  endpoint: Text,
  field: Text,
  kind: Kind,
  count: Int,
  request: Text,  // This and the example come from the first request with the pattern.
  example: Example,
}

pub data UncheckedRow is Json {
  endpoint: Text,
  answered: Bool,  // by the candidate
  count: Int,
  request: Text,  // the first of them to be compared
}

pub data NoiseRow is Json { endpoint: Text, field: Text, count: Int }

type NoiseRows = Table<(Text, Text), NoiseRow>

pub data Snapshot {
  totals: Totals,
  differences: List<DifferenceRow>,
  unchecked: List<UncheckedRow>,
  noise: List<NoiseRow>,
}

pub type Report {
  limits: Limits,
  totals: Totals = Totals {},
  differences: Table<(Text, Pattern), DifferenceRow> = Table(),
  patterns_per_endpoint: Table<Text, Int> = Table(),
  unchecked: Table<(Text, Bool), UncheckedRow> = Table(),
  noise: NoiseRows = Table(),
}
  claim @differences.size() <= @limits.rows and @noise.size() <= @limits.rows
  claim @unchecked.size() <= @limits.rows

  // A row says which endpoint and pattern it counts, and at least one request had it.
  claim every key: (Text, Pattern) {
    if @differences.get(key) is some(row) {
      row.endpoint == key.0
        and row.field == key.1.field
        and row.kind == key.1.kind
        and row.count >= 1
    }
  }

  // An unchecked row says which group it counts.
  claim every key: (Text, Bool) {
    if @unchecked.get(key) is some(row) { row.endpoint == key.0 and row.answered == key.1 }
  }

pub fn Report.new(limits: Limits) -> Report { Report { limits } }

fn Report.visit_tables(edit self, edit visitor: Visitor) {
  @differences.visit(edit visitor)
  @patterns_per_endpoint.visit(edit visitor)
  @unchecked.visit(edit visitor)
  @noise.visit(edit visitor)
}

pub fn new(rows: Size) -> SharedState<Report> {
  shared_state.new(Report(Limits { rows }), Report.visit_tables)
}

pub fn Report.reset(edit self) { self = Report(@limits) }

spec fn count_of(row: DifferenceRow?) -> Int { row?.count else 0 }

// Whether a noisy field has added one to its row. It may have none only if the rows are full.
spec fn is_counted(before: NoiseRows, after: NoiseRows, key: (Text, Text), room: Size) -> Bool {
  row = after.get(key) else return not before.has(key) and after.size() >= room
  row.count == (before.get(key)?.count else 0) + 1
}

// Whether each of a request's noisy fields is counted, and no other row has changed.
spec fn has_counted(
  before: NoiseRows,
  after: NoiseRows,
  endpoint: Str,
  fields: Set<Text>,
  room: Size,
) -> Bool {
  every key: (Text, Text) {
    if key.0 == endpoint and fields.has(key.1) {
      is_counted(before, after, key, room)
    } else {
      after.get(key) == before.get(key)
    }
  }
}

pub fn Report.record(edit self, request: Request, findings: Findings) {
  claim @totals.compared == old @totals.compared + 1
  claim @totals.differed == old @totals.differed + Int(not findings.differences.is_empty())

  // These are counted however full the report is.
  claim @totals.unchecked == old @totals.unchecked + Int(findings.is_unchecked)
  claim @totals.unanswered == old @totals.unanswered + Int(findings.is_unanswered)
  claim @totals.excused == old @totals.excused + Int(findings.is_excused)

  // A listed pattern goes up by one if this request had it, and nothing else does.
  claim every key: (Text, Pattern) {
    if key.0 != request.endpoint or not findings.differences.has(key.1) {
      identical(@differences.get(key), (old @differences).get(key))
    } else {
      count_of(@differences.get(key))
        == count_of((old @differences).get(key)) + Int(@differences.has(key))
    }
  }

  // No difference is lost silently: it's listed, or the request counts as partly listed.
  claim @totals.partly_listed
    == old @totals.partly_listed + Int(
      findings.is_partial or any pattern, _ in findings.differences {
        not @differences.has((request.endpoint, pattern))
      }
    )

  // An unchecked request adds one to its own group's row and to no other. Only other such rows can
  // crowd it out, and a row keeps its first request.
  claim every key: (Text, Bool) {
    if not findings.is_unchecked or key.0 != request.endpoint or key.1 == findings.is_unanswered {
      @unchecked.get(key) == (old @unchecked).get(key)
    } else if (old @unchecked).get(key) is some(was) {
      @unchecked.get(key) is some(row) and row.count == was.count + 1 and row.request == was.request
    } else if @unchecked.get(key) is some(row) {
      row.count == 1 and row.request == excerpt.of_bytes(request.body)
    } else {
      @unchecked.size() >= @limits.rows
    }
  }

  claim has_counted(old @noise, @noise, request.endpoint, findings.noise, @limits.rows)

  var is_partial = findings.is_partial
  for pattern, difference in findings.differences {
    invariant every key: (Text, Pattern) {
      if key.0 != request.endpoint or not findings.differences.has(key.1) or _rest.has(key.1) {
        identical(@differences.get(key), (old @differences).get(key))
      } else {
        count_of(@differences.get(key))
          == count_of((old @differences).get(key)) + Int(@differences.has(key))
      }
    }

    invariant is_partial
      == (findings.is_partial or any done, _ in findings.differences {
        not _rest.has(done) and not @differences.has((request.endpoint, done))
      })

    if not @count_difference(request, pattern, difference.example) { is_partial = true }
  }

  if findings.is_unchecked {
    @count_unchecked(request, answered: not findings.is_unanswered)
  }

  @count_noise(request.endpoint, findings.noise)

  @totals.compared += 1
  if not findings.differences.is_empty() { @totals.differed += 1 }
  if is_partial { @totals.partly_listed += 1 }
  if findings.is_unchecked { @totals.unchecked += 1 }
  if findings.is_unanswered { @totals.unanswered += 1 }
  if findings.is_excused { @totals.excused += 1 }
}

// Returns false if the pattern is new and there's no room for it.
fn Report.count_difference(
  edit self,
  request: Request,
  pattern: Pattern,
  example: Example,
) -> Bool {
  // A new row shows this request's example, and a row that's there keeps its first.
  claim if result and not (old @differences).has((request.endpoint, pattern)) {
    @differences.get((request.endpoint, pattern)) is some(row)
      and identical(row.example, example)
      and row.request == excerpt.of_bytes(request.body)
  }

  claim if (old @differences).get((request.endpoint, pattern)) is some(was) {
    result
      and @differences.get((request.endpoint, pattern)) is some(row)
      and identical(row, DifferenceRow { ..was, count: row.count })
  }

  claim result
    or @differences.size() >= @limits.rows
    or (@patterns_per_endpoint.get(request.endpoint) else 0) >= @limits.patterns_per_endpoint

  key: (Text, Pattern) = (request.endpoint, pattern)
  if edit @differences.get_to_edit(key) is some(row) {
    row.count += 1
    return true
  }

  listed = @patterns_per_endpoint.get(request.endpoint) else 0
  if @differences.size() >= @limits.rows or listed >= @limits.patterns_per_endpoint { return false }
  @patterns_per_endpoint.put(request.endpoint, listed + 1)
  @differences.put(key, DifferenceRow {
    endpoint: request.endpoint,
    field: pattern.field,
    kind: pattern.kind,
    count: 1,
    request: excerpt.of_bytes(request.body),
    example,
  })

  true
}

fn Report.count_unchecked(edit self, request: Request, answered: Bool) {
  key: (Text, Bool) = (request.endpoint, answered)
  if edit @unchecked.get_to_edit(key) is some(row) {
    row.count += 1
  } else if @unchecked.size() < @limits.rows {
    @unchecked.put(key, UncheckedRow {
      endpoint: request.endpoint,
      answered,
      count: 1,
      request: excerpt.of_bytes(request.body),
    })
  }
}

fn Report.count_noise(edit self, endpoint: Str, fields: Set<Text>) {
  claim has_counted(old @noise, @noise, endpoint, fields, @limits.rows)
  claim identical(self, Report { ..old self, noise: @noise })

  for field in fields {
    invariant identical(self, Report { ..old self, noise: @noise })
    invariant every other: (Text, Text) {
      if other.0 == endpoint and fields.has(other.1) and not _rest.has(other.1) {
        is_counted(old @noise, @noise, other, @limits.rows)
      } else {
        @noise.get(other) == (old @noise).get(other)
      }
    }

    key: (Text, Text) = (endpoint, field)
    if edit @noise.get_to_edit(key) is some(row) {
      row.count += 1
    } else if @noise.size() < @limits.rows {
      @noise.put(key, NoiseRow { endpoint, field, count: 1 })
    }
  }
}

pub fn Report.max_noise_rows(self) -> Size { @limits.rows }

// The fields that have a noise row, for any endpoint.
pub fn Report.noisy_fields(self) -> Set<Text> {
  var fields = Set<Text>()
  @noise.each((_, row) => { fields.add(row.field) })
  fields
}

pub fn Report.snapshot(self) -> Snapshot {
  var snapshot = Snapshot { totals: @totals, differences: [], unchecked: [], noise: [] }
  @differences.each((_, row) => snapshot.differences.push(row))
  @unchecked.each((_, row) => snapshot.unchecked.push(row))
  @noise.each((_, row) => snapshot.noise.push(row))
  snapshot
}

// The commonest come first.
pub fn Snapshot.lines(self) -> List<Text> {
  differences =
    @differences.sorted_by(row => (-row.count, row.endpoint[..], row.field[..], Int(row.kind)))
  unchecked = @unchecked.sorted_by(row => (-row.count, row.endpoint[..], row.answered))
  noise = @noise.sorted_by(row => (-row.count, row.endpoint[..], row.field[..]))
  ["comparisons {json.encode(@totals)}"]
    + differences.map(row => "difference {json.encode(row)}")
    + unchecked.map(row => "unchecked {json.encode(row)}")
    + noise.map(row => "noise {json.encode(row)}")
}
