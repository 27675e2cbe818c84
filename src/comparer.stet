// The background work, which turns finished trials into the report.
import cores
import shared_state
import tasks
import ./compare { Answers, Findings, NoiseRoom }
import ./fields
import ./relay { Relay }
import ./report { Reports }
import ./rulebook { Rules }
import ./trials { Sample }

const expiry_interval = 250ms

// Small samples go to the helper thread together, since a busy core gives this task few turns.
const batch_bytes = 256 << 10

pub fn run(max_bytes: Size) {
  _ = tasks.all(
    () => {
      while tasks.sleep(expiry_interval) is :woke { Relay.expire(Clock.monotonic()) }
    },
    () => tasks.workers(
      max_tasks: 1,  // `Relay.end_samples` ends every sample that has been taken.
      () => relay.sample_ready.wait_for_item(() => Relay.take_samples(batch_bytes)),
      samples => compare_or_abandon(samples, max_bytes),
    ),
  )
}

fn compare_or_abandon(samples: [Sample], max_bytes: Size) {
  // However the comparison ends, its samples don't stay pending.
  claim Relay.end_samples(:abandoned) called

  // They count as compared only once the report has been changed.
  claim before Relay.end_samples(outcome) { outcome is :abandoned or add_to_report returned _ }

  tasks.isolated(
    limits: tasks.Limits { memory: max_bytes },
    () => compare_all(samples),
  ) catch stop {
    Log.line("{samples.size} comparisons were lost: {stop}")
  }

  Relay.end_samples(:abandoned)  // There are none left if they were compared.
}

fn compare_all(samples: [Sample]) {
  // Samples that a reset has abandoned meanwhile stay out of the new report.
  claim before add_to_report(_, _) { last Relay.has_taken_samples returned true }

  compared = compare_with_exact_noise(samples) else return

  // There's no wait between these, so an operator can't act partway through.
  if not Relay.has_taken_samples() { return }
  add_to_report(samples, compared)
  Relay.end_samples(:compared)
}

// The findings for each sample of a batch, and the room for noise that they were given.
data Compared { findings: List<Findings>, room: ProofOnly<NoiseRoom> }

// Keeps all the noise that the report can count, and little more. Returns none at shutdown.
//
// The first pass gives each request room for as many noisy fields as there are rows. If none fills
// that room, nothing was left out. If one does, the fields that it kept will fill the rows, so the
// others can't get new rows, and matter only if they have one by then. A field has a row then only
// if it has one now, or if the first pass kept it for some request. The second pass keeps all of
// those, so every row's count is exact.
//
// The rows can't change meanwhile, since one batch is compared at a time, and a reset abandons it.
fn compare_with_exact_noise(samples: [Sample]) -> Compared? {
  size = max_noise_rows()
  first_pass = try compare_each(samples, NoiseRoom { size })
  if first_pass.findings.all(found => found.noise.size < size) { return first_pass }

  // This mixes the names of all endpoints, which is harmless. A request keeps a wanted field only
  // if it's noise in that request, and the report counts it only under that request's endpoint.
  var wanted = noisy_fields()
  for found in first_pass.findings { wanted.add_all(found.noise) }
  compare_each(samples, NoiseRoom { size, wanted })
}

// This runs on another thread, so that clients don't wait for it. It's canceled at shutdown.
fn compare_each(samples: [Sample], room: NoiseRoom) -> Compared? {
  findings = try cores.compute(() => samples.map(sample => compare_sample(sample, room)))
  Compared { findings, room: proof_only(room) }
}

// main.stet names each function that may touch the report. These two reads have functions of their
// own so that only they are named there, and their caller can't read or change anything else in it.
fn max_noise_rows() -> Size { shared_state.read(Reports, state => state.max_noise_rows()) }

fn noisy_fields() -> Set<Text> { shared_state.read(Reports, state => state.noisy_fields()) }

fn add_to_report(samples: [Sample], compared: Compared) {
  proved require compared.findings.size == samples.size
  proved require every i, sample in samples {
    identical(compared.findings[i], compare_sample(sample, compared.room))
  }

  // What was found is reported under the request that it was found for.
  claim before report.Report.record(_, request, found) {
    any i, sample in samples {
      request == sample.request.value and identical(found, compared.findings[i])
    }
  }

  shared_state.change(Reports, (state, _) => {
    for i, sample in samples { state.record(sample.request.value, compared.findings[i]) }
  })

  for found in compared.findings { Rules.count_uses(found.used) }
}

fn compare_sample(sample: Sample, room: NoiseRoom) -> Findings {
  // Each answer is compared in the role that gave it, and by the rules that its request came under.
  claim before compare.compare(answers, rules, given_room) {
    rules == sample.rules.value
      and identical(given_room, room)
      and identical(answers.primary, fields.parse(sample.primary.value))
      and identical(answers.secondary, fields.parse(sample.secondary.value))
      and if sample.candidate is some(answer) {
        identical(answers.candidate, fields.parse(answer.value))
      } else {
        answers.candidate is :leaf(:absent)
      }
  }

  claim last compare.compare returned findings and identical(result, findings)

  // No answer is taken for silence, not even an empty one.
  claim result.is_unanswered == (sample.candidate is none)

  parsed = Answers {
    primary: fields.parse(sample.primary.value),
    secondary: fields.parse(sample.secondary.value),
    candidate: if sample.candidate is some(answer) {
      fields.parse(answer.value)
    } else {
      :leaf(:absent)
    },
  }

  compare.compare(parsed, sample.rules.value, room)
}
