// Decides which candidates reach the user's test, and which are kept. The search only proposes
// them, so nothing that it does can break the rules that are claimed here.

import xxh
import ./layout { Layout }
import ./reader { BadFile }
import ./tree { Tree }

pub type Judge {
  pub readonly best: List<u8>,
  pub readonly tests_run: Int,
  // Whether the limit on tests has turned away a candidate.
  pub readonly was_cut_short: Bool = false,
  pub readonly max_tests: TestLimit?,
  tried: Set<Fingerprint>,
}
  // The limit is never passed, and nothing is turned away until it has been reached.
  claim if @max_tests is some(limit) { @tests_run <= limit }
  claim if @was_cut_short { @tests_run == @max_tests }

pub type TestLimit = Int where it >= 1

// Keeping every candidate would take too much memory. If two have one fingerprint, the second is
// skipped, which can only leave the result larger than it might have been.
type Fingerprint = (Int, u64)

// The test says that the original file doesn't have the problem.
pub data DoesNotFail {}

DoesNotFail is Shown {
  fn text(self) -> Text { "the test doesn't find the problem in the original file" }
}

// Checks that the original is valid and has the problem, and also returns its tree.
pub fn start<E>(
  layout: Layout,
  original: [u8],
  max_tests: TestLimit?,
  still_fails: fn([u8]) -> Bool fails E,
) -> (Judge, Tree) fails BadFile | DoesNotFail | E {
  claim before run_test(file, _) { file == original and is_valid(layout, file) }
  claim if succeeds { result.0.best == original and last run_test returned true }
  claim run_test.calls.size <= 1
  claim if succeeds {
    result.0.tests_run == 1 and run_test.calls.size == 1 and result.0.max_tests == max_tests
  }

  claim if succeeds {
    every run_test(file, _) returned _ { result.0.remembers(file) }
  }

  tree = reader.parse(layout, original)
  if not run_test(original, still_fails) { fail DoesNotFail {} }
  tried = Set.of([fingerprint(original)])
  (Judge { best: original, tests_run: 1, max_tests, tried }, tree)
}

// Returns the candidate's tree if it's kept as the best file so far.
pub fn Judge.offer<E>(
  edit self,
  layout: Layout,
  take candidate: List<u8>,
  still_fails: fn([u8]) -> Bool fails E,
) -> Tree? fails E {
  // The test only gets a valid candidate that would be an improvement, and that's new.
  claim run_test.calls.size <= 1
  claim before run_test(file, _) {
    file == old candidate
      and is_valid(layout, file)
      and is_simpler(file, old @best)
      and not (old self).remembers(file)
  }

  claim if run_test called { @remembers(old candidate) }
  claim @has_kept_rules_since(old self)

  // Every such candidate is tested, unless the user's limit has been reached.
  claim if is_simpler(old candidate, old @best) and not (old self).remembers(old candidate) {
    run_test called or @was_cut_short
  }

  // A test is only run if the limit has room for it. Each one is counted, even if it fails.
  claim before run_test(file, _) { (old self).still_allows(file) }
  claim @tests_run == old @tests_run + run_test.calls.size and @max_tests == old @max_tests

  // It's kept exactly when the test says that the problem remains.
  claim @best == if run_test returned true { old candidate } else { old @best }
  claim if succeeds { (result is not none) == (run_test returned true) }

  // Whatever "simpler" means, the file never grows.
  claim @best.size <= old @best.size

  if not is_simpler(candidate, @best) { return none }
  print = fingerprint(candidate)
  if @tried.has(print) { return none }
  if @tests_run == @max_tests {
    @was_cut_short = true
    return none
  }

  tree = reader.parse(layout, candidate) catch e {
    panic("a rebuilt file should be valid, but {e}")
  }

  @tried.add(print)
  @tests_run += 1
  if not run_test(candidate, still_fails) { return none }
  @best = candidate
  tree
}

// Every call of the user's test goes through here, so that claims can name it.
pub fn run_test<E>(file: [u8], still_fails: fn([u8]) -> Bool fails E) -> Bool fails E {
  still_fails(file)
}

// What any stretch of the search does to the judge.
pub spec fn Judge.has_kept_rules_since(self, before: Judge) -> Bool {
  is_same_or_better(@best, before.best)
    and @has_counted_tests_since(before)
    and @remembers_tests_since(before)
}

// The best file is as it was, or else it's one that's no longer and that the test has confirmed.
spec fn is_same_or_better(best: [u8], before: [u8]) -> Bool {
  best == before or (best.size <= before.size and run_test(best, _) returned true)
}

// The judge has counted each test since it was `before`, and has the same limit.
spec fn Judge.has_counted_tests_since(self, before: Judge) -> Bool {
  @tests_run == before.tests_run + run_test.calls.size and @max_tests == before.max_tests
}

// Whether a file may be tested after the tests that have been run since the judge was like this. It
// has to be new, and the limit has to have room for it.
pub spec fn Judge.still_allows(self, file: [u8]) -> Bool {
  not @remembers(file)
    and (every run_test(earlier, _) returned _ { earlier != file })
    and (@max_tests is none
      or @max_tests is some(limit) and @tests_run + run_test.calls.size < limit)
}

pub spec fn Judge.remembers(self, file: [u8]) -> Bool { @tried.has(fingerprint(file)) }

// The judge remembers each file that was tested since it was `before`, and has forgotten none.
spec fn Judge.remembers_tests_since(self, before: Judge) -> Bool {
  @tried.has_all(before.tried) and every run_test(file, _) returned _ { @remembers(file) }
}

// A strict order on files, so a search that only keeps simpler ones can't go round in circles.
pub fn is_simpler(file: [u8], than: [u8]) -> Bool {
  claim if file.size < than.size { result }
  claim if result { file.size <= than.size and file != than }
  claim if file.size == than.size {
    result
      == (file.count_of(0) > than.count_of(0)
        or file.count_of(0) == than.count_of(0) and file < than)
  }

  if file.size != than.size { return file.size < than.size }
  nonzero = file.count(byte => byte != 0)
  other_nonzero = than.count(byte => byte != 0)

  // Of two files of one length, the one with more zeros has fewer other bytes.
  proof {
    zeros_and_others(file)
    zeros_and_others(than)
  }

  if nonzero != other_nonzero { nonzero < other_nonzero } else { file < than }
}

proof fn zeros_and_others(file: [u8]) {
  claim file.count_of(0) + file.count(byte => byte != 0) == file.size
}

pub proof fn simpler_is_transitive(a: [u8], b: [u8], c: [u8]) {
  claim if is_simpler(a, b) and is_simpler(b, c) { is_simpler(a, c) }
}

pub fn is_valid(layout: Layout, file: [u8]) -> Bool {
  _ = reader.parse(layout, file) catch _ { return false }
  true
}

fn fingerprint(file: [u8]) -> Fingerprint { (file.size, xxh.xxh64(file)) }
