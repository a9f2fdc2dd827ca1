// Reduces a binary file that triggers a bug, by removing whole structures while keeping its counts,
// offsets and alignment valid.

pub module

import ./core/integer
import ./core/judge
import ./core/layout
import ./core/reader
import ./core/report { Unused }
import ./core/search { Search }
import ./core/shape

// A format is described by a list of records, of which the first is the whole file.
pub type Layout = layout.Layout
pub type Record = shape.Record
pub type Shape = shape.Shape
pub type Choice = shape.Choice
pub type Link = shape.Link
pub type Index = shape.Index
pub type Base = shape.Base
pub type Integer = integer.Integer
pub type Alignment = shape.Alignment

pub type BadLayout = layout.BadLayout
pub type Reason = layout.Reason
pub type BadFile = reader.BadFile
pub type Flaw = reader.Flaw
pub type DoesNotFail = judge.DoesNotFail

pub type TestLimit = judge.TestLimit
pub type Removal = report.Removal
pub type Removed = report.Removed

pub data Reduced {
  file: List<u8>,
  removals: List<Removal>,
  tests_run: Int,       // This includes the test of the original.
  was_cut_short: Bool,  // Whether `max_tests` ended the search before it had tried everything.
}

// Returns a small file for which `still_fails` is true. The test is run on the original first, and
// each later file that it returns true for is the best so far. If the test itself fails, so does
// this call, with the same failure.
pub fn reduce<E>(
  file: [u8],
  format: Layout,
  still_fails: fn([u8]) -> Bool fails E,
  max_tests: TestLimit? = none,
) -> Reduced fails BadFile | DoesNotFail | E {
  // The test only ever gets valid files.
  claim before judge.run_test(candidate, _) { judge.is_valid(format, candidate) }

  // It never gets the same bytes twice.
  claim before judge.run_test(candidate, _) {
    every judge.run_test(earlier, _) returned _ { earlier != candidate }
  }

  // The result is a file in which the test found the problem, and it's no longer than the original.
  claim if succeeds {
    judge.run_test(result.file, _) returned true and result.file.size <= file.size
  }

  // The test is run no more often than the limit allows, and only the limit cuts a search short.
  claim before judge.run_test(_, _) {
    if max_tests is some(limit) { judge.run_test.calls.size < limit }
  }

  claim if succeeds { result.tests_run == judge.run_test.calls.size }
  claim if succeeds and result.was_cut_short { judge.run_test.calls.size == max_tests }

  (referee, tree) = judge.start(format, file, max_tests, still_fails)
  var search = Search.new(format, referee, tree)

  // This is why no candidate can be the original again.
  prove every judge.run_test(earlier, _) returned _ { search.judge.remembers(earlier) }
  search.run(still_fails)

  survey = search.survey
  unused = Unused.in_file(search.judge.best, survey.tree).lost_since(Unused.in_file(file, tree))
  Reduced {
    file: search.judge.best,
    removals: report.removals(format, tree, survey.tree, survey.origins, unused),
    tests_run: search.judge.tests_run,
    was_cut_short: search.judge.was_cut_short,
  }
}

// Fails with the reason if a file isn't valid under a layout. It's useful while you write one.
pub fn validate(file: [u8], format: Layout) fails BadFile { _ = reader.parse(format, file) }
