// calmerge FILE... --out CALENDAR --report REPORT [--decisions FILE] [--title TEXT] [--public-only]

import cli
import file_details
import io
import system
import ./component { Invalid }
import ./decisions { Decision }
import ./merge { Merged }
import ./publishing
import ./report { Report }
import ./settling
import ./sources { Sources }

// Merges iCalendar files into one calendar for families, and reports the conflicts to settle.
// If copies of an event tie, the one from the earlier file is published, unless a decision chooses.
data Options {
  files: Files,
  out: cli.File,         // write the merged calendar here
  report: cli.File,      // write the report for the office here
  decisions: cli.File?,  // settle conflicts as this file says
  title: Text?,          // the calendar's name in families' apps
  public_only: Bool,     // leave private events out of the calendar
}

Options is cli.Cli {
  files as "FILE",
  out as "-o --out CALENDAR",
  report as "-r --report REPORT",
  decisions as "--decisions FILE",
  title as "--title TEXT",
  public_only as "--public-only"
}

type Files = List<cli.File> where it.size > 0

type Failure = refused(LogLine) | write_failed(LogLine)

fn read_sources(files: [cli.File]) -> Sources {
  // No file is skipped, and no failure to read one is passed over.
  claim if succeeds {
    Sources.add_file.calls.size == files.size and Sources.add_file never failed
  }

  claim before Sources.add_file(_, _, contents) {
    files.get(Sources.add_file.calls.size) is some(file)
      and last io.read(path, _) returned read
      and path == file.path()
      and contents == read
  }

  var sources = Sources {}
  for file in files {
    contents = io.read(file.path()) catch e { fail Failure.refused("{file}: {e.reason}") }
    sources.add_file(file.text(), contents) catch e { fail refusal(file, e) }
  }

  sources
}

fn read_decisions(given: cli.File?) -> List<Decision>? {
  file = try given
  contents = io.read(file.path()) catch e { fail Failure.refused("{file}: {e.reason}") }
  decisions.parse(file.text(), contents) catch e { fail refusal(file, e) }
}

fn refusal(file: cli.File, invalid: Invalid) -> Failure {
  :refused("{file}:{invalid.line}: {system.unquoted_line(invalid.reason)}")
}

fn check_agreement(merged: Merged) {
  claim if succeeds {
    every each in merged.outcomes {
      not (each.is_withdrawn() and settling.used(:accept, each.rulings) is not none)
    }
  }

  for each in merged.outcomes {
    clash = settling.disagreement(each.all_rulings()) else continue
    message = "{clash.first} and {clash.second} {clash.problem}"
    fail Failure.refused(system.unquoted_line(message))
  }
}

fn is_same_file(first: cli.File, second: cli.File) -> Bool {
  first.text() == second.text()
    or (io.is_same_file(first.path(), second.path()) catch e { fail Failure.refused("{e}") })
}

// Returns true if both lead to one name, even if no file has it yet.
fn is_same_name(first: cli.File, second: cli.File) -> Bool {
  // A name that can't be followed can't be saved to either, and the save will say why.
  one = file_details.resolve_link(first.path()) catch _ { return false }
  other = file_details.resolve_link(second.path()) catch _ { return false }
  (io.is_within(one, other) and io.is_within(other, one)) catch _ { false }
}

fn check_outputs(options: Options) {
  claim if succeeds {
    is_same_file(options.out, options.report) returned false and every file in options.files {
      is_same_file(file, options.out) returned false
        and is_same_file(file, options.report) returned false
    }
  }

  claim if succeeds and options.decisions is some(file) {
    is_same_file(file, options.out) returned false
      and is_same_file(file, options.report) returned false
  }

  if is_same_file(options.out, options.report) or is_same_name(options.out, options.report) {
    fail Failure.refused("--out and --report are the same file")
  }

  for file in options.files { check_input(file, options) }
  if options.decisions is some(file) { check_input(file, options) }
}

fn check_input(file: cli.File, options: Options) {
  if is_same_file(file, options.out) or is_same_file(file, options.report) {
    fail Failure.refused("{file}: an input can't also be an output")
  }
}

// A regular file is replaced all at once, or left as it was.
fn save(file: cli.File, text: Str) {
  io.save_or_print(file.path(), add => add(text)) catch e {
    fail Failure.write_failed("{file} may not have been saved: {e.reason}")
  }
}

// Removes the report that was just saved, if it turns out to be under the calendar's name.
fn remove_misplaced_report(report: cli.File, out: cli.File) {
  claim before io.remove(_, _) { io.is_same_file returned true }

  {
    if io.is_same_file(out.path(), report.path()) {
      io.remove(file_details.resolve_link(report.path()))
    }
  } catch e {
    fail Failure.write_failed("{out} may hold the report: {e.reason}")
  }
}

// Returns the exit code.
fn run(options: Options) -> u8 {
  // Nothing is written until every input has been read, and the outputs have been checked.
  claim before save(_, _) { read_sources returned _ and last check_outputs returned _ }
  claim before save(_, _) {
    last merge.merge returned merged
      and last check_agreement(checked) returned _
      and identical(checked, merged)
  }

  claim never uses files except [files.read, save, remove_misplaced_report]
  claim before remove_misplaced_report(_, _) { save returned _ and check_outputs failed }

  // What's merged is what was read. Its report is saved first, and then its calendar.
  claim before merge.merge(input, decided, public_only) {
    last read_sources(files) returned read
      and identical(files, options.files)
      and identical(input, read)
      and last read_decisions(file) returned lines
      and identical(file, options.decisions)
      and decided == lines
      and public_only == options.public_only
  }

  claim before save(file, text) {
    last merge.merge returned merged
      and if save.calls.size == 0 {
        identical(file, options.report) and text == Report(merged).text()
      } else {
        save returned _
          and identical(file, options.out)
          and text == publishing.calendar(merged, options.title)
      }
  }

  // The exit code is 0 only if both were saved, and no tie or other conflict is left to settle.
  claim if succeeds { save.calls.size == 2 and save never failed }
  claim if succeeds and result == 0 {
    last merge.merge returned merged and every each in merged.outcomes { not each.has_open_tie() }
  }

  // Families don't get a cancelled event with no start unless the office is told, or accepts it.
  claim if succeeds and result == 0 {
    last merge.merge returned merged and every each in merged.outcomes {
      if each.choice.winner.body.name == "VEVENT" and each.choice.winner.is_cancelled() {
        each.is_settled()
          or each.choice.winner.body.first("DTSTART") is not none
          or each.choice.addition?.body.first("DTSTART") is not none
      }
    }
  }

  // Nor do they get a series without one of its changes.
  claim if succeeds and result == 0 {
    last merge.merge returned merged and every each in merged.outcomes {
      each.is_settled() or not merge.is_missing_from_series(each, merged.outcomes)
    }
  }

  claim if succeeds {
    last merge.merge returned merged and (result == 0) == (Report(merged).conflict_count() == 0)
  }

  input = read_sources(options.files)
  decided = read_decisions(options.decisions)
  check_outputs(options)
  merged = merge.merge(input, decided, options.public_only)
  check_agreement(merged)
  findings = Report(merged)

  // The report goes first, so that families never get a calendar whose conflicts weren't reported.
  save(options.report, findings.text())

  // On a disk that ignores case, two new names can only be seen to be one now that the file exists.
  check_outputs(options) catch e {
    remove_misplaced_report(options.report, options.out)
    fail e
  }

  save(options.out, publishing.calendar(merged, options.title))

  if findings.conflict_count() == 0 { return 0 }
  io.report(1, "calmerge: {system.unquoted_line(findings.summary())} See {options.report}")
}

// cli.read keeps only the last value of an option. It takes no separate value that looks like an
// option, so these words can't be anything else.
fn repeats_decisions() -> Bool {
  words = Env.args().map(word => copy word.text())
  end = words.find("--") else words.size
  words[..end].count(word => word.cut('=').0 == "--decisions") > 1
}

fn main() -> u8 {
  options = cli.read<Options>("calmerge") catch e { return cli.report(e) }
  if repeats_decisions() {
    return cli.report(cli.invalid("calmerge", "--decisions was given twice"))
  }

  run(options) catch failure {
    match failure {
      :refused(message) => io.report(2, "calmerge: {message}")
      :write_failed(message) => io.report(3, "calmerge: {message}")
    }
  }
}
