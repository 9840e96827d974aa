// stalls [--fix LIST | --compare [--side SIDE]] SCRIPT
//
// Reads a script of what each side of a connection sends, simulates it, and pages a timeline with
// the stalls marked, or else prints a table of what each fix would do.
import cli
import comparison
import detector
import io
import script { Script, Side }
import simulator { EndlessRead }
import system
import timeline
import comparison/report
import comparison/trial { TooManySegments }
import script/fix { Fix, JoinTooLarge }
import script/fix_list
import simulator/flow { TooLarge }
import ./pager

// Finds where held-back writes and delayed acknowledgments wait for each other.
data Options {
  script: cli.FileOrDash,  // what each side sends, or - for standard input

  // run with fixes, which have commas between them: client-join, server-join,
  // client-nodelay, server-nodelay, client-quickack, server-quickack, none
  fix_lists: List<Text>,

  compare: Bool,     // instead of the timeline, print what each fix does, and name the best
  side_name: Text?,  // compare only the fixes of this side, client or server
}
  where not compare or fix_lists.is_empty(), "--fix can't be used with --compare",
    compare or side_name is none, "--side needs --compare"

Options is cli.Cli {
  script as "SCRIPT", fix_lists as "--fix LIST", side_name as "--side SIDE"
}

data BadOption { message: Text }

fn Options.fixes(self) -> List<Fix> fails BadOption {
  @fix_lists.flat_map(list => fix_list.parse(list)) catch bad_name {
    known = fix_list.known_names().join(", ")
    message = match bad_name {
      :empty => "--fix has an empty name in its list"
      :unknown(name) => "unknown fix \"{name}\": expected one of {known}"
    }

    fail BadOption { message }
  }
}

fn Options.side(self) -> Side? fails BadOption {
  name = try @side_name
  Side.from_name(name)
    else fail BadOption { message: "unknown side \"{name}\": expected client or server" }
}

// Prints the message on standard error, with any control characters escaped, and returns the code.
fn report_error(exit_code: u8, message: Str) -> u8 {
  io.report(exit_code, "stalls: {system.unquoted_line(message)}")
}

fn main() -> u8 {
  options = cli.read<Options>("stalls") catch e { return cli.report(e) }
  (fixes, side) = (options.fixes(), options.side()) catch e { return report_error(2, e.message) }
  source = io.reader_or_stdin(options.script.path()).read_all() catch e {
    return report_error(2, "{e}")
  }

  parsed = script.parse(source) catch e {
    return report_error(2, "line {e.line}: {e.problem.message}")
  }

  {
    if options.compare { print_comparison(parsed, side) } else { show_timeline(parsed, fixes) }
  } catch e {
    match e {
      EndlessRead(read) =>
        report_error(1, "line {read.line}: the {read.side} waits for bytes that are never written")
      JoinTooLarge(join) =>
        report_error(2, "line {join.line}: the joined write doesn't fit in 63 bits")
      TooLarge(_) => report_error(2, "the run's bytes or milliseconds don't fit in 63 bits")
      TooManySegments(_) => report_error(2, "the run's count of segments doesn't fit in 63 bits")
    }
  }
}

// Returns the exit code.
fn show_timeline(take parsed: Script, fixes: [Fix]) -> u8 {
  run = simulator.run(fix.apply(parsed, fixes))
  stalls = detector.find_stalls(run)
  pager.show(add_line => timeline.draw(run, stalls, add_line)) catch e {
    return report_error(3, "couldn't show the timeline: {e}")
  }

  // A run that can't finish still gets its timeline, which shows how far it got.
  if run.ending() is :endless_read(read) { fail read }
  0
}

// Returns the exit code.
fn print_comparison(parsed: Script, side: Side?) -> u8 {
  text = report.text(comparison.compare(parsed, side))
  io.write_stdout(text) catch e { return report_error(3, "couldn't write the table: {e}") }
  0
}
