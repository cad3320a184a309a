// merge-names [FILE] [--requests FILE] [--player ID]
//
// Reads a merge as JSON, and prints its settlement, or one player's explanations. Given the
// requests since the merge, it prints the answers to those instead.
import cli
import io
import json
import system
import ./bad_json
import ./merge { Merge, Settlement }
import ./registry { Registry, Report }
import ./requests { Request }

// Decides who keeps each name when game worlds merge. Reads standard input if there's no FILE.
data Options {
  file: cli.File?,
  requests: cli.File?,  // answer this JSON list of returns, renames, new names and extensions
  player: Text?,        // print only the explanations or answers for this player, as text
}

Options is cli.Cli {
  file as "FILE", requests as "--requests FILE", player as "--player ID"
}

// The ways that a run can fail. Each one holds the message for the user.
type Failure = refused(Text) | read_failed(Text) | write_failed(Text)

fn run(options: Options) {
  // With --player, nothing is printed but that player's explanations, or else their answers.
  claim if succeeds and options.requests is none and options.player is some(player) {
    any merge.settle(_) returned settlement { io.printed() == own_explanations(settlement, player) }
  }

  claim if succeeds and options.requests is not none and options.player is some(player) {
    any answer_requests(_, _) returned report { io.printed() == own_answers(report, player) }
  }

  claim if fails :refused(_) | :read_failed(_) { io.printed() == "" }

  merged = read_merge(options.file)
  output = if options.requests is some(file) {
    report = answer_requests(merged, read_requests(file))
    match options.player {
      some(player) => answers_for(report, player)
      none => json.pretty(json.encode(report)) + "\n"
    }
  } else {
    settlement = merge.settle(merged) catch e { fail Failure.refused("{e}") }
    match options.player {
      some(player) => explanations_for(settlement, player)
      none => json.pretty(json.encode(settlement)) + "\n"
    }
  }

  io.write_stdout(output) catch e { fail Failure.write_failed("the output is incomplete: {e}") }
}

fn read_merge(file: cli.File?) -> Merge {
  input = io.reader_or_stdin(file?.path()).read_all() catch e { fail Failure.read_failed("{e}") }

  // Unknown fields are refused, since a misspelled "alternatives" would cost a player their name.
  json.decode_strict<Merge>(input) catch e {
    fail Failure.refused("bad input: {bad_json.describe(e, input)}")
  }
}

fn read_requests(file: cli.File) -> List<Request> {
  input = io.read(file.path()) catch e { fail Failure.read_failed("{e}") }
  json.decode_strict<List<Request>>(input) catch e {
    fail Failure.refused("bad requests: {bad_json.describe(e, input)}")
  }
}

fn answer_requests(merged: Merge, requests: [Request]) -> Report {
  {
    var registry = Registry.new(merged, merge.settle(merged))
    answers = registry.answer_all(requests)
    Report { answers, names: registry.names() }
  } catch e {
    fail Failure.refused("{e}")
  }
}

fn explanations_for(settlement: Settlement, player: Str) -> Text {
  claim fails == every outcome in settlement.outcomes { outcome.player != player }
  claim if succeeds { result == own_explanations(settlement, player) }

  own = settlement.outcomes.filter(outcome => outcome.player == player)
  if own.is_empty() {
    fail Failure.refused("{player} has no character or guild in this merge")
  }

  own.filter_map(outcome => outcome.explanation.map(text => "{text}\n")).join("\n")
}

spec fn own_explanations(settlement: Settlement, player: Str) -> [u8] {
  settlement.outcomes
    .filter(outcome => outcome.player == player)
    .filter_map(outcome => if outcome.explanation is some(text) { text + "\n" } else { none })
    .join("\n")
}

fn answers_for(report: Report, player: Str) -> Text {
  claim fails
    == (report.answers.all(answer => answer.player != player)
      and report.names.all(entry => entry.player != player))
  claim if succeeds { result == own_answers(report, player) }

  // A player whose only create was refused has an answer, but no name.
  own = report.answers.filter(answer => answer.player == player)
  if own.is_empty() and not report.names.any(entry => entry.player == player) {
    fail Failure.refused("{player} has no character or guild in this merge or its requests")
  }

  own.map(answer => "Request {answer.number}: {answer.message}\n").join("")
}

spec fn own_answers(report: Report, player: Str) -> [u8] {
  report.answers
    .filter(answer => answer.player == player)
    .map(answer => "Request {answer.number}: " + answer.message + "\n")
    .join("")
}

// Prints the message on standard error, with any control characters escaped, and returns the code.
fn report_error(exit_code: u8, message: Str) -> u8 {
  io.report(exit_code, "merge-names: {system.unquoted_line(message)}")
}

fn main() -> u8 {
  options = cli.read<Options>("merge-names") catch e { return cli.report(e) }
  run(options) catch failure {
    return match failure {
      :refused(message) => report_error(1, message)
      :read_failed(message) => report_error(2, message)
      :write_failed(message) => report_error(3, message)
    }
  }

  0
}
