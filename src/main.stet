// timeline show FOLDER [--output FILE]
// timeline before FOLDER FIRST SECOND
import cli
import exec
import io
import system { Disk }
import unix { FileInfo }
import ./answers
import ./destinations
import ./names
import ./narrowing { Narrowing }
import ./outputs { Output }
import ./questions { Verdict }
import ./refusals { Refusal }
import ./report
import ./requests { Options }
import ./review { Review }
import ./scan
import ./stat_tool
import ./whens { NotFound, When }

// These are the program's only ways to reach a file. Even opening one to read would break a lease.
claim never uses files except [
  // These open a folder, and list one.
  io.Folder.open_to_read,
  io.Folder.subfolder,
  FileInfo.read_names,

  // These fetch a status, or find where a path leads.
  FileInfo.stat,
  FileInfo.stat_of,
  FileInfo.id_of,
  FileInfo.real_path_of,
  Disk.real_path,

  // These find and run the one `stat` command that package.stet allows.
  exec.which,
  exec.run,

  // These save the report, and each has a list of its own.
  destinations.locate,
  outputs.save,
]

// No program is run without first being looked up.
claim never uses programs except [stat_tool.ask]

// Every save is first checked not to touch the folder.
claim never uses outputs.save except [Output.send]

// Reconstructs the order of events in a failed job's folder from its files' timestamps.
//
// An event is born:NAME, modified:NAME or changed:NAME, where NAME is a path inside FOLDER.
// A moment from a log is written at:2027-01-06T03:15:07.250+01:00, and needs its zone.
// `show --output FILE` saves the report, and leaves FILE as it was after any error.
// `before` exits with 0 for yes, 1 for no, and 3 for a tie or if the evidence can't tell.
type Command =
  // lay out the timeline, with its oddities and gaps
  | show(folder: cli.File, Options, Output)
  // ask whether one event preceded another, or a moment
  | before(folder: cli.File, first: Text, second: Text)

Command is cli.Cli

const partly_read: u8 = 1
const trouble: u8 = 2

table exit_code(verdict: Verdict) -> u8 {
  :ordered(:earlier)                                => 0
  :ordered(:later) or :same_event                   => 1
  :ordered(:tied) or :in_doubt(_) or :birth_unknown => 3
}

// Whether this is the review of the latest scan, which was of this folder.
spec fn is_review_of(folder: Path, review: Review) -> Bool {
  last scan.scan(scanned) returned found and scanned == folder and identical(review.found, found)
}

fn show(folder: Path, options: Options, output: Output) -> u8 {
  claim before report.write(review, _, _) { is_review_of(folder, review) }
  claim before report.write(review, narrowed, _) {
    last requests.parse(typed) returned request
      and typed == options
      and last Narrowing.new(of, asked) returned made
      and identical(of, review)
      and (asked, made) == (request, narrowed)
  }

  // A save is checked against this folder's scan, and a refused command never gets that far.
  claim before Output.send(_, reviewed, evidence, _) {
    last Narrowing.new(of, _) returned _
      and is_review_of(folder, of)
      and reviewed == folder
      and identical(evidence, of.found)
  }

  claim (succeeds and result != 2) == (Output.send returned _)
  claim if succeeds { (result == 2) == (report.write.calls.size == 0) }
  claim if succeeds and result != 2 {
    last scan.scan returned found and result == if found.unread.is_empty() { 0 } else { 1 }
  }

  request = requests.parse(options) catch refusal { return complain(refusal.message) }
  review = Review(scan.scan(folder))
  narrowed = Narrowing(review, request) catch e {
    return complain(match e {
      NotFound(missing) => describe_missing(review, missing.name)
      Refusal(refusal) => refusal.message
    })
  }

  output.send(folder, review.found, add => report.write(review, narrowed, line => add("{line}\n")))
  if review.found.unread.is_empty() { 0 } else { partly_read }
}

// The whole folder is scanned, since the clock is estimated from all of its times.
fn before(folder: Path, first_typed: Str, second_typed: Str) -> u8 {
  claim never uses outputs.save

  // The question that's asked is the one that was typed.
  claim before questions.ask(review, first, second) {
    is_review_of(folder, review)
      and When.parse(first_typed) == some(first)
      and When.parse(second_typed) == some(second)
  }

  // The answer that's printed is the one to that question, and so is the exit code.
  claim before answers.describe(_, first, second, answer) {
    last questions.ask(_, one, other) returned given
      and (one, other, given) == (first, second, answer)
  }

  claim if succeeds and result != 2 {
    last questions.ask returned answer
      and result == match answer.verdict {
        :ordered(:earlier) => 0
        :ordered(:later) | :same_event => 1
        else => 3
      }
  }

  first = When.parse(first_typed) else return complain(describe_malformed(first_typed))
  second = When.parse(second_typed) else return complain(describe_malformed(second_typed))
  if first is :moment(_) and second is :moment(_) {
    return complain("only one of FIRST and SECOND may be a moment")
  }

  review = Review(scan.scan(folder))
  answer = questions.ask(review, first, second) catch missing {
    return complain(describe_missing(review, missing.name))
  }

  io.with_stdout(
    add => for line in answers.describe(review, first, second, answer) { add("{line}\n") }
  )
  exit_code(answer.verdict)
}

fn describe_missing(review: Review, name: Str) -> Text {
  place = if review.found.unread.is_empty() {
    "the folder"
  } else {
    "what could be read of the folder"
  }

  "{names.show(name)} isn't in {place}"
}

fn describe_malformed(typed: Str) -> Text {
  form = whens.expected_form(typed)
  if whens.is_meant_as_moment(typed) { "{names.show(typed)}: {form}" } else { form }
}

fn complain(message: Str) -> u8 {
  io.report(trouble, "timeline: {system.unquoted_line(message)}")
}

fn main() -> u8 {
  claim before before(folder, first, second) {
    last cli.read<Command>(_, _, _, _, _) returned command
      and command is :before(named, one, other)
      and folder == named.path()
      and (first, second) == (one, other)
  }

  command = cli.read<Command>("timeline", reject_repeats: true) catch e { return cli.report(e) }
  match command {
    :show(folder, options, output) => show(folder.path(), options, output)
    :before(folder, first, second) => before(folder.path(), first, second)
  } catch e {
    match e {
      Refusal(refusal) => complain(refusal.message)
      io.Error(cause) => io.report(trouble, "timeline: {cause}")
    }
  }
}
