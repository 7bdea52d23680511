// Reads which part of the timeline the reviewer asked for.
import cli
import ./names { Name }

// The options of `show`, as they were typed. A name may start with a dash.
pub data Options {
  only: List<cli.AnyText>,  // show only NAME and what's beneath it
  skip: List<cli.AnyText>,  // leave out NAME and what's beneath it
}

pub Options is cli.Cli { only as "--only NAME", skip as "--skip NAME" }

// `Request {}` asks for the full report.
pub data Request { only: List<Name> = [], skip: List<Name> = [] }

// The message names the option that's at fault.
pub data Refusal { message: Text }

pub fn parse(options: Options) -> Request {
  Request {
    only: options.only.map(name => parse_name("--only", name.text())),
    skip: options.skip.map(name => parse_name("--skip", name.text())),
  }
}

fn parse_name(option: Str, typed: Str) -> Name {
  names.parse(typed) else fail Refusal {
    message: "{option} {names.show(typed)}: a NAME is a path inside the folder",
  }
}

pub fn Request.passes(self, name: Str) -> Bool {
  not @skip.any(outer => names.covers(outer, name))
    and (@only.is_empty() or @only.any(outer => names.covers(outer, name)))
}
