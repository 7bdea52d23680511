// Reads which part of the timeline the reviewer asked for.
import cli
import ./names { Name }
import ./refusals { Refusal }
import ./times { Span }
import ./whens { When }

// The options of `show`, as they were typed. A name may start with a dash.
pub data Options {
  from: Text?,              // leave out what came certainly before this moment or event
  to: Text?,                // leave out what came certainly after this moment or event
  last: Text?,              // begin this long before --to, such as 90s, 5m or 2h
  only: List<cli.AnyText>,  // show only NAME and what's beneath it
  skip: List<cli.AnyText>,  // leave out NAME and what's beneath it
}

pub Options is cli.Cli {
  from as "--from WHEN",
  to as "--to WHEN",
  last as "--last SPAN",
  only as "--only NAME",
  skip as "--skip NAME"
}

// `Request {}` asks for the full report.
pub data Request {
  from: When? = none,
  to: When? = none,
  last: Span? = none,
  only: List<Name> = [],
  skip: List<Name> = [],
} where last is none or (from is none and to is not none)

pub fn parse(options: Options) -> Request {
  if options.last is not none {
    if options.from is not none { fail Refusal { message: "--last can't be used with --from" } }
    if options.to is none { fail Refusal { message: "--last needs --to" } }
  }

  Request {
    from: options.from.map(typed => parse_bound("--from", typed)),
    to: options.to.map(typed => parse_bound("--to", typed)),
    last: options.last.map(typed => parse_last(typed)),
    only: options.only.map(name => parse_name("--only", name.text())),
    skip: options.skip.map(name => parse_name("--skip", name.text())),
  }
}

fn parse_bound(option: Str, typed: Str) -> When {
  When.parse(typed) else fail Refusal(option, typed, whens.expected_form(typed))
}

fn parse_last(typed: Str) -> Span {
  times.parse_span(typed)
    else fail Refusal("--last", typed, "a span is a whole number with s, m or h")
}

fn parse_name(option: Str, typed: Str) -> Name {
  names.parse(typed) else fail Refusal(option, typed, "a NAME is a path inside the folder")
}

pub fn Request.passes(self, name: Str) -> Bool {
  not @skip.any(outer => names.covers(outer, name))
    and (@only.is_empty() or @only.any(outer => names.covers(outer, name)))
}
