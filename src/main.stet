// same-numbers JAPANESE ENGLISH
//
// Exits with 0 if the manuals agree apart from accepted differences, 1 if they don't, 2 if they
// couldn't be compared, and 3 if the report couldn't be written.
import cli
import io
import system
import ./acceptance { AcceptedFile }
import ./allowances
import ./comparison
import ./entries
import ./footers { Mark }
import ./glossary { Glossary }
import ./manual { Manual }
import ./quantity { Allowance }
import ./report
import ./writing { Language }

const program = "same-numbers"

// Checks that quantities, part codes and warning levels agree in a Japanese and an English manual.
data Options {
  japanese: cli.File,   // the Japanese manual, in UTF-8 Markdown or plain text
  english: cli.File,    // the English manual
  glossary: cli.File?,  // terms that help to align them, in lines such as "ボルト = bolt"
  allow: List<Text>,    // a rounding allowance, such as 0.5% or 0.05Nm
  footer: List<Mark>,   // leave out each line that has this text, such as a running header
  accepted: cli.File?,  // a report with "ok: REASON" under each difference that you accept
  all: Bool,            // show the pairs that agree or are accepted too
}

Options is cli.Cli {
  japanese as "JAPANESE",
  english as "ENGLISH",
  glossary as "-g --glossary FILE",
  allow as "--allow AMOUNT",
  footer as "--footer TEXT",
  accepted as "--accepted FILE"
}

type BadInput { message: Text }

fn read_text(file: cli.File) -> Text {
  io.read_text(file.path()) catch e { fail BadInput { message: "{e.unquoted()}" } }
}

fn read_glossary(file: cli.File) -> Glossary {
  text = read_text(file)
  glossary.parse(text) catch e {
    fail BadInput { message: "{file.path()}:{e.line}: expected a line such as \"ボルト = bolt\"" }
  }
}

fn read_accepted(file: cli.File) -> AcceptedFile {
  claim if succeeds {
    any io.read_text(path, _) returned text {
      path == file.path() and any entries.parse(parsed) returned listed {
        parsed == text and result.entries == listed
      }
    }
  }

  text = read_text(file)
  listed = entries.parse(text) catch e {
    fail BadInput { message: "{file.path()}:{e.line}: {e.fault.message}" }
  }

  AcceptedFile { name: "{file.path()}", entries: listed }
}

fn read_manual(file: cli.File, language: Language, terms: Glossary, marks: [Mark]) -> Manual {
  claim if succeeds {
    any io.read_text(path, _) returned text {
      path == file.path() and result == manual.read(result.name, text, language, terms, marks)
    }
  }

  text = read_text(file)
  read = manual.read("{file.path()}", text, language, terms, marks)
  if read.passages.is_empty() {
    fail BadInput { message: "{read.name}: it has no text to compare" }
  }

  if language.is_ruled_out_for(read.body.text) {
    fail BadInput { message: "{read.name}: expected the {language.title} manual here" }
  }

  read
}

fn read_allowance(text: Str) -> Allowance {
  allowances.parse(text)
    else fail BadInput { message: "--allow {text}: expected an amount such as 0.5% or 0.05Nm" }
}

spec fn has_open_problem(comparisons: [comparison.Comparison], taken: [Int?]) -> Bool {
  any at, one in comparisons { one.problems.size > 0 and taken.get(at) is some(none) }
}

fn run(options: Options) -> u8 {
  // The manuals are compared once, with just the allowances that were declared.
  claim comparison.compare.calls.size <= 1
  claim before comparison.compare(left, right, _) {
    (any read_manual(file, _, _, marks) returned read {
      file == options.japanese and marks == options.footer and read.passages == left
    })
      and any read_manual(file, _, _, marks) returned read {
        file == options.english and marks == options.footer and read.passages == right
      }
  }

  claim before comparison.compare(_, _, allowed) {
    allowed.size == options.allow.size
      and every at, text in options.allow { allowances.parse(text) == allowed[at] }
  }

  // Plain prose needs no counterpart, so a manual with nothing in it could pass.
  claim before comparison.compare(left, right, _) { not left.is_empty() and not right.is_empty() }

  // Only the file that was named accepts anything, and it's matched with the pairs that were found.
  claim acceptance.decide.calls.size <= 1
  claim before acceptance.decide(_, accepted) {
    if options.accepted is none {
      accepted.entries.is_empty()
    } else {
      any read_accepted(file) returned read { file == options.accepted and read == accepted }
    }
  }

  claim before acceptance.decide(pairs, _) {
    any report.wordings(japanese, english, worded) returned wordings {
      pairs == wordings and any comparison.compare(left, right, _) returned comparisons {
        worded == comparisons and japanese.passages == left and english.passages == right
      }
    }
  }

  claim before report.write(_, _, _, reported, _, _) {
    any acceptance.decide(_, _) returned decided { reported == decided }
  }

  // The exit code and the report are that comparison's, unless the report couldn't be written.
  claim if succeeds { (result == 3) == (io.write_stdout failed _) }
  claim if succeeds and result != 3 {
    any comparison.compare(_, _, _) returned comparisons {
      any acceptance.decide(_, _) returned decided {
        decided.taken.size == comparisons.size
          and result == if has_open_problem(comparisons, decided.taken) { 1 } else { 0 }
      }
    }
  }

  claim if succeeds and result != 3 {
    any report.write(_, _, _, _, _, _) returned text { io.printed() == text }
  }

  claim before report.write(japanese, english, reported, _, _, _) {
    any comparison.compare(left, right, _) returned comparisons {
      reported == comparisons and japanese.passages == left and english.passages == right
    }
  }

  allowed = options.allow.map(text => read_allowance(text))
  terms = if options.glossary is some(file) { read_glossary(file) } else { glossary.empty() }
  accepted = if options.accepted is some(file) { read_accepted(file) } else { acceptance.no_file() }
  japanese = read_manual(options.japanese, :japanese, terms, options.footer)
  english = read_manual(options.english, :english, terms, options.footer)

  // A manual always agrees with itself, so naming one twice mustn't look like a pass.
  if japanese.has_same_text(english) {
    fail BadInput { message: "the two manuals have the same text" }
  }

  comparisons = comparison.compare(japanese.passages, english.passages, allowed)
  wordings = report.wordings(japanese, english, comparisons)
  decided = acceptance.decide(wordings, accepted)
  text = report.write(
    japanese,
    english,
    comparisons,
    decided,
    shows_all: options.all,
    counts_footers: not options.footer.is_empty(),
  )
  io.write_stdout(text) catch e {
    return complain(3, "the report is incomplete: {e.unquoted()}")
  }

  name_lost(japanese)
  name_lost(english)
  for at, one in comparisons {
    if not one.problems.is_empty() and decided.taken[at] is none { return 1 }
  }

  0
}

// No step may vanish unseen, even if its line has a footer's text.
fn name_lost(read: Manual) {
  for quote in report.quote_lost(read) {
    Log.line(system.unquoted_line("{program}: lost to --footer: {quote}"))
  }
}

fn complain(exit_code: u8, message: Str) -> u8 {
  claim result == exit_code

  io.report(exit_code, system.unquoted_line("{program}: {message}"))
}

fn main() -> u8 {
  claim run called or cli.report called
  claim every cli.report(_) returned exit_code { result == exit_code }
  claim every run(_) returned exit_code { result == exit_code }
  claim if run failed _ { result == 2 }
  claim after cli.read<Options>(_, _, _, _, _) returned options { run(options) called }

  options = cli.read<Options>(program) catch e { return cli.report(e) }
  run(options) catch e { complain(2, e.message) }
}
