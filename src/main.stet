// The command line. This is the only module that reads files or prints.
import cli
import io
import system
import ./copywork
import ./guesses { Guesser }
import ./journal
import ./leftovers { Leftovers, Sieve }
import ./lexicon { Lexicon }
import ./logs { Essay }
import ./page
import ./passes { Followed }
import ./progress
import ./report
import ./targets
import ./verdicts { Finding }

// Replays your typing history, to find the words that took the most effort.
type Command =
  | practice(logs: Logs, Practice)  // make a short practice list
  | attempts(logs: Logs, Attempts)  // show the attempts at each word, and how they were judged
  | text(log: cli.File)             // print the final text that a log adds up to

data Practice {
  all: Bool,              // list every hard word
  sentences: Bool,        // give each word to practice one of your own sentences, to copy out
  words: List<cli.File>,  // know the words in this file, and show what's left misspelled
}

data Attempts {
  words: List<cli.File>,  // know the words in this file
}

type Logs = List<cli.File> where it.size > 0

Command is cli.Cli
Practice is cli.Cli { words as "--words FILE" }
Attempts is cli.Cli { words as "--words FILE" }

type Failure { exit_code: u8, message: Text }

fn read_essay(file: cli.File) -> Essay {
  log = io.read_text(file.path()) catch e {
    is_damaged = e.reason is :not_utf8
    fail Failure { exit_code: if is_damaged { 1 } else { 2 }, message: "{e.unquoted()}" }
  }

  logs.parse(log) catch bad {
    fail Failure {
      exit_code: 1,
      message: "{file.path()}: line {bad.number}: {bad.problem.message()}",
    }
  }
}

fn read_lexicon(files: [cli.File]) -> Lexicon {
  texts = files.map(file => io.read_text(file.path())) catch e {
    fail Failure { exit_code: 2, message: "{e.unquoted()}" }
  }

  var listed = List<Str>()
  for index, text in texts {
    words = page.words_in(text)
    if words.is_empty() {
      fail Failure { exit_code: 2, message: "{files[index].path()}: it has no words" }
    }

    listed.append(words)
  }

  Lexicon(listed)
}

fn read_essays(files: [cli.File]) -> List<Essay> {
  logs.without_repeats(files.map(file => read_essay(file)))
}

fn follow_each(essays: [Essay], known: Lexicon) -> List<Followed> {
  essays.map(essay => passes.follow(essay.edits, known))
}

// The oldest come first, in whatever order the logs were named.
fn findings_in(essays: [Followed], known: Lexicon) -> List<Finding> {
  episodes = essays.flat_map(essay => essay.episodes)
  episodes.sorted_by(episode => episode.began).flat_map(episode => verdicts.judge(episode, known))
}

fn practice_list(files: [cli.File], options: Practice) -> Text {
  known = read_lexicon(options.words)
  var essays = read_essays(files)
  logs.sort(edit essays)
  followed = follow_each(essays, known)
  var findings = findings_in(followed, known)
  doubted = Set.of(followed.flat_map(essay => essay.doubted.keys()))
  final_texts = essays.map(essay => essay.text)
  var left = Leftovers {}
  if not options.words.is_empty() {
    (sieve, guesser) = (Sieve(known, final_texts), Guesser(known))
    left = leftovers.find(followed, sieve, guesser)
    findings = targets.for_leftovers(findings, left, sieve)
    findings = targets.for_set_aside(findings, doubted, left, guesser)
  }

  words = progress.words_to_list(findings, doubted, left)
  sentences = if options.sentences {
    copywork.choose(final_texts, doubted.union(copywork.misspellings(findings, known)), left)
  } else {
    Map<Text, Text>()
  }

  report.write(words, left.by_word.values(), options.all, known, sentences)
}

fn run(command: Command) {
  output = match command {
    :practice(files, options) => practice_list(files, options)
    :attempts(files, options) => {
      known = read_lexicon(options.words)
      journal.write(findings_in(follow_each(read_essays(files), known), known))
    }
    :text(log) => read_essay(log).text
  }

  io.with_stdout(print => print(output)) catch e {
    fail Failure { exit_code: 3, message: "the output is incomplete: {e.text()}" }
  }
}

fn main() -> u8 {
  command = cli.read<Command>("fought") catch e { return cli.report(e) }
  run(command) catch failure {
    return io.report(failure.exit_code, "fought: {system.unquoted_line(failure.message)}")
  }

  0
}
