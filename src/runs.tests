// Helpers that run the real main on a simulated machine.
import server/scenarios { CommandResult, run_command, write_file }
import ./main
import ./typist { Typist }

pub const hello = `{"at":"2027-01-04T16:00:00Z","op":"insert","pos":0,"text":"Hello"}`

pub fn with_tool(scene: fn()) {
  scenarios.run(main.main, autostart: false, files: [("hello", hello)], scene)
}

// What the command prints for these essays, which are written a day apart.
pub fn printed(command: Str, essays: [Typist]) -> Text {
  var line = "{command}"
  for day, essay in essays {
    var dated = copy essay
    for edit change in dated.edits { change.at += 24h * day }
    write_file("{day}", dated.export())
    line.add(" {day}")
  }

  outcome = run_command(line)
  expect outcome == CommandResult { stdout: outcome.stdout }
  outcome.stdout
}

// The practice list for these essays, which are written a day apart.
pub fn practice_with(words: Str, essays: [Typist], options: Str = "") -> Text {
  write_file("words", words)
  printed("practice {options} --words words", essays)
}
