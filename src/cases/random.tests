// Runs the command on random releases.
import server/scenarios { run_command }
import ../main { with_tool }
import ../model
import ../printed { check_close_up, check_overview }
import ../samples { Dice }

test "what's printed for a random release, and the exit code, agree with the model" with scenarios {
  seed = each(100..126)
  var dice = Dice(seed, has_triggers: each(false, true), has_replaces: seed >= 120)
  with_tool(() => {
    for _ in 0..100 {
      sample = dice.release()
      exit_code = if model.is_safe(sample.outcomes) { 0 } else { 1 }
      number = dice.below(sample.outcomes.size)
      overview = run_command("-", input: sample.text)
      close_up = run_command("--step {number} -", input: sample.text)
      for ran in [overview, close_up] {
        expect (ran.exit_code, ran.stderr, sample.text) == (exit_code, "", sample.text)
      }

      check_overview(sample, overview.stdout)
      check_close_up(sample, number, close_up.stdout)
    }
  })
}

test "the order of the starting triggers changes nothing that's printed" with scenarios {
  var dice = Dice(each(200..204), has_triggers: true)
  with_tool(() => {
    for _ in 0..50 {
      lines = dice.release().text.lines().map(line => "{line}\n")
      var triggers = lines.filter(line => line.starts_with("trigger "))
      rest = lines.filter(line => not triggers.has(line)).join("")
      command = ["-", "--step {dice.below(9)} -"][dice.below(2)]
      first = run_command(command, input: rest + triggers.join(""))
      expect first.exit_code <= 1
      triggers.reverse()
      expect run_command(command, input: rest + triggers.join("")) == first
    }
  })
}
