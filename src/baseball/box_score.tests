import ./replay
import ./samples
import ./scorebook { BoxScore }

// Edits the visitors' part of a sound game's box score, and returns what then disagrees.
fn after_edit(change: fn(edit BoxScore)) -> List<(Text, Section, Difference)> {
  var book = samples.short_game()
  change(edit book.visitor.box)
  disagreements(book.visitor, replay.replay(book).tally)
    .map(it => (it.player.code, it.section, it.difference))
}

test "every printed figure that's wrong is reported" {
  expect after_edit(_ => {}).is_empty()

  line: PrintedLine = Map.of_pairs([("AB", 2), ("R", 0), ("H", 0), ("SO", 0), ("BB", 0)])
  expect after_edit(box => box.batting["a1"] = line)
    == [("a1", :batting, :figure(:at_bats, 2, 1)), ("a1", :batting, :figure(:strikeouts, 0, 1))]

  expect after_edit(box => box.pitching["ap"] = Map.of_pairs([("OUTS", 0), ("H", 0), ("R", 1)]))
    == [("ap", :pitching, :figure(:hits_allowed, 0, 1))]
}

test "a player who batted needs a line, and one who only fielded may have one" {
  expect after_edit(box => _ = box.batting.swap_remove("a2")) == [("a2", :batting, :missing_line)]
  expect after_edit(box => box.batting["a9"] = samples.batting_line(0, 0, 0)).is_empty()
}

test "a line for someone who didn't play for that team is reported, even with no figures" {
  code: Text = each("nobody", "l2")
  expect after_edit(box => box.batting[code] = samples.batting_line(0, 0, 0))
    == [(code, :batting, :did_not_play)]
}

test "a pitching line for someone who only batted is reported, even with no outs" {
  no_outs: PrintedLine = Map.of_pairs([("OUTS", 0)])
  expect after_edit(box => box.pitching = Map.of_pairs([("ap", no_outs), ("a1", no_outs)]))
    == [("a1", :pitching, :did_not_play)]
}

test "if any pitching is printed, every pitcher needs a line" {
  expect after_edit(box => box.pitching["a1"] = Map.of_pairs([("OUTS", 0)]))
    == [("a1", :pitching, :did_not_play), ("ap", :pitching, :missing_line)]
}
