import ./sample_games { annex }

test "a written move reads back the same" (move: Move) {
  expect read_move(write_move(move)) == move
}

test "case, comments and blank lines are ignored" {
  history = play_written(annex(), "# an opening\r\nAbe-UP\twes-down # bob-up\n\n abe-off")
  expect write_moves(history) == "abe-up wes-down abe-off" and history.now.turn == 3
  expect play_written(annex(), "").now == annex()
}

test "a line ends with LF, CR LF or CR, and the last needn't end" {
  expect lines("a\nb\r\nc\rd\n\re\r\r\nf").list() == ["a", "b", "c", "d", "", "e", "", "f"]
  expect lines("a\r\n").list() == ["a"] and lines("").count() == 0
}

test "a comment ends with its line, however lines end" {
  ending = each("\n", "\r\n", "\r")
  written: List<Text> = ["# an opening", "abe-up # bob-up", "", "wes-down", "abe-off#", ""]
  expect write_moves(play_written(annex(), written.join(ending))) == "abe-up wes-down abe-off"
}

test "one byte order mark before the moves is ignored" {
  expect write_moves(play_written(annex(), "\u{feff}abe-up")) == "abe-up"
  expect play_written(annex(), "\u{feff}\u{feff}abe-up") fails BadMove { number: 1, foul: none, .. }
}

test "a word that isn't a move is refused" {
  word = each("abe", "abe-", "-up", "ann-up", "abe-sideways", "abe-up-up", "é")
  expect play_written(annex(), word) fails BadMove { number: 1, foul: none, .. }
}

test "an illegal move is refused with its number" {
  expect play_written(annex(), "abe-up\nbob-up") fails BadMove { number: 2, foul: :out_of_turn, .. }
  expect play_written(annex(), "cal-up") fails BadMove { number: 1, foul: :absent, .. }
}
