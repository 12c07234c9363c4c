// Plays a short game on a row of squares, replays it, and then prunes all but one bookmarked turn.
import versioned_array { VersionedArray }

type Board = VersionedArray<Text>

fn play() -> Board {
  var board = Board.new()
  for square in ["K", ".", ".", "*"] { board.push(square) }
  _ = board.commit()

  // The king steps out, and comes back as the board grows.
  move_king(edit board, 0, 1)
  _ = board.commit()
  move_king(edit board, 1, 0)
  board.push("*")
  _ = board.commit()

  // The last two squares fall away.
  _ = board.pop()
  _ = board.pop()
  _ = board.commit()
  board
}

fn move_king(edit board: Board, start: Int, end: Int) {
  board.set(start, ".")
  board.set(end, "K")
}

fn print_replay(board: Board) {
  for turn in board.versions() {
    Console.print("  turn {turn}: [{board.at(turn).to_list().join(" ")}]")
  }
}

fn print_history(board: Board, position: Int) {
  Console.print("Square {position} has held:")
  for entry in board.history(position) {
    end = if entry.until is some(turn) { "turn {turn}" } else { "now" }
    Console.print("  {entry.value} from turn {entry.since} until {end}")
  }
}

fn main() {
  var board = play()
  Console.print("The whole game:")
  print_replay(board)
  Console.print("Turns 1 and 2 differ at {board.diff(1, 2)}, and 1 and 3 at {board.diff(1, 3)}.")
  print_history(board, 0)

  board.pin(2)
  Console.print("With turn 2 pinned, a prune removes {board.prune()} entries, and leaves:")
  print_replay(board)
  _ = board.at(3) catch problem { Console.print("Turn 3 is refused: {problem}.") }
}
