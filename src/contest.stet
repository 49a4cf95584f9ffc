// Runs a search's attempts on all cores, with the same outcome as if they were run one by one.
import cores
import parallel
import ./aim { Aim }
import ./attempt
import ./pictures { Gallery }
import ./puzzle { Puzzle }
import ./settings { Settings }

// Returns the puzzles in the order of their attempts, as far as the first perfect one.
pub fn search(gallery: Gallery, settings: Settings, aim: Aim) -> List<Puzzle> {
  attempts = attempt.schedule(aim, settings)
  contest = parallel.work_through(
    Contest { aim, turns: attempts.size },
    at_once: cores.count(),  // An attempt that has been handed out can't be called off.
    next: running => running.next_turn(),
    run: turn => Entry { turn, puzzle: attempts[turn].run(gallery, settings) },
    finish: (running, entry) => running.judge(entry),
  )

  contest.puzzles()
}

type Entry { turn: Size, puzzle: Puzzle? }

// Attempts start in turn, but finish in any order.
type Contest { aim: Aim, turns: Size, started: Size = 0, entries: List<Entry> = [] }

fn Contest.next_turn(edit self) -> Size? {
  if @started >= @turns { return none }
  @started += 1
  @started - 1
}

// Only an earlier attempt can beat a perfect one, and those have all been started.
fn Contest.judge(edit self, take entry: Entry) {
  if entry.puzzle is some(puzzle) and @aim.is_perfect(puzzle) {
    @turns = min(@turns, entry.turn + 1)
  }

  @entries.push(entry)
}

// Attempts after a perfect one are left out, since how many had started depends on the cores.
fn Contest.puzzles(take self) -> List<Puzzle> {
  @entries.sort_by(entry => entry.turn)
  @entries[..@turns].filter_map(entry => entry.puzzle)
}
