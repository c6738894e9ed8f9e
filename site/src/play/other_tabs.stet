// Another tab may play the same case. This one keeps up, or its next save would erase that play.
import ../saved
import ./darkness
import ./game
import ./rehearsing

task follow_saved_moves {
  restart on saved.so_far.moves(game.number)

  played_here = game.inquiry.moves() + darkness.moves_under_way()
  if saved.so_far.moves(game.number) != played_here { game.resume_saved() }
}

// The rehearsal follows the steps by itself, but a change, a plan or a replay was for the old ones.
task follow_saved_steps {
  restart on saved.so_far.steps(game.number)

  rehearsing.back_to_adding()
}
